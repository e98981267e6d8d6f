// The outline files that `--within` and `--replace` take.
import server/scenarios { run_command, write_file }
import ../main { model_file, output, pyramid, refusal, sorted_output, valley, with_model }
import ../survey

test "the points within an outline can be looked at" with scenarios {
  with_model(valley, () => {
    write_file("reach", "# a notch in the east\n0 7\n25,7\n15 10 3\n25 13\n0 13\n")
    expect sorted_output("points m --within reach") == ["0.000 10.000 8.000", "10.000 10.000 8.000"]
    write_file("reach", "1 1\n2 1\n1 2\n")
    expect output("points m --within reach") == ""
  })
}

// A zigzag, all of which is away from the origin.
fn corners_text(count: Int) -> Text { List.filled_by(count, i => "{i + 1} {i % 2}\n").join("") }

test "an outline has 3 to 10,000 corners, and a repeated one does no harm" with scenarios {
  with_model("1 0 5\n", () => {
    most = corners_text(10_000)
    for corners in [corners_text(3), most, "1 0\n{most}1 0\n1 0\n", "1 0\n".repeat(3)] {
      write_file("reach", corners)
      expect output("points m --within reach") == "1.000 0.000 5.000\n"
    }

    for corners in ["", "# x y\n{corners_text(2)}\n", corners_text(10_001), most + "1 0\n2 2\n"] {
      write_file("reach", corners)
      expect run_command("points m --within reach")
        == refusal(2, "an outline needs 3 to 10,000 corners")
    }
  })
}

test "a bad outline is refused by name, and nothing changes" with scenarios {
  command =
    each("points m --within", "remove m --within", "add m --replace", "shift m 1 1 1 --within")
  with_model(pyramid, () => {
    before = model_file("mesh")
    write_file("bad", "0 0\n20 0\n0 20\n1 1 x\n")
    write_file("long", "0 0\n" + "#".repeat(64 << 10) + "\n")
    write_file("short", "0 0\n20 20\n")
    for (file, exit_code, message) in [
      ("bad", 2, "the outline's line 4: {survey.Mistake.not_a_number.message}"),
      ("long", 2, "the outline's line 2: {survey.Mistake.too_long.message}"),
      ("short", 2, "an outline needs 3 to 10,000 corners"),
      ("x", 3, `the outline can't be read: "x": no such file or folder`),
    ] {
      expect run_command("{command} {file}", input: "5 10 1\n") == refusal(exit_code, message)
    }

    expect model_file("mesh") == before
  })
}
