// Adding a survey, and refusing one that's badly written.
import server/scenarios { CommandResult, run_command, write_file }
import ../main { output, pyramid, refusal, sorted_output, with_model }

test "points are kept from one run to the next" with scenarios {
  with_model("0 0 1\n", () => {
    write_file("more", "# the far bank\r\n4,0,2\r\n\r\n0,3,3.5")
    expect output("add m more") == "2 added, 0 updated\n"
    expect output("info m") == "points 3\ntriangles 1\npages 2\n"
    expect output("triangles m") == "0.000 0.000 1.000  4.000 0.000 2.000  0.000 3.000 3.500\n"
    expect output("check m") == "sound: 12 of 12 links stay in their page\n"
  })
}

test "a repeated location takes the last height, and adds no point" with scenarios {
  with_model("0 0 1\n4 0 2\n0 3 3\n", () => {
    expect output("add m -", "4 0 7\n9 9 1\n4.000 0 8\n9 9 2\n") == "1 added, 3 updated\n"
    expect sorted_output("points m")
      == ["0.000 0.000 1.000", "0.000 3.000 3.000", "4.000 0.000 8.000", "9.000 9.000 2.000"]
  })
}

test "a survey with a bad line adds nothing" with scenarios {
  with_model(pyramid, () => {
    before = output("triangles m")
    expect run_command("add m", input: "1 1 1\n\n2 2\n")
      == refusal(2, "line 3: expected three numbers: x, y and height")
    expect output("triangles m") == before
  })
}

test "a line that doesn't end is refused before it fills the memory" with scenarios {
  with_model(pyramid, () => {
    longest = "#".repeat((64 << 10) - 1) + "\n"
    expect output("add m", longest + "1 1 1\n") == "1 added, 0 updated\n"
    for line in ["#" + longest, "2 2 2\r".repeat(20_000)] {
      expect run_command("add m", input: "3 3 3\n" + line)
        == refusal(2, "line 2: a line has to end with a line feed, within 64 KiB")
    }

    expect output("info m").starts_with("points 6\n")
  })
}

test "a survey whose lines end with carriage returns isn't taken for one comment" with scenarios {
  with_model(pyramid, () => {
    expect run_command("add m", input: "# x,y,height\r1,1,1\r2,2,2\r")
      == refusal(2, "line 1: a line has to end with a line feed, and not a carriage return alone")
  })
}

type Content = surveyed | comment | blank

table Ending | characters: Str {
  unix       | "\n"
  windows    | "\r\n"
  macintosh  | "\r"
}

test "however its lines end, a survey is refused or every point in it is added" (
  lines: List<(Content, Ending)>,
) with scenarios {
  var text = ""
  for index, (content, ending) in lines {
    text.add(match content {
      :surveyed => "{index} 0 1"
      :comment => "# a note"
      :blank => ""
    })

    text.add(ending.characters)
  }

  with_model("", () => {
    result = run_command("add m", input: text)
    is_refused = result.exit_code == 2 and lines.any(line => line.1 == :macintosh)
    expect is_refused
      or result
        == CommandResult { stdout: "{lines.count(line => line.0 == :surveyed)} added, 0 updated\n" }
  })
}
