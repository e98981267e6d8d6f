// Shifting a whole model, or the points within an outline.
import server/scenarios { CommandResult, run_command, write_file }
import ../main {
  has_journal, lines_of, model_file, output, pyramid, refusal, sorted_output, with_model,
}
import ../plain { GridPoint, Near, on_grid }
import ../survey { metres }

fn out_of_range(point: Str) -> CommandResult {
  refusal(2, "the point {point} would go out of range")
}

test "a reach is corrected, and then the whole model gets a new datum" with scenarios {
  with_model("0 0 10\n30 0 10\n30 20 12\n0 20 12\n5 10 4\n17 12 5\n", () => {
    write_file("reach", "2 10\n25 10\n25 15\n2 15\n")
    expect output("shift m 0.5 -1 -0.25 --within reach") == "2 moved\n"
    expect output("section m -2 9 32 9").lines() == [
      "2.000 0.000 9.000 10.900",
      "7.500 5.500 9.000 3.750",
      "16.318 14.318 9.000 5.705",
      "21.773 19.773 9.000 5.705",
      "32.000 30.000 9.000 10.900",
    ]

    expect output("shift m 0 0 1 --within reach") == "1 moved\n"
    result = run_command("shift m 0 0 999988.001")
    expect result.exit_code == 2 and result.stdout == "" and result.stderr.contains("range")
    expect output("shift m 500000 5400000 -0.312") == "6 moved\n"
    expect output("section m 500017.5 5399990 500017.5 5400030").lines() == [
      "10.000 500017.500 5400000.000 9.688",
      "21.000 500017.500 5400011.000 5.438",
      "30.000 500017.500 5400020.000 11.688",
    ]
  })
}

test "a point that lands on one that stays gives it its height, and adds no point" with scenarios {
  with_model("0 0 1\n1 0 2\n2 0 3\n", () => {
    write_file("reach", "0 0\n1 0\n1 1\n")
    expect output("shift m 1 0 0.5 --within reach") == "2 moved, 1 updated\n"
    expect sorted_output("points m") == ["1.000 0.000 1.500", "2.000 0.000 2.500"]
    expect output("info m").starts_with("points 2\n")
  })
}

test "a point that's landed on is counted, even at the same height, unless it's chosen"
    with scenarios {
  with_model("0 0 10\n10 0 20\n20 0 30\n0 10 11\n10 10 21\n20 10 21.5\n", () => {
    write_file("west", "-5 -5\n15 -5\n15 15\n-5 15\n")
    write_file("all", "5 -5\n25 -5\n25 15\n5 15\n")
    expect output("shift m 10 0 0.5 --within west") == "4 moved, 2 updated\n"
    expect output("section m 0 0 30 0").lines()
      == ["10.000 10.000 0.000 10.500", "20.000 20.000 0.000 20.500"]
    expect output("shift m 10 0 0 --within all") == "4 moved\n"
  })
}

test "only the chosen points have to stay in range" with scenarios {
  with_model(pyramid + "1e9 0 1e6\n", () => {
    before = model_file("mesh")
    write_file("reach", pyramid)
    write_file("nowhere", "1 2\n2 2\n1 3\n")
    expect run_command("shift m 1 0 999980.001 --within reach")
      == out_of_range("5.000 5.000 20.000")
    expect not has_journal()
    expect output("shift m 9e9 9e9 9e9 --within nowhere") == "0 moved\n"
    expect output("shift m 0 0 0 --within reach") == "5 moved\n"
    expect model_file("mesh") == before
    expect output("shift m 1 0 999980 --within reach") == "5 moved\n"
    expect output("height m 6 5") == "1000000.000\n"
  })
}

test "nothing, one point or a line can be shifted, whatever is on standard input" with scenarios {
  with_model("", () => {
    expect output("shift m 9e9 0 -9e9", "nonsense") == "0 moved\n"
    _ = output("add m", "1 1 5\n")
    expect output("shift m -1 -.5 +0.001") == "1 moved\n"
    expect output("points m") == "0.000 0.500 5.001\n"
    _ = output("add m", "2 0.5 7\n4 0.5 1\n")
    expect output("shift m 2 0 0", "9 9 9\n") == "3 moved\n"
    expect output("shift m 0 0 0") == "3 moved\n"
    expect output("height m 5 0.5") == "4.000\n" and run_command("height m 1 0.5").exit_code == 1
    expect output("check m").starts_with("sound")
  })
}

test "a model can be shifted from one limit to the other, and no further" with scenarios {
  with_model("-1e9 1e9 -1e6\n" + each("", "-1e9 999999999 -1e6\n"), () => {
    expect output("shift m 2e9 0 2e6").ends_with(" moved\n")
    before = model_file("mesh")
    for amounts in [
      "0.001 0 0", "0 0.001 0", "0 0 0.001", "0 0 -2000000.001", "9e15 0 0", "1e30 0 0",
    ] {
      result = run_command("shift m {amounts}")
      expect result.exit_code == 2 and result.stdout == "" and result.stderr.contains("range")
      expect not has_journal()
      expect model_file("mesh") == before
    }

    expect output("height m 1e9 1e9") == "1000000.000\n"
  })
}

test "a shift with a missing or bad amount changes nothing" with scenarios {
  with_model(pyramid, () => {
    before = model_file("mesh")
    for amounts in [
      "", "1 1", "x 1 1", "1 nan 1", "1 1 0.0001", "-1.0005 1 1", "1,5 1 1", "1 1 1 1",
    ] {
      result = run_command("shift m {amounts}")
      expect result.exit_code == 2 and result.stdout == ""
    }

    expect run_command("shift m 0 0 999980.001") == out_of_range("5.000 5.000 20.000")
    expect model_file("mesh") == before
    expect run_command("shift other 1 1 1")
      == refusal(2, "that folder has no model, so create one first")
  })
}

test "a model that's shifted and shifted back reads as it did" (
  grid: List<GridPoint>,
  x: i32,
  y: i32,
  up: i16,
  at: (Near, Near),
) with scenarios {
  place = "{metres(at.0)} {metres(at.1)}"
  commands = [
    "points m",
    "triangles m",
    "height m {place}",
    "section m 0 0 {place}",
    "section m {place} 0.015 0 --step 0.002",
  ]
  with_model(lines_of(on_grid(grid, 3)), () => {
    before = commands.map(command => run_command(command))
    for sign in [1, -1] {
      expect output("shift m {metres(sign * x)} {metres(sign * y)} {metres(sign * up)}")
        == "{plain.distinct_points(on_grid(grid)).size} moved\n"
    }

    expect commands.map(command => run_command(command)) == before
  })
}
