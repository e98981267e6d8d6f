// Heights and cross sections.
import server/scenarios { run_command }
import ../geometry { Point }
import ../main { lines_of, output, pyramid, refusal, with_model }
import ../plain { GridPoint, Near, on_grid }
import ../survey { Metres, metres }

test "heights are reported inside the surveyed area" with scenarios {
  with_model(pyramid + "-4 5 -2\n", () => {
    expect output("height m 5 5") == "20.000\n"
    expect output("height m 5 1.001") == "12.002\n"
    expect output("height m -4 5") == "-2.000\n"
    expect run_command("height m 10.001 5") == refusal(1, "that's outside the surveyed area")
    expect run_command("height m 1e10 5").exit_code == 2
    expect run_command("height m 5 0.0001").exit_code == 2
  })
}

test "a section has a row at each break, or at each step" with scenarios {
  with_model(pyramid, () => {
    expect output("section m -2 2 9 2").lines() == [
      "2.000 0.000 2.000 10.000",
      "4.000 2.000 2.000 14.000",
      "10.000 8.000 2.000 14.000",
      "11.000 9.000 2.000 12.000",
    ]

    expect output("section m 5 0 5 20 --step 4").lines()
      == ["0.000 5.000 0.000 10.000", "4.000 5.000 4.000 18.000", "8.000 5.000 8.000 14.000"]
    expect output("section m 5 5 5 5 --step 1") == "0.000 5.000 5.000 20.000\n"
    expect run_command("section m 11 0 11 9") == refusal(1, "that's outside the surveyed area")
    expect run_command("section m 0 0 1 1 --step 0").exit_code == 2
  })
}

// The middle of the west side is 0.4 mm inside the straight line between its ends.
test "a step that lands on a surveyed point has that point's height" with scenarios {
  with_model("0 0 2\n0.001 100 2\n0.001 60 10\n50 50 10\n", () => {
    expect output("section m -9.999 60 0.001 60 --step 1") == "10.000 0.001 60.000 10.000\n"
  })
}

test "steps along the boundary have rows, even where they round to just outside it" with scenarios {
  with_model("0 0 0\n3 1 9\n0 1 0\n", () => {
    expect run_command("height m 0.949 0.316").exit_code == 1
    expect output("section m 0 0 3 1 --step 1").lines()[1] == "1.000 0.949 0.316 2.846"
  })
}

type ShortStep = Int where 1 <= it <= 5

// The rows that a section prints, in millimetres.
fn printed_rows(command: Str) -> List<(Int, Point)> {
  result = run_command(command)
  expect result.exit_code == 0 or result == refusal(1, "that's outside the surveyed area")
  result.stdout.lines().map(line => {
    numbers = line.words().map(word => (Metres.read(word) else panic("it's a length")).units)
    (numbers[0], plain.point(numbers[1], numbers[2], numbers[3]))
  })
}

// The whole survey is 15 mm wide, so the ground is steep and every rounding shows.
test "every step in the surveyed area has a row, with the height of the place that it names" (
  grid: List<GridPoint>,
  from: (Near, Near),
  to: (Near, Near),
  step: ShortStep,
) with scenarios {
  points = on_grid(grid, 3)
  with_model(lines_of(points), () => {
    command = "section m {metres(from.0)} {metres(from.1)} {metres(to.0)} {metres(to.1)}"
    breaks = printed_rows(command).map(row => row.0)
    rows = printed_rows("{command} --step {metres(step)}")
    expect rows.map(row => row.0) == List
      .filled_by(30, index => index * step)
      .filter(at => breaks.any(first => first <= at) and breaks.any(last => at <= last))
    for (_, point) in rows {
      if plain.height(points, point.at) is some(height) { expect point.height == height }
    }
  })
}
