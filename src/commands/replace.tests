// Surveying a reach afresh, with `add --replace`.
import server/scenarios { run_command, write_file }
import ../fixtures { scattered }
import ../geometry { Point }
import ../main {
  has_journal, lines_of, model_file, output, pyramid, refusal, sorted_output, valley, with_model,
}
import ../plain { Corners, GridPoint, on_grid }

const survey_misses = "the survey has no points within the outline, so nothing was replaced"

test "a reach is surveyed afresh" with scenarios {
  with_model(valley, () => {
    write_file("flood", "1 10 6.5\n10 10 6.5\n30 10 7\n")
    write_file("reach", "0 7\n25 7\n15 10\n25 13\n0 13\n")
    expect output("add m flood --replace reach") == "2 added, 1 updated, 1 removed\n"
    expect output("section m -5 10 35 10").lines() == [
      "5.000 0.000 10.000 10.000",
      "6.000 1.000 10.000 6.500",
      "15.000 10.000 10.000 6.500",
      "25.000 20.000 10.000 8.000",
      "35.000 30.000 10.000 7.000",
    ]

    write_file("bow", "-5 -5\n25 25\n25 -5\n-5 25\n-5 -5\n")
    expect output("remove m --within bow") == "7 removed\n"
  })
}

test "a survey that's empty or bad replaces nothing" with scenarios {
  with_model(pyramid, () => {
    before = model_file("mesh")
    write_file("reach", pyramid)
    for input in ["", "# x y height\n\n"] {
      expect run_command("add m --replace reach", input: input)
        == refusal(2, "the survey has no points, so nothing was replaced within the outline")
    }

    expect run_command("add m --replace reach", input: "1 1 1\n2 2\n")
      == refusal(2, "line 2: expected three numbers: x, y and height")
    expect run_command("add m x --replace reach") == refusal(3, `"x": no such file or folder`)
    expect model_file("mesh") == before
  })
}

test "a survey replaces a reach only if one of its points is within it" with scenarios {
  with_model("20 0 10.5\n30 0 20.5\n20 10 11.5\n30 10 21.5\n", () => {
    before = model_file("mesh")
    write_file("notched", "15 -5\n25 -5\n22 5\n25 15\n15 15\n")
    write_file("bare", "0 0\n1 0\n0 1\n")
    for reach in ["notched", "bare"] {
      for input in ["6000 6000 1\n", "24 5 7\n30 0 1\n"] {
        expect run_command("add m --replace {reach}", input: input) == refusal(2, survey_misses)
        expect model_file("mesh") == before
        expect not has_journal()
      }
    }

    // The second of these is on a side.
    expect output("add m --replace notched", "24 5 7\n15 5 9\n")
      == "2 added, 0 updated, 2 removed\n"
    expect output("section m 10 5 35 5").lines()
      == ["5.000 15.000 5.000 9.000", "14.000 24.000 5.000 7.000", "20.000 30.000 5.000 21.000"]
  })
}

test "a replacement has the counts of a plain add, and leaves what a new model would have" (
  first: List<GridPoint>,
  second: List<GridPoint>,
  last: GridPoint,
  corners: Corners,
) with scenarios {
  (stored, coming) = (plain.distinct_points(on_grid(first)), on_grid(second + [last]))
  staying =
    stored.filter(p => not plain.is_within(on_grid(corners), p) or coming.any(q => q.at == p.at))

  with_model(lines_of(stored), () => {
    write_file("reach", lines_of(on_grid(corners)))
    if not coming.any(p => plain.is_within(on_grid(corners), p)) {
      expect run_command("add m --replace reach", input: lines_of(coming))
        == refusal(2, survey_misses)
      return
    }

    _ = output("create fresh")
    _ = output("add fresh", lines_of(staying))
    counts = output("add fresh", lines_of(coming))
    expect output("--memory 8K add m --replace reach", lines_of(coming))
      == "{counts.trim()}, {stored.size - staying.size} removed\n"
    expect output("check m").starts_with("sound")
    for command in ["points", "triangles"] {
      expect sorted_output("{command} m") == sorted_output("{command} fresh")
    }
  })
}

test "a replacement either changes nothing, or leaves some point within its outline" (
  stored: List<GridPoint>,
  coming: List<GridPoint>,
  corners: Corners,
) with scenarios {
  with_model(lines_of(on_grid(stored)), () => {
    before = model_file("mesh")
    write_file("reach", lines_of(on_grid(corners)))
    if run_command("add m --replace reach", input: lines_of(on_grid(coming))).exit_code == 0 {
      expect output("points m --within reach") != ""
    } else {
      expect model_file("mesh") == before
    }
  })
}

// Each survey is somewhere new, and also measures a few points of every earlier one again.
test "replacing all of a model twenty times doesn't double its file" with scenarios {
  with_model("", () => {
    write_file("all", "-1 -1\n999 -1\n-1 999\n")
    var revisited = List<Point>(), first_size = 0
    for round in 0..20 {
      fresh = scattered(round, 600 - revisited.size, 1000)
        .map(p => plain.point(p.at.x + 2000 * round, p.at.y))
      _ = output("add m --replace all", lines_of(revisited + fresh))
      revisited.extend(fresh[..15])
      if round == 0 { first_size = model_file("mesh").size }
      expect model_file("mesh").size <= 2 * first_size
    }

    expect output("check m").starts_with("sound")
  })
}
