// These tests run the real main on a simulated machine. So do those in commands/, which has a file
// for each subject. The helpers that they share are here.
import server/scenarios {
  CommandResult, check_all_or_nothing, check_concurrent, read_file_bytes, run_command, write_file,
}
import ./fixtures { scattered, transects }
import ./geometry { Point }
import ./plain { Corners, GridPoint, Near, on_grid }

pub const pyramid = "0 0 10\n10 0 10\n10 10 10\n0 10 10\n5 5 20\n"

pub const valley =
  "0 0 10\n10 0 10\n20 0 10\n0 10 8\n10 10 8\n20 10 8\n0 20 10\n10 20 10\n20 20 10\n"

pub fn lines_of(points: [Point]) -> Text { points.map(point => "{point_text(point)}\n").join("") }

// Points that are scattered over a square 100 mm wide.
fn survey_text(seed: Int, count: Size) -> Text { lines_of(scattered(seed, count, 100)) }

// Runs a test's commands on a machine that has a model named m, made from this survey.
pub fn with_model(points: Str, scene: fn()) {
  scenarios.run(main, autostart: false, () => {
    expect run_command("create m") == CommandResult {}
    expect run_command("add m", input: points).exit_code == 0
    scene()
  })
}

pub fn output(command: Str, input: Str = "") -> Text {
  result = run_command(command, input: input)
  expect result.exit_code == 0 and result.stderr == ""
  result.stdout
}

pub fn sorted_output(command: Str) -> List<Text> {
  output(command).lines().map(line => "{line}").sorted()
}

pub fn refusal(exit_code: Int, message: Str) -> CommandResult {
  CommandResult { exit_code, stderr: "terrain: {message}\n" }
}

// The name is "mesh" or "journal".
pub fn model_file(name: Str) -> List<u8> {
  read_file_bytes("m/terrain.{name}") else panic("the model has that file")
}

fn has_journal() -> Bool { read_file_bytes("m/terrain.journal") is not none }

// Kills a command just before one of its writes, which count from 1. Returns the numbers of the
// mesh file's pages that it had overwritten, so that the caller can check how far it got.
fn kill_before_write(write: Int, command: Str, input: Str = "") -> List<Int> {
  before = model_file("mesh")
  simulate(replay: "crash(Disk.write_at, {write})", () => {
    _ = run_command(command, input: input)
  })

  expect has_journal()
  after = model_file("mesh")
  var overwritten = List<Int>()
  for at in 0..before.size by page_size {
    if before[at..at + page_size] != after[at..at + page_size] { overwritten.push(at / page_size) }
  }

  overwritten
}

// This is for `pyramid`. Four writes begin the journal, copy the one page of triangles, tally it
// and mark the header. The fifth would overwrite that page.
fn kill_an_add() { expect kill_before_write(5, "add m", "4 4 4\n") == [0] }

// This is for `survey_text(1, 400)`, which has 18 pages of triangles. By the fortieth write, the
// header is marked and half of them are shifted.
fn kill_a_shift() {
  expect kill_before_write(40, "--memory 8K shift m 0 0 100") == [0, 1, 2, 3, 4, 5, 6, 7, 8, 9]
}

test "a survey with a comment, commas and a repeat gives heights and a section" with scenarios {
  with_model("", () => {
    write_file("shots.txt", "# x,y,height\n10,10,3\n0,0,10\n\n10 0 12.001\n0 10 8\n10.000 10 20")
    expect output("add m shots.txt") == "4 added, 1 updated\n"
    expect run_command("add m", input: "5 5 99\n\n6 6 1.0005\n")
      == refusal(2, "line 3: expected a number of metres, with no digit finer than a millimetre")
    expect output("height m 5 5") == "10.000\n"
    expect run_command("height m 10.001 5") == refusal(1, "that's outside the surveyed area")
    expect output("section m -3 2 13 2 --step 4")
      == "4.000 1.000 2.000 9.800\n8.000 5.000 2.000 10.600\n12.000 9.000 2.000 12.401\n"
    write_file("corner.txt", "8 -2\n12 2\n12 -2\n")
    expect output("points m --within corner.txt") == "10.000 0.000 12.001\n"
    expect output("info m") == "points 4\ntriangles 2\npages 2\n"
  })
}

test "an empty model can be read" with scenarios {
  with_model("", () => {
    expect output("info m") == "points 0\ntriangles 0\npages 1\n"
    expect output("points m") == "" and output("triangles m") == ""
    expect output("check m") == "sound: 0 of 0 links stay in their page\n"
  })
}

test "a reach is surveyed afresh" with scenarios {
  with_model(valley, () => {
    write_file("flood", "1 10 6.5\n10 10 6.5\n30 10 7\n")
    write_file("reach", "0 7\n25 7\n15 10\n25 13\n0 13\n")
    expect output("add m flood --replace reach") == "2 added, 1 updated, 1 removed\n"
    expect output("section m -5 10 35 10").lines() == [
      "5.000 0.000 10.000 10.000",
      "6.000 1.000 10.000 6.500",
      "15.000 10.000 10.000 6.500",
      "25.000 20.000 10.000 8.000",
      "35.000 30.000 10.000 7.000",
    ]

    write_file("bow", "-5 -5\n25 25\n25 -5\n-5 25\n-5 -5\n")
    expect output("remove m --within bow") == "7 removed\n"
  })
}

test "a survey that's empty or bad replaces nothing" with scenarios {
  with_model(pyramid, () => {
    before = model_file("mesh")
    write_file("reach", pyramid)
    for input in ["", "# x y height\n\n"] {
      expect run_command("add m --replace reach", input: input)
        == refusal(2, "the survey has no points, so nothing was replaced within the outline")
    }

    expect run_command("add m --replace reach", input: "1 1 1\n2 2\n")
      == refusal(2, "line 2: expected three numbers: x, y and height")
    expect run_command("add m x --replace reach") == refusal(3, `"x": no such file or folder`)
    expect model_file("mesh") == before
  })
}

const survey_misses = "the survey has no points within the outline, so nothing was replaced"

test "a survey replaces a reach only if one of its points is within it" with scenarios {
  with_model("20 0 10.5\n30 0 20.5\n20 10 11.5\n30 10 21.5\n", () => {
    before = model_file("mesh")
    write_file("notched", "15 -5\n25 -5\n22 5\n25 15\n15 15\n")
    write_file("bare", "0 0\n1 0\n0 1\n")
    for reach in ["notched", "bare"] {
      for input in ["6000 6000 1\n", "24 5 7\n30 0 1\n"] {
        expect run_command("add m --replace {reach}", input: input) == refusal(2, survey_misses)
        expect model_file("mesh") == before
        expect not has_journal()
      }
    }

    // The second of these is on a side.
    expect output("add m --replace notched", "24 5 7\n15 5 9\n")
      == "2 added, 0 updated, 2 removed\n"
    expect output("section m 10 5 35 5").lines()
      == ["5.000 15.000 5.000 9.000", "14.000 24.000 5.000 7.000", "20.000 30.000 5.000 21.000"]
  })
}

test "a replacement has the counts of a plain add, and leaves what a new model would have" (
  first: List<GridPoint>,
  second: List<GridPoint>,
  last: GridPoint,
  corners: Corners,
) with scenarios {
  (stored, coming) = (plain.distinct_points(on_grid(first)), on_grid(second + [last]))
  staying =
    stored.filter(p => not plain.is_within(on_grid(corners), p) or coming.any(q => q.at == p.at))

  with_model(lines_of(stored), () => {
    write_file("reach", lines_of(on_grid(corners)))
    if not coming.any(p => plain.is_within(on_grid(corners), p)) {
      expect run_command("add m --replace reach", input: lines_of(coming))
        == refusal(2, survey_misses)
      return
    }

    _ = output("create fresh")
    _ = output("add fresh", lines_of(staying))
    counts = output("add fresh", lines_of(coming))
    expect output("--memory 8K add m --replace reach", lines_of(coming))
      == "{counts.trim()}, {stored.size - staying.size} removed\n"
    expect output("check m").starts_with("sound")
    for command in ["points", "triangles"] {
      expect sorted_output("{command} m") == sorted_output("{command} fresh")
    }
  })
}

test "a replacement either changes nothing, or leaves some point within its outline" (
  stored: List<GridPoint>,
  coming: List<GridPoint>,
  corners: Corners,
) with scenarios {
  with_model(lines_of(on_grid(stored)), () => {
    before = model_file("mesh")
    write_file("reach", lines_of(on_grid(corners)))
    if run_command("add m --replace reach", input: lines_of(on_grid(coming))).exit_code == 0 {
      expect output("points m --within reach") != ""
    } else {
      expect model_file("mesh") == before
    }
  })
}

test "the counts are right over dense transects, where walking is given up" with scenarios {
  stored = transects()
  between = List.filled_by(500, i => plain.point(i * 377 % 1000, 1 + i * 199))
  given = lines_of(between + stored.filter(p => p.at.x % 5 == 0) + between[..7])
  with_model(lines_of(stored), () => {
    write_file("south", "0 0\n1 0\n1 50\n0 50\n")
    if each(false, true) {
      expect output("add m --replace south", given) == "500 added, 407 updated, 800 removed\n"
    } else {
      expect output("remove m", given) == "400 removed, 507 not found\n"
    }

    expect output("check m").starts_with("sound")
  })
}

// Each survey is somewhere new, and also measures a few points of every earlier one again.
test "replacing all of a model twenty times doesn't double its file" with scenarios {
  with_model("", () => {
    write_file("all", "-1 -1\n999 -1\n-1 999\n")
    var revisited = List<Point>(), first_size = 0
    for round in 0..20 {
      fresh = scattered(round, 600 - revisited.size, 1000)
        .map(p => plain.point(p.at.x + 2000 * round, p.at.y))
      _ = output("add m --replace all", lines_of(revisited + fresh))
      revisited.extend(fresh[..15])
      if round == 0 { first_size = model_file("mesh").size }
      expect model_file("mesh").size <= 2 * first_size
    }

    expect output("check m").starts_with("sound")
  })
}

fn out_of_range(point: Str) -> CommandResult {
  refusal(2, "the point {point} would go out of range")
}

test "a reach is corrected, and then the whole model gets a new datum" with scenarios {
  with_model("0 0 10\n30 0 10\n30 20 12\n0 20 12\n5 10 4\n17 12 5\n", () => {
    write_file("reach", "2 10\n25 10\n25 15\n2 15\n")
    expect output("shift m 0.5 -1 -0.25 --within reach") == "2 moved\n"
    expect output("section m -2 9 32 9").lines() == [
      "2.000 0.000 9.000 10.900",
      "7.500 5.500 9.000 3.750",
      "16.318 14.318 9.000 5.705",
      "21.773 19.773 9.000 5.705",
      "32.000 30.000 9.000 10.900",
    ]

    expect output("shift m 0 0 1 --within reach") == "1 moved\n"
    result = run_command("shift m 0 0 999988.001")
    expect result.exit_code == 2 and result.stdout == "" and result.stderr.contains("range")
    expect output("shift m 500000 5400000 -0.312") == "6 moved\n"
    expect output("section m 500017.5 5399990 500017.5 5400030").lines() == [
      "10.000 500017.500 5400000.000 9.688",
      "21.000 500017.500 5400011.000 5.438",
      "30.000 500017.500 5400020.000 11.688",
    ]
  })
}

test "a point that lands on one that stays gives it its height, and adds no point" with scenarios {
  with_model("0 0 1\n1 0 2\n2 0 3\n", () => {
    write_file("reach", "0 0\n1 0\n1 1\n")
    expect output("shift m 1 0 0.5 --within reach") == "2 moved, 1 updated\n"
    expect sorted_output("points m") == ["1.000 0.000 1.500", "2.000 0.000 2.500"]
    expect output("info m").starts_with("points 2\n")
  })
}

test "a point that's landed on is counted, even at the same height, unless it's chosen"
    with scenarios {
  with_model("0 0 10\n10 0 20\n20 0 30\n0 10 11\n10 10 21\n20 10 21.5\n", () => {
    write_file("west", "-5 -5\n15 -5\n15 15\n-5 15\n")
    write_file("all", "5 -5\n25 -5\n25 15\n5 15\n")
    expect output("shift m 10 0 0.5 --within west") == "4 moved, 2 updated\n"
    expect output("section m 0 0 30 0").lines()
      == ["10.000 10.000 0.000 10.500", "20.000 20.000 0.000 20.500"]
    expect output("shift m 10 0 0 --within all") == "4 moved\n"
  })
}

// The number before a word in a line such as "2 added, 1 updated", or 0 if the word isn't there.
fn printed_count(counts: Str, word: Str) -> Int {
  counts.split(',').filter_map(part => part.trim().strip_suffix(" {word}")?.to_int()).sum()
}

type Nudge = Int where -2 <= it <= 2

// Every point has a height of its own, by which it can be followed wherever it moves. The model is
// a grid with some gaps, so that points often land on each other.
test "every height that a command loses is counted as removed or updated" (
  gaps: List<GridPoint>,
  second: List<GridPoint>,
  corners: Corners,
  x: Nudge,
  y: Nudge,
) with scenarios {
  var stored = List
    .filled_by(36, i => plain.point(i % 6, i / 6))
    .filter(p => on_grid(gaps).all(gap => gap.at != p.at))
  var coming = plain.distinct_points(on_grid(second))
  for index, edit point in stored { point.height = index }
  for index, edit point in coming { point.height = stored.size + index }
  shift = "shift m {metres(x)} {metres(y)} 0"
  command = each(
    "add m",
    "add m --replace reach",
    "remove m",
    "remove m --within reach",
    shift,
    "{shift} --within reach",
  )

  with_model(lines_of(stored), () => {
    write_file("reach", lines_of(on_grid(corners)))
    counts = run_command(command, input: lines_of(coming)).stdout
    left = output("points m")
    expect printed_count(counts, "removed") + printed_count(counts, "updated")
      == stored.count(point => not left.contains(" {metres(point.height)}\n"))
  })
}

test "only the chosen points have to stay in range" with scenarios {
  with_model(pyramid + "1e9 0 1e6\n", () => {
    before = model_file("mesh")
    write_file("reach", pyramid)
    write_file("nowhere", "1 2\n2 2\n1 3\n")
    expect run_command("shift m 1 0 999980.001 --within reach")
      == out_of_range("5.000 5.000 20.000")
    expect not has_journal()
    expect output("shift m 9e9 9e9 9e9 --within nowhere") == "0 moved\n"
    expect output("shift m 0 0 0 --within reach") == "5 moved\n"
    expect model_file("mesh") == before
    expect output("shift m 1 0 999980 --within reach") == "5 moved\n"
    expect output("height m 6 5") == "1000000.000\n"
  })
}

test "nothing, one point or a line can be shifted, whatever is on standard input" with scenarios {
  with_model("", () => {
    expect output("shift m 9e9 0 -9e9", "nonsense") == "0 moved\n"
    _ = output("add m", "1 1 5\n")
    expect output("shift m -1 -.5 +0.001") == "1 moved\n"
    expect output("points m") == "0.000 0.500 5.001\n"
    _ = output("add m", "2 0.5 7\n4 0.5 1\n")
    expect output("shift m 2 0 0", "9 9 9\n") == "3 moved\n"
    expect output("shift m 0 0 0") == "3 moved\n"
    expect output("height m 5 0.5") == "4.000\n" and run_command("height m 1 0.5").exit_code == 1
    expect output("check m").starts_with("sound")
  })
}

test "a model can be shifted from one limit to the other, and no further" with scenarios {
  with_model("-1e9 1e9 -1e6\n" + each("", "-1e9 999999999 -1e6\n"), () => {
    expect output("shift m 2e9 0 2e6").ends_with(" moved\n")
    before = model_file("mesh")
    for amounts in [
      "0.001 0 0", "0 0.001 0", "0 0 0.001", "0 0 -2000000.001", "9e15 0 0", "1e30 0 0",
    ] {
      result = run_command("shift m {amounts}")
      expect result.exit_code == 2 and result.stdout == "" and result.stderr.contains("range")
      expect not has_journal()
      expect model_file("mesh") == before
    }

    expect output("height m 1e9 1e9") == "1000000.000\n"
  })
}

test "a shift with a missing or bad amount changes nothing" with scenarios {
  with_model(pyramid, () => {
    before = model_file("mesh")
    for amounts in [
      "", "1 1", "x 1 1", "1 nan 1", "1 1 0.0001", "-1.0005 1 1", "1,5 1 1", "1 1 1 1",
    ] {
      result = run_command("shift m {amounts}")
      expect result.exit_code == 2 and result.stdout == ""
    }

    expect run_command("shift m 0 0 999980.001") == out_of_range("5.000 5.000 20.000")
    expect model_file("mesh") == before
    expect run_command("shift other 1 1 1")
      == refusal(2, "that folder has no model, so create one first")
  })
}

test "a model that's shifted and shifted back reads as it did" (
  grid: List<GridPoint>,
  x: i32,
  y: i32,
  up: i16,
  at: (Near, Near),
) with scenarios {
  place = "{metres(at.0)} {metres(at.1)}"
  commands = [
    "points m",
    "triangles m",
    "height m {place}",
    "section m 0 0 {place}",
    "section m {place} 0.015 0 --step 0.002",
  ]
  with_model(lines_of(on_grid(grid, 3)), () => {
    before = commands.map(command => run_command(command))
    for sign in [1, -1] {
      expect output("shift m {metres(sign * x)} {metres(sign * y)} {metres(sign * up)}")
        == "{plain.distinct_points(on_grid(grid)).size} moved\n"
    }

    expect commands.map(command => run_command(command)) == before
  })
}

test "mistakes in a command are reported" with scenarios {
  with_model(pyramid, () => {
    expect run_command("create m") == refusal(2, "that folder already has a model")
    expect run_command("add other") == refusal(2, "that folder has no model, so create one first")
    expect run_command("add m x") == refusal(3, `"x": no such file or folder`)
    expect run_command("--memory 7K info m").exit_code == 2
    expect output("--help").contains("usage")
  })
}

test "a damaged page is reported, and isn't built on" with scenarios {
  with_model(pyramid, () => {
    var stored = model_file("mesh")
    stored[page_size + 12] ^= 1
    write_file("m/terrain.mesh", stored)
    for command in [
      "add m", "remove m", "check m", "height m 1 1", "section m 0 0 1 1", "points m",
      "triangles m", "shift m 1 1 1",
    ] {
      expect run_command(command, input: "1 1 1\n")
        == refusal(4, "the model is damaged: page 1 is unreadable")
    }

    expect model_file("mesh") == stored
  })
}

test "a journal that can't be read is reported, and is kept" with scenarios {
  with_model(pyramid, () => {
    kill_an_add()
    var journal = model_file("journal")
    journal[3] ^= 1
    write_file("m/terrain.journal", journal)
    expect run_command("height m 4 4")
      == refusal(4, "the model is damaged: the journal's first page is unreadable")
    expect model_file("journal") == journal
  })
}

fn damage_page(name: Str, number: Int) {
  var stored = model_file(name)
  stored[number * page_size + 20] ^= 1
  write_file("m/terrain.{name}", stored)
}

fn cut_journal_in_half() {
  journal = model_file("journal")
  write_file("m/terrain.journal", journal[..journal.size / 2])
}

fn expect_lasting_damage() {
  journal = model_file("journal")
  for command in ["height m 0.05 0.05", "points m", "add m", "info m"] {
    result = run_command(command)
    expect result.exit_code == 4 and result.stdout == "" and result.stderr.contains("damaged")
    expect model_file("journal") == journal
  }
}

test "a damaged header doesn't hide a journal that's cut short" with scenarios {
  with_model(survey_text(1, 400), () => {
    kill_a_shift()
    cut_journal_in_half()
    damage_page("mesh", 0)
    expect_lasting_damage()
  })
}

test "with no header and no tallies, a change is only taken as undone if the mesh is then sound"
    with scenarios {
  is_cut = each(false, true)
  with_model(survey_text(1, 400), () => {
    before = model_file("mesh")
    kill_a_shift()
    damage_page("mesh", 0)
    for tally in [1, 2] { damage_page("journal", tally) }
    if is_cut {
      cut_journal_in_half()
      expect_lasting_damage()
    } else {
      _ = output("height m 0.05 0.05")
      expect model_file("mesh") == before and not has_journal()
    }
  })
}

const readings: List<Text> = ["triangles m", "points m", "info m", "check m"]

test "whatever fails, a model is created whole or not at all" with scenarios {
  scenarios.run(main, autostart: false, () => check_all_or_nothing("create m", reads: ["info m"]))
}

test "whatever fails, a survey is added whole or not at all" with scenarios {
  with_model(pyramid, () => {
    check_all_or_nothing("add m", input: "5 5 21\n2 3 4\n-1 -1 0\n", reads: readings)
  })
}

// With 16K, the survey is sorted on disk, and pages are overwritten long before the commit.
test "whatever fails, a survey that's larger than memory is added whole or not at all"
    with scenarios {
  set_time_limit(300s)
  with_model(survey_text(1, 60), () => {
    check_all_or_nothing("--memory 16K add m", input: survey_text(2, 66), reads: readings)
  })
}

test "whatever fails, a list is removed whole or not at all" with scenarios {
  set_time_limit(300s)
  with_model(survey_text(1, 70), () => {
    check_all_or_nothing("--memory 8K remove m", input: survey_text(1, 40), reads: readings)
  })
}

test "whatever fails, a reach is cleared whole or not at all" with scenarios {
  with_model(valley, () => {
    write_file("reach", "0 7\n25 7\n25 13\n0 13\n")
    check_all_or_nothing("remove m --within reach", reads: readings)
  })
}

// Running this again stores the same points in another order, so these readings don't list them.
test "whatever fails, a reach is cleared and refilled, or left as it was" with scenarios {
  set_time_limit(300s)
  with_model(survey_text(1, 40), () => {
    write_file("reach", "0 0\n0.1 0\n0.1 0.06\n0 0.06\n")
    check_all_or_nothing("--memory 8K add m --replace reach", input: survey_text(2, 18), reads: [
      "section m 0 0 0.1 0.1",
      "section m 0 0.03 0.1 0.03",
      "info m",
    ])
  })
}

test "whatever fails, all of a model is shifted or none of it" with scenarios {
  set_time_limit(300s)
  with_model(survey_text(1, 70), () => {
    check_all_or_nothing("--memory 8K shift m 1 -2 3", reads: readings)
  })
}

test "whatever fails, all of a reach is shifted or none of it" with scenarios {
  set_time_limit(300s)
  with_model(survey_text(1, 40), () => {
    write_file("reach", "0 0\n0.1 0\n0.1 0.06\n0 0.06\n")
    check_all_or_nothing("--memory 8K shift m 0.01 0.02 3 --within reach", reads: readings)
  })
}

table Concurrent | arguments: Str {
  add_east       | "add m east"
  add_west       | "--memory 8K add m west"
  remove_east    | "remove m east"
  shift          | "shift m 7 0 1"
  read           | "triangles m"
  create         | "create m"
}

test "two commands at once act as if one ran after the other" with scenarios {
  set_time_limit(120s)
  (first, second) = (each(Concurrent.all), each(Concurrent.all))
  with_model(pyramid, () => {
    write_file("east", "12 5 1\n5 5 30\n")
    write_file("west", "-2 5 1\n5 5 40\n")
    check_concurrent(first.arguments, second.arguments, reads: ["triangles m", "check m"])
  })
}

test "a command beside a replacement sees the reach before it or after it" with scenarios {
  (second, is_replacement_first) = (each(Concurrent.all), each(false, true))
  with_model(pyramid, () => {
    write_file("east", "12 5 1\n5 5 30\n")
    write_file("west", "-2 5 1\n5 5 40\n")
    write_file("reach", "5 0\n15 0\n15 10\n5 10\n")
    var commands: List<Str> = ["add m west --replace reach", second.arguments]
    if not is_replacement_first { commands.reverse() }
    check_concurrent(commands[0], commands[1], reads: ["triangles m", "check m"])
  })
}

test "a shift chooses its points from the model as it is when its turn comes" with scenarios {
  other = each("add m east", "shift m 7 0 1", "shift m 1 0 0 --within reach", "triangles m")
  is_shift_first = each(false, true)
  with_model(pyramid, () => {
    write_file("east", "12 5 1\n5 5 30\n")
    write_file("reach", "5 0\n15 0\n15 10\n5 10\n")
    var commands: List<Str> = ["shift m -2 1 3 --within reach", other]
    if not is_shift_first { commands.reverse() }
    check_concurrent(commands[0], commands[1], reads: ["triangles m", "check m"])
  })
}

test "two commands at once can both find a change that was cut short" with scenarios {
  second = each(Concurrent.all)
  with_model(pyramid, () => {
    write_file("east", "12 5 1\n")
    write_file("west", "-2 5 1\n")
    kill_an_add()
    check_concurrent("points m", second.arguments, reads: ["triangles m", "check m"])
  })
}
