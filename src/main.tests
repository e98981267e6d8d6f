// These tests run the real main on a simulated machine. So do those in commands/, which has a file
// for each subject. The helpers that they share are here.
import server/scenarios {
  CommandResult, check_all_or_nothing, check_concurrent, read_file_bytes, run_command, write_file,
}
import ./fixtures { scattered }
import ./geometry { Point }

pub const pyramid = "0 0 10\n10 0 10\n10 10 10\n0 10 10\n5 5 20\n"

pub const valley =
  "0 0 10\n10 0 10\n20 0 10\n0 10 8\n10 10 8\n20 10 8\n0 20 10\n10 20 10\n20 20 10\n"

pub fn lines_of(points: [Point]) -> Text { points.map(point => "{point_text(point)}\n").join("") }

// Points that are scattered over a square 100 mm wide.
fn survey_text(seed: Int, count: Size) -> Text { lines_of(scattered(seed, count, 100)) }

// Runs a test's commands on a machine that has a model named m, made from this survey.
pub fn with_model(points: Str, scene: fn()) {
  scenarios.run(main, autostart: false, () => {
    expect run_command("create m") == CommandResult {}
    expect run_command("add m", input: points).exit_code == 0
    scene()
  })
}

pub fn output(command: Str, input: Str = "") -> Text {
  result = run_command(command, input: input)
  expect result.exit_code == 0 and result.stderr == ""
  result.stdout
}

pub fn sorted_output(command: Str) -> List<Text> {
  output(command).lines().map(line => "{line}").sorted()
}

pub fn refusal(exit_code: Int, message: Str) -> CommandResult {
  CommandResult { exit_code, stderr: "terrain: {message}\n" }
}

// The name is "mesh" or "journal".
pub fn model_file(name: Str) -> List<u8> {
  read_file_bytes("m/terrain.{name}") else panic("the model has that file")
}

pub fn has_journal() -> Bool { read_file_bytes("m/terrain.journal") is not none }

// Kills a command just before one of its writes, which count from 1. Returns the numbers of the
// mesh file's pages that it had overwritten, so that the caller can check how far it got.
fn kill_before_write(write: Int, command: Str, input: Str = "") -> List<Int> {
  before = model_file("mesh")
  simulate(replay: "crash(Disk.write_at, {write})", () => {
    _ = run_command(command, input: input)
  })

  expect has_journal()
  after = model_file("mesh")
  var overwritten = List<Int>()
  for at in 0..before.size by page_size {
    if before[at..at + page_size] != after[at..at + page_size] { overwritten.push(at / page_size) }
  }

  overwritten
}

// This is for `pyramid`. Four writes begin the journal, copy the one page of triangles, tally it
// and mark the header. The fifth would overwrite that page.
fn kill_an_add() { expect kill_before_write(5, "add m", "4 4 4\n") == [0] }

// This is for `survey_text(1, 400)`, which has 18 pages of triangles. By the fortieth write, the
// header is marked and half of them are shifted.
fn kill_a_shift() {
  expect kill_before_write(40, "--memory 8K shift m 0 0 100") == [0, 1, 2, 3, 4, 5, 6, 7, 8, 9]
}

test "a survey with a comment, commas and a repeat gives heights and a section" with scenarios {
  with_model("", () => {
    write_file("shots.txt", "# x,y,height\n10,10,3\n0,0,10\n\n10 0 12.001\n0 10 8\n10.000 10 20")
    expect output("add m shots.txt") == "4 added, 1 updated\n"
    expect run_command("add m", input: "5 5 99\n\n6 6 1.0005\n")
      == refusal(2, "line 3: expected a number of metres, with no digit finer than a millimetre")
    expect output("height m 5 5") == "10.000\n"
    expect run_command("height m 10.001 5") == refusal(1, "that's outside the surveyed area")
    expect output("section m -3 2 13 2 --step 4")
      == "4.000 1.000 2.000 9.800\n8.000 5.000 2.000 10.600\n12.000 9.000 2.000 12.401\n"
    write_file("corner.txt", "8 -2\n12 2\n12 -2\n")
    expect output("points m --within corner.txt") == "10.000 0.000 12.001\n"
    expect output("info m") == "points 4\ntriangles 2\npages 2\n"
  })
}

test "an empty model can be read" with scenarios {
  with_model("", () => {
    expect output("info m") == "points 0\ntriangles 0\npages 1\n"
    expect output("points m") == "" and output("triangles m") == ""
    expect output("check m") == "sound: 0 of 0 links stay in their page\n"
  })
}

test "mistakes in a command are reported" with scenarios {
  with_model(pyramid, () => {
    expect run_command("create m") == refusal(2, "that folder already has a model")
    expect run_command("add other") == refusal(2, "that folder has no model, so create one first")
    expect run_command("add m x") == refusal(3, `"x": no such file or folder`)
    expect run_command("--memory 7K info m").exit_code == 2
    expect output("--help").contains("usage")
  })
}

test "a damaged page is reported, and isn't built on" with scenarios {
  with_model(pyramid, () => {
    var stored = model_file("mesh")
    stored[page_size + 12] ^= 1
    write_file("m/terrain.mesh", stored)
    for command in [
      "add m", "remove m", "check m", "height m 1 1", "section m 0 0 1 1", "points m",
      "triangles m", "shift m 1 1 1",
    ] {
      expect run_command(command, input: "1 1 1\n")
        == refusal(4, "the model is damaged: page 1 is unreadable")
    }

    expect model_file("mesh") == stored
  })
}

test "a journal that can't be read is reported, and is kept" with scenarios {
  with_model(pyramid, () => {
    kill_an_add()
    var journal = model_file("journal")
    journal[3] ^= 1
    write_file("m/terrain.journal", journal)
    expect run_command("height m 4 4")
      == refusal(4, "the model is damaged: the journal's first page is unreadable")
    expect model_file("journal") == journal
  })
}

fn damage_page(name: Str, number: Int) {
  var stored = model_file(name)
  stored[number * page_size + 20] ^= 1
  write_file("m/terrain.{name}", stored)
}

fn cut_journal_in_half() {
  journal = model_file("journal")
  write_file("m/terrain.journal", journal[..journal.size / 2])
}

fn expect_lasting_damage() {
  journal = model_file("journal")
  for command in ["height m 0.05 0.05", "points m", "add m", "info m"] {
    result = run_command(command)
    expect result.exit_code == 4 and result.stdout == "" and result.stderr.contains("damaged")
    expect model_file("journal") == journal
  }
}

test "a damaged header doesn't hide a journal that's cut short" with scenarios {
  with_model(survey_text(1, 400), () => {
    kill_a_shift()
    cut_journal_in_half()
    damage_page("mesh", 0)
    expect_lasting_damage()
  })
}

test "with no header and no tallies, a change is only taken as undone if the mesh is then sound"
    with scenarios {
  is_cut = each(false, true)
  with_model(survey_text(1, 400), () => {
    before = model_file("mesh")
    kill_a_shift()
    damage_page("mesh", 0)
    for tally in [1, 2] { damage_page("journal", tally) }
    if is_cut {
      cut_journal_in_half()
      expect_lasting_damage()
    } else {
      _ = output("height m 0.05 0.05")
      expect model_file("mesh") == before and not has_journal()
    }
  })
}

const readings: List<Text> = ["triangles m", "points m", "info m", "check m"]

test "whatever fails, a model is created whole or not at all" with scenarios {
  scenarios.run(main, autostart: false, () => check_all_or_nothing("create m", reads: ["info m"]))
}

test "whatever fails, a survey is added whole or not at all" with scenarios {
  with_model(pyramid, () => {
    check_all_or_nothing("add m", input: "5 5 21\n2 3 4\n-1 -1 0\n", reads: readings)
  })
}

// With 16K, the survey is sorted on disk, and pages are overwritten long before the commit.
test "whatever fails, a survey that's larger than memory is added whole or not at all"
    with scenarios {
  set_time_limit(300s)
  with_model(survey_text(1, 60), () => {
    check_all_or_nothing("--memory 16K add m", input: survey_text(2, 66), reads: readings)
  })
}

test "whatever fails, a list is removed whole or not at all" with scenarios {
  set_time_limit(300s)
  with_model(survey_text(1, 70), () => {
    check_all_or_nothing("--memory 8K remove m", input: survey_text(1, 40), reads: readings)
  })
}

test "whatever fails, a reach is cleared whole or not at all" with scenarios {
  with_model(valley, () => {
    write_file("reach", "0 7\n25 7\n25 13\n0 13\n")
    check_all_or_nothing("remove m --within reach", reads: readings)
  })
}

// Running this again stores the same points in another order, so these readings don't list them.
test "whatever fails, a reach is cleared and refilled, or left as it was" with scenarios {
  set_time_limit(300s)
  with_model(survey_text(1, 40), () => {
    write_file("reach", "0 0\n0.1 0\n0.1 0.06\n0 0.06\n")
    check_all_or_nothing("--memory 8K add m --replace reach", input: survey_text(2, 18), reads: [
      "section m 0 0 0.1 0.1",
      "section m 0 0.03 0.1 0.03",
      "info m",
    ])
  })
}

test "whatever fails, all of a model is shifted or none of it" with scenarios {
  set_time_limit(300s)
  with_model(survey_text(1, 70), () => {
    check_all_or_nothing("--memory 8K shift m 1 -2 3", reads: readings)
  })
}

test "whatever fails, all of a reach is shifted or none of it" with scenarios {
  set_time_limit(300s)
  with_model(survey_text(1, 40), () => {
    write_file("reach", "0 0\n0.1 0\n0.1 0.06\n0 0.06\n")
    check_all_or_nothing("--memory 8K shift m 0.01 0.02 3 --within reach", reads: readings)
  })
}

table Concurrent | arguments: Str {
  add_east       | "add m east"
  add_west       | "--memory 8K add m west"
  remove_east    | "remove m east"
  shift          | "shift m 7 0 1"
  read           | "triangles m"
  create         | "create m"
}

test "two commands at once act as if one ran after the other" with scenarios {
  set_time_limit(120s)
  (first, second) = (each(Concurrent.all), each(Concurrent.all))
  with_model(pyramid, () => {
    write_file("east", "12 5 1\n5 5 30\n")
    write_file("west", "-2 5 1\n5 5 40\n")
    check_concurrent(first.arguments, second.arguments, reads: ["triangles m", "check m"])
  })
}

test "a command beside a replacement sees the reach before it or after it" with scenarios {
  (second, is_replacement_first) = (each(Concurrent.all), each(false, true))
  with_model(pyramid, () => {
    write_file("east", "12 5 1\n5 5 30\n")
    write_file("west", "-2 5 1\n5 5 40\n")
    write_file("reach", "5 0\n15 0\n15 10\n5 10\n")
    var commands: List<Str> = ["add m west --replace reach", second.arguments]
    if not is_replacement_first { commands.reverse() }
    check_concurrent(commands[0], commands[1], reads: ["triangles m", "check m"])
  })
}

test "a shift chooses its points from the model as it is when its turn comes" with scenarios {
  other = each("add m east", "shift m 7 0 1", "shift m 1 0 0 --within reach", "triangles m")
  is_shift_first = each(false, true)
  with_model(pyramid, () => {
    write_file("east", "12 5 1\n5 5 30\n")
    write_file("reach", "5 0\n15 0\n15 10\n5 10\n")
    var commands: List<Str> = ["shift m -2 1 3 --within reach", other]
    if not is_shift_first { commands.reverse() }
    check_concurrent(commands[0], commands[1], reads: ["triangles m", "check m"])
  })
}

test "two commands at once can both find a change that was cut short" with scenarios {
  second = each(Concurrent.all)
  with_model(pyramid, () => {
    write_file("east", "12 5 1\n")
    write_file("west", "-2 5 1\n")
    kill_an_add()
    check_concurrent("points m", second.arguments, reads: ["triangles m", "check m"])
  })
}
