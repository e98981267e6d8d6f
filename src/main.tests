// These tests run the real main on a simulated machine. So do those in commands/, which has a file
// for each subject. The helpers that they share are here.
import server/scenarios { CommandResult, read_file_bytes, run_command, write_file }
import ./fixtures { scattered }
import ./geometry { Point }

pub const pyramid = "0 0 10\n10 0 10\n10 10 10\n0 10 10\n5 5 20\n"

pub const valley =
  "0 0 10\n10 0 10\n20 0 10\n0 10 8\n10 10 8\n20 10 8\n0 20 10\n10 20 10\n20 20 10\n"

pub fn lines_of(points: [Point]) -> Text { points.map(point => "{point_text(point)}\n").join("") }

// Points that are scattered over a square 100 mm wide.
pub fn survey_text(seed: Int, count: Size) -> Text { lines_of(scattered(seed, count, 100)) }

pub fn with_machine(scene: fn()) { scenarios.run(main, autostart: false, scene) }

// Runs a test's commands on a machine that has a model named m, made from this survey.
pub fn with_model(points: Str, scene: fn()) {
  with_machine(() => {
    expect run_command("create m") == CommandResult {}
    expect run_command("add m", input: points).exit_code == 0
    scene()
  })
}

pub fn output(command: Str, input: Str = "") -> Text {
  result = run_command(command, input: input)
  expect result.exit_code == 0 and result.stderr == ""
  result.stdout
}

pub fn sorted_output(command: Str) -> List<Text> {
  output(command).lines().map(line => "{line}").sorted()
}

pub fn refusal(exit_code: Int, message: Str) -> CommandResult {
  CommandResult { exit_code, stderr: "terrain: {message}\n" }
}

// The name is "mesh" or "journal".
pub fn model_file(name: Str) -> List<u8> {
  read_file_bytes("m/terrain.{name}") else panic("the model has that file")
}

pub fn has_journal() -> Bool { read_file_bytes("m/terrain.journal") is not none }

// Kills a command just before one of its writes, which count from 1. Returns the numbers of the
// mesh file's pages that it had overwritten, so that the caller can check how far it got.
pub fn kill_before_write(write: Int, command: Str, input: Str = "") -> List<Int> {
  before = model_file("mesh")
  simulate(replay: "crash(Disk.write_at, {write})", () => {
    _ = run_command(command, input: input)
  })

  expect has_journal()
  after = model_file("mesh")
  var overwritten = List<Int>()
  for at in 0..before.size by page_size {
    if before[at..at + page_size] != after[at..at + page_size] { overwritten.push(at / page_size) }
  }

  overwritten
}

// This is for `pyramid`. Four writes begin the journal, copy the one page of triangles, tally it
// and mark the header. The fifth would overwrite that page.
pub fn kill_an_add() { expect kill_before_write(5, "add m", "4 4 4\n") == [0] }

test "a survey with a comment, commas and a repeat gives heights and a section" with scenarios {
  with_model("", () => {
    write_file("shots.txt", "# x,y,height\n10,10,3\n0,0,10\n\n10 0 12.001\n0 10 8\n10.000 10 20")
    expect output("add m shots.txt") == "4 added, 1 updated\n"
    expect run_command("add m", input: "5 5 99\n\n6 6 1.0005\n")
      == refusal(2, "line 3: expected a number of metres, with no digit finer than a millimetre")
    expect output("height m 5 5") == "10.000\n"
    expect run_command("height m 10.001 5") == refusal(1, "that's outside the surveyed area")
    expect output("section m -3 2 13 2 --step 4")
      == "4.000 1.000 2.000 9.800\n8.000 5.000 2.000 10.600\n12.000 9.000 2.000 12.401\n"
    write_file("corner.txt", "8 -2\n12 2\n12 -2\n")
    expect output("points m --within corner.txt") == "10.000 0.000 12.001\n"
    expect output("info m") == "points 4\ntriangles 2\npages 2\n"
  })
}

test "an empty model can be read" with scenarios {
  with_model("", () => {
    expect output("info m") == "points 0\ntriangles 0\npages 1\n"
    expect output("points m") == "" and output("triangles m") == ""
    expect output("check m") == "sound: 0 of 0 links stay in their page\n"
  })
}

test "mistakes in a command are reported" with scenarios {
  with_model(pyramid, () => {
    expect run_command("create m") == refusal(2, "that folder already has a model")
    expect run_command("add other") == refusal(2, "that folder has no model, so create one first")
    expect run_command("add m x") == refusal(3, `"x": no such file or folder`)
    expect run_command("--memory 7K info m").exit_code == 2
    expect output("--help").contains("usage")
  })
}
