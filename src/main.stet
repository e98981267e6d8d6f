// The `terrain` command: its arguments, its output and its exit codes.
import cli
import io
import settings
import system
import ./audit { audit }
import ./change { Refusal, Request, carry_out }
import ./geometry { Coordinate, Location }
import ./insert { insert }
import ./mesh { Mesh }
import ./outline { OutlineProblem }
import ./page { Damaged, page_size }
import ./page_cache { ModelFull, PageCache }
import ./page_file { FolderProblem }
import ./profile
import ./remove { remove }
import ./scan
import ./section { Line }
import ./shift { Offset, OutOfRange, shift_all }
import ./sorter { Sorter }
import ./surface { height_at }
import ./survey { BadLine, Metres, metres, point_text }

// Keeps a terrain model on disk, as a Delaunay mesh. MODEL is a folder, and lengths are in metres.
data Options {
  memory: Memory = Memory { bytes: 128 << 20 },  // how much of the data to hold in memory
  command: Command,
}

Options is cli.Cli { memory as "--memory SIZE", command as "COMMAND" }

type Command =
  | create(model: cli.File)  // make an empty model
  // add lines of "x y height", all or none
  | add(model: cli.File, survey: cli.FileOrDash?, Resurvey)
  // take out lines of "x y", or the points within an outline, all or none
  | remove(model: cli.File, list: cli.FileOrDash?, Area)
  // add DX, DY and DZ to each point's x, y and height, all or none
  | shift(model: cli.File, dx: Amount, dy: Amount, dz: Amount, Area)
  | height(model: cli.File, x: Ordinate, y: Ordinate)  // print the height at a location
  // print "distance x y height" wherever the line meets an edge, and at its ends
  | section(model: cli.File, x1: Ordinate, y1: Ordinate, x2: Ordinate, y2: Ordinate, Spacing)
  | points(model: cli.File, Area)  // print every point
  | triangles(model: cli.File)     // print the corners of every triangle
  | info(model: cli.File)          // count the points, triangles and pages
  | check(model: cli.File)         // read every page, and check every rule

data Resurvey {
  replacing: cli.File?,  // take out the old points within this file's corners
}

Resurvey is cli.Cli { replacing as "--replace OUTLINE" }

data Area {
  within: cli.File?,  // just the points inside this file's corners, or on a side
}

Area is cli.Cli { within as "--within OUTLINE" }

data Spacing {
  step: StepMetres?,  // print a row at each multiple of this distance instead
}

Spacing is cli.Cli { step as "--step METRES" }

type StepMetres = Metres where it > 0, "must be more than zero"

// An x or a y on the command line.
data Ordinate { millimetres: Coordinate }

Ordinate is Shown, FromText {
  misfit = "must be metres, to the millimetre, and within 1,000,000,000 of zero"

  fn text(self) -> Text { "{metres(@millimetres)}" }

  fn read(text: Str) -> Ordinate? {
    Ordinate { millimetres: try Coordinate.of((try Metres.read(text)).units) }
  }
}

fn location(x: Ordinate, y: Ordinate) -> Location {
  Location { x: x.millimetres, y: y.millimetres }
}

// How far to shift. It's where the points end up that has to be within the limits.
data Amount { millimetres: Int }

Amount is Shown, FromText {
  misfit = "must be metres, to the millimetre, and within range"

  fn text(self) -> Text { "{metres(@millimetres)}" }

  fn read(text: Str) -> Amount? { Amount { millimetres: (try Metres.read(text)).units } }
}

const least_memory = 2 * page_size

data Memory { bytes: Int } where bytes >= least_memory

Memory is Shown, FromText {
  misfit = "must be a size of at least 8K, such as 512M"

  fn text(self) -> Text { "{@bytes / 1024}K" }

  fn read(text: Str) -> Memory? {
    bytes = try settings.SizeBase.binary.parse_size(text)
    if bytes >= least_memory { Memory { bytes } } else { none }
  }
}

data Outside {}

// Unlike Console.print, this fails if the line can't be written.
fn print_line(line: Str) { io.with_stdout(print => print("{line}\n")) }

fn open_to_read(model: cli.File, memory: Memory) -> Mesh {
  claim before Mesh.open(_, _, pages) { pages == memory.bytes / page_size }

  Mesh.open(model.path(), :read_only, memory.bytes / page_size)
}

fn change_model(model: cli.File, request: Request, memory: Memory) {
  claim before carry_out(_, _, bytes) { bytes == memory.bytes }
  claim carry_out.calls.size <= 1

  // It only says that it's done once the change is committed.
  claim before io.with_stdout(_) { page_file.settle returned _ }

  print_line(carry_out(request, model.path(), memory.bytes))
}

fn print_points(model: cli.File, within: cli.File?, memory: Memory) {
  page_file.require_model(model.path())
  reach = within.map(file => outline.read(file.path()))
  var terrain = open_to_read(model, memory)
  io.with_stdout(print => if reach is some(chosen) {
    scan.each_point_within(edit terrain, chosen, point => print("{point_text(point)}\n"))
  } else {
    scan.each_point(edit terrain, point => print("{point_text(point)}\n"))
  })
}

fn print_section(edit terrain: Mesh, line: Line, step: StepMetres?) {
  io.with_stdout(print => {
    meets_surface = profile.each_row(edit terrain, line, step.map(length => length.units), row => {
      print("{metres(row.distance)} {point_text(row.point)}\n")
    })

    if not meets_surface { fail Outside {} }
  })
}

fn run(options: Options) {
  // Whatever the command, neither the cache nor the sorter is given more than --memory.
  claim before PageCache.new(_, pages) { pages * page_size <= options.memory.bytes }
  claim before Sorter.new(_, bytes, _) { bytes <= options.memory.bytes }

  // Only these three, which are proved to keep the mesh sound, write a record.
  claim never uses PageCache.change except [insert, remove, shift_all]

  // All output goes through calls that fail if it's lost.
  claim Console.print never called

  memory = options.memory
  match options.command {
    :create(model) => mesh.create(model.path())
    :add(model, input, resurvey) => match resurvey.replacing {
      none => change_model(model, :add(input?.path()), memory)
      some(within) => change_model(model, :replace(input?.path(), within.path()), memory)
    }
    :remove(model, list, area) => match (list, area.within) {
      (_, none) => change_model(model, :remove_listed(list?.path()), memory)
      (none, some(within)) => change_model(model, :remove_within(within.path()), memory)
      (some(_), some(_)) => fail Refusal.list_and_outline
    }
    :shift(model, dx, dy, dz, area) => {
      offset = Offset { x: dx.millimetres, y: dy.millimetres, height: dz.millimetres }
      change_model(model, :shift(offset, area.within?.path()), memory)
    }
    :height(model, x, y) => {
      var terrain = open_to_read(model, memory)
      height = height_at(edit terrain, location(x, y)) else fail Outside {}
      print_line("{metres(height)}")
    }
    :section(model, x1, y1, x2, y2, spacing) => {
      var terrain = open_to_read(model, memory)
      print_section(
        edit terrain,
        Line { from: location(x1, y1), to: location(x2, y2) },
        spacing.step,
      )
    }
    :points(model, area) => print_points(model, area.within, memory)
    :triangles(model) => {
      var terrain = open_to_read(model, memory)
      io.with_stdout(print => scan.each_triangle(edit terrain, (a, b, c) => {
        print("{point_text(a)}  {point_text(b)}  {point_text(c)}\n")
      }))
    }
    :info(model) => {
      terrain = open_to_read(model, memory)
      io.with_stdout(print => {
        print("points {terrain.summary.points}\n")
        print("triangles {terrain.summary.triangles}\n")
        print("pages {terrain.page_count()}\n")
      })
    }
    :check(model) => {
      var terrain = open_to_read(model, memory)
      locality = audit(edit terrain)
      print_line("sound: {locality.links_within_page} of {locality.links} links stay in their page")
    }
  }
}

fn main() -> u8 {
  options = cli.read<Options>("terrain") catch e { return cli.report(e) }
  run(options) catch e {
    return match e {
      Outside(_) => io.report(1, "terrain: that's outside the surveyed area")
      BadLine(bad) => io.report(2, "terrain: line {bad.number}: {bad.mistake.message}")
      OutlineProblem(:bad_line(bad)) =>
        io.report(2, "terrain: the outline's line {bad.number}: {bad.mistake.message}")
      OutlineProblem(:corner_count) => io.report(2, "terrain: an outline needs 3 to 10,000 corners")
      OutlineProblem(:unreadable(failure)) =>
        io.report(3, "terrain: the outline can't be read: {failure}")
      OutOfRange(refusal) => io.report(
        2,
        "terrain: the point {system.unquoted_line(point_text(refusal.point))} would go out of range",
      )
      Refusal(refusal) => io.report(2, "terrain: {refusal.message}")
      FolderProblem(:no_model) =>
        io.report(2, "terrain: that folder has no model, so create one first")
      FolderProblem(:has_model) => io.report(2, "terrain: that folder already has a model")
      io.Error(failure) => io.report(3, "terrain: {failure}")
      ModelFull(_) => io.report(3, "terrain: the model can't grow past 16 TiB")
      Damaged(damage) =>
        io.report(4, "terrain: the model is damaged: {system.unquoted_line(damage.problem)}")
    }
  }

  0
}
