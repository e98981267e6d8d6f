// The steps that every change to a model takes. It reads its input, waits for its turn, edits the
// mesh and commits.
import ./geometry { Point }
import ./insert { insert }
import ./lookup
import ./mesh { Mesh }
import ./outline { Outline }
import ./page { page_size }
import ./page_file
import ./reach { clear_reach, is_any_within, replace_reach }
import ./shift { Offset, OutOfRange, shift_all, shift_within }
import ./sorter { Sorted, Sorter }
import ./survey

// What a command asks for. If `input` is none, it reads standard input.
pub type Request =
  | add(input: Path?)
  | replace(input: Path?, within: Path)
  | remove_listed(input: Path?)
  | remove_within(within: Path)
  | shift(Offset, within: Path?)

// A request whose files have been read.
type Change =
  | add(Sorter)
  | replace(Sorted, Outline)
  | remove_listed(Sorted)
  | remove_within(Outline)
  | shift(Offset, Outline?)

pub table Refusal  | message: LogLine {
  list_and_outline | "give either a list or an outline, and not both"
  empty_survey     | "the survey has no points, so nothing was replaced within the outline"
  survey_elsewhere | "the survey has no points within the outline, so nothing was replaced"
}

// Changes the model in `folder`, and returns the counts to print.
pub fn carry_out(request: Request, folder: Path, memory_bytes: Int) -> Text {
  // The cache gets half of the memory, and the sorters that are in use at once share the rest. A
  // replacement makes one more, but only once its lookup's has ended.
  spec sorters = if request is :add(_) | :remove_within(_) { 1 } else { 2 }
  claim before Mesh.open(_, _, pages) { pages == memory_bytes / 2 / page_size }
  claim before Sorter.new(_, bytes, _) { bytes == memory_bytes / 2 / sorters }
  claim before Sorter.new(_, _, _) {
    Sorter.new.calls.size < sorters or lookup.each_stored returned _
  }

  claim Sorter.new.calls.size <= sorters + Int(request is :replace(_, _))

  // It's one change, so nobody sees a reach that's cleared and not yet filled, or points that have
  // left and not yet arrived.
  claim Mesh.open.calls.size <= 1

  page_file.require_model(folder)
  half = memory_bytes / 2
  sorting_bytes = half / request.sorters_at_once()
  change = request.read(folder, sorting_bytes)

  var mesh = Mesh.open(folder, :read_write, half / page_size)
  counts = change.apply(edit mesh, folder, sorting_bytes) catch OutOfRange(refusal) {
    mesh.abandon()
    fail refusal
  }

  mesh.commit()
  counts
}

fn Request.sorters_at_once(self) -> Int {
  match self {
    :add(_) | :remove_within(_) => 1
    :replace(_, _) | :remove_listed(_) | :shift(_, _) => 2
  }
}

// All of the input is read before the model is locked. So a bad line changes nothing, and a slow
// input keeps nobody waiting, even if it's piped from a command that's reading the same model.
fn Request.read(self, folder: Path, sorting_bytes: Int) -> Change {
  match self {
    :add(input) => :add(read_survey(input, folder, sorting_bytes))
    :replace(input, within) => {
      reach = outline.read(within)
      coming = read_survey(input, folder, sorting_bytes).finish()
      if coming.count() == 0 { fail Refusal.empty_survey }
      if not is_any_within(coming, reach) { fail Refusal.survey_elsewhere }
      :replace(coming, reach)
    }
    :remove_listed(input) => :remove_listed(read_list(input, folder, sorting_bytes).finish())
    :remove_within(within) => :remove_within(outline.read(within))
    :shift(offset, within) => :shift(offset, within.map(file => outline.read(file)))
  }
}

fn read_survey(input: Path?, folder: Path, sorting_bytes: Int) -> Sorter {
  var coming = Sorter.new(folder, sorting_bytes, :inserting)
  survey.each_point(input, point => coming.add(point))
  coming
}

fn read_list(input: Path?, folder: Path, sorting_bytes: Int) -> Sorter {
  var going = Sorter.new(folder, sorting_bytes, :removing)
  survey.each_location(input, at => going.add(Point { at, height: 0 }))
  going
}

// Returns the counts to print. An outline's points are only chosen here, once it's this change's
// turn, so no other can come in between.
fn Change.apply(take self, edit mesh: Mesh, folder: Path, sorting_bytes: Int) -> Text {
  before = mesh.summary.points
  match take self {
    :add(unsorted) => {
      coming = unsorted.finish()
      coming.each_point(point => insert(edit mesh, point))
      added = mesh.summary.points - before
      "{added} added, {coming.count() - added} updated"
    }
    :replace(coming, reach) => {
      counts = replace_reach(edit mesh, reach, coming, folder, sorting_bytes)
      "{counts.added} added, {counts.updated} updated, {counts.removed} removed"
    }
    :remove_listed(going) => {
      var removed = 0
      lookup.each_stored(edit mesh, going, :remove, folder, sorting_bytes, _ => { removed += 1 })
      "{removed} removed, {going.count() - removed} not found"
    }
    :remove_within(reach) => {
      removed = clear_reach(edit mesh, reach, folder, sorting_bytes)
      "{removed} removed"
    }
    :shift(offset, none) => {
      shift_all(edit mesh, offset)
      "{mesh.summary.points} moved"
    }
    :shift(offset, some(reach)) => {
      moved = shift_within(edit mesh, reach, offset, folder, sorting_bytes)

      // Chosen points can't land on each other, so each point that's lost is one that stayed.
      updated = before - mesh.summary.points
      if updated == 0 { "{moved} moved" } else { "{moved} moved, {updated} updated" }
    }
  }
}
