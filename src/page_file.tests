import system { FakeDisk }
import tasks

with Fs, Disk, FileInfo, FileControl = FakeDisk.new()

const mesh_path = "model/terrain.mesh"
const journal_path = "model/terrain.journal"

// Any of these pages fit together, so there's nothing to check.
pub fn open_model(access: Access) -> PageFile {
  var opened = open("model", access)
  loop {
    match take opened {
      :ready(file) => return file
      :in_doubt(file) => opened = file.confirm_undo("model", access)
    }
  }
}

fn write_pages(edit file: PageFile, numbers: [PageNumber], contents: Str) {
  pages = numbers.map(number => Page.starting_with(number, contents))
  var borrowed = List<read Page>()
  for page in pages { borrowed.push(page) }
  file.write(borrowed)
}

// The root, and then the first letter of each page.
fn contents() -> Text {
  file = open_model(:read_only)
  var text = "{file.root().utf8_lossy()} "
  for number in 1..file.page_count() {
    var page = Page.blank(number)
    file.read(edit page)
    text.push_char(Char(page.bytes[0]))
  }

  text
}

fn make_old_model() {
  create("model", "none")
  var file = open_model(:read_write)
  write_pages(edit file, [1, 2, 3], "a")
  file.commit(4, "old")
}

fn start_change() -> PageFile {
  var file = open_model(:read_write)
  write_pages(edit file, [1, 5], "b")
  write_pages(edit file, [1, 3, 4], "c")
  file
}

fn commit_change() { start_change().commit(6, "new") }

test "a committed change is kept" {
  make_old_model()
  commit_change()
  Disk.restart(0)
  expect contents() == "new caccb"
  expect io.list_names("model") == ["terrain.mesh"]
}

test "a change that isn't committed is undone, to the byte" {
  make_old_model()
  before = io.read("model/terrain.mesh")
  _ = start_change()
  expect contents() == "old aaa"
  expect io.read("model/terrain.mesh") == before
}

test "an abandoned change leaves the folder as it was" {
  make_old_model()
  before = io.read(mesh_path)
  file = if each(false, true) { start_change() } else { open_model(:read_write) }
  file.abandon()
  expect io.list_names("model") == ["terrain.mesh"] and io.read(mesh_path) == before
}

test "a power cut in a change, and another in its recovery, leave the old pages or the new" {
  make_old_model()
  Disk.garbles_torn_writes = true
  Disk.shows_freed_blocks = true
  Disk.power_loss_after = each(0..30)
  is_committed = {
    commit_change()
    true
  } catch _ {
    false
  }

  seed = each(0..6)
  Disk.restart(seed)

  Disk.power_loss_after = each(0..12)
  _ = contents() catch _ { "" }
  Disk.restart(seed + 1)

  expect contents() == "new caccb" or (contents() == "old aaa" and not is_committed)
}

test "a power cut in recovery is safe even after a sync has failed" {
  make_old_model()
  Disk.syncs_before_failure = each(0..11)
  expect commit_change() fails io.Error { .. }
  Disk.syncs_before_failure = none

  Disk.garbles_torn_writes = true
  Disk.power_loss_after = each(0..12)
  _ = contents() catch _ { "" }
  Disk.restart(each(0..12))
  expect contents() is "old aaa" | "new caccb"
}

type Arrivals = List<u8> where it.size <= 6

// Each keeps the model open until all have opened it, as if their output went to one slow pipe.
test "whenever readers come, and whatever they find, they all share the model" (
  arrivals: Arrivals,
  delay: u8,
) {
  make_old_model()
  match each(0..3) {
    0 => {}
    1 => _ = open_model(:read_write)
    else => _ = start_change()
  }

  _ = tasks.all(
    () => {
      // This is one more reader, which is held up just as it looks for a journal.
      _lock = io.lock("model/", shared: true)
      tasks.sleep(Duration.from_ms(delay))
    },
    () => tasks.map_index(arrivals.size, reader => {
      _ = tasks.sleep(Duration.from_ms(arrivals[reader]))
      file = open_model(:read_only)
      Fs.files["reading/{reader}"] = []
      _ = tasks.sleep(10s)
      expect io.list_names("reading").size == arrivals.size
      expect file.root() == "old".bytes and contents() == "old aaa"
    }),
  )
}

test "a lost journal is noticed" {
  make_old_model()
  _ = start_change()
  io.remove("model/terrain.journal")
  expect contents() fails Damaged { problem: "a change was cut short, and its journal is missing" }
}

test "a journal that has decayed is noticed, each time" {
  make_old_model()
  _ = start_change()
  Fs.files[journal_path][4 * page_size] ^= 1
  for _ in 0..2 {
    expect contents() fails Damaged { problem: "only 1 of the journal's 2 pages are readable" }
  }
}

// Stops a change at each of its steps, by a failure or a power cut. Returns true if it left a
// journal.
fn interrupt_change() -> Bool {
  (steps, seed) = (each(0..30), each(0..5))
  Disk.garbles_torn_writes = true
  if seed == 0 { Fs.failing_changes = [steps] } else { Disk.power_loss_after = steps }
  commit_change() catch _ {}
  if seed == 0 { Fs.failing_changes = [] } else { Disk.restart(seed) }
  Fs.files.has(journal_path)
}

test "wherever a change stopped, a damaged header alone is mended" {
  make_old_model()
  if not interrupt_change() { return }
  Fs.files[mesh_path][20] ^= 1
  expect contents() == "old aaa"
}

test "whatever the journal and the header lose, a change is never left half undone" {
  make_old_model()
  if not interrupt_change() { return }
  if each(false, true) { Fs.files[mesh_path][20] ^= 1 }
  at = each(0..2 * Fs.files[journal_path].size / page_size) * page_size / 2
  if each(false, true) {
    Fs.files[journal_path].truncate(at)
  } else {
    Fs.files[journal_path][at] ^= 1
  }

  kept = io.read(journal_path)
  found = contents() catch Damaged(_) {
    expect contents() fails Damaged { .. }
    expect io.read(journal_path) == kept
    return
  }

  expect found is "old aaa" | "new caccb"
}

test "an undo that nothing can count stays in doubt, with its journal, until it's confirmed" {
  make_old_model()
  before = io.read(mesh_path)
  _ = start_change()
  Fs.files[mesh_path][20] ^= 1
  tally = each(1, 2)
  Fs.files[journal_path][tally * page_size] ^= 1
  access = each(Access.all)
  for _ in 0..2 { expect open("model", access) is :in_doubt(_) }

  _ = open_model(access)
  expect open("model", :read_only) is :ready(_)
  expect io.list_names("model") == ["terrain.mesh"] and io.read(mesh_path) == before
}

test "a page that's damaged, misplaced or cut off is noticed" {
  make_old_model()
  first = copy io.read("model/terrain.mesh")[page_size..2 * page_size]
  match each(0..4) {
    0 => Fs.files[mesh_path][20] ^= 1
    1 => Fs.files[mesh_path][page_size + 20] ^= 1
    2 => Fs.files[mesh_path][2 * page_size..3 * page_size].copy_from(first)
    else => Fs.files[mesh_path].truncate(3 * page_size)
  }

  expect contents() fails Damaged { .. }
}

test "a model is made once, and has to be made before it's opened" {
  expect contents() fails FolderProblem.no_model
  make_old_model()
  expect create("model", "again") fails FolderProblem.has_model
  expect contents() == "old aaa"
}
