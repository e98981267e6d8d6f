import system { FakeDisk }

with Fs, Disk, FileInfo, FileControl = FakeDisk.new()

const path = "model/terrain.journal"

// Journals the pages in groups. Each copy's first byte says which group it was read for.
fn journal_of(groups: [List<PageNumber>]) -> io.Folder {
  folder = io.Folder.open_or_create("model")
  var journal = Journal.begin(folder, "header")
  for round, numbers in groups {
    journal.save(numbers, (edit page) => { page.bytes[0] = u8(round) })
  }

  folder
}

fn restored(folder: io.Folder, count: Size?) -> List<(Int, u8)> {
  var pages = List<(Int, u8)>()
  undone = undo(folder, count, page => pages.push((page.number, page.bytes[0])))
  expect undone.header == "header".bytes
  pages
}

test "only the first copy of a page is kept" {
  expect restored(journal_of([[4, 2], [2], [2, 9]]), 3) == [(4, 0), (2, 0), (9, 2)]
}

test "more pages than the buffer holds are all kept" {
  numbers: List<PageNumber> = List.filled_by(130, i => i + 1)
  expect restored(journal_of([numbers]), 130).map(page => page.0) == numbers.map(n => Int(n))
}

test "copies beyond the count are left alone" {
  expect restored(journal_of([[4], [2]]), 1) == [(4, 0)]
}

test "a bad copy ends the journal, and is damage if it was durable" {
  folder = journal_of([[1, 2, 3]])
  Fs.files[path][(2 + tally_pages) * page_size] ^= 1
  expect restored(folder, none) fails Damaged { .. }
  expect restored(folder, 1) == [(1, 0)]
  expect restored(folder, 2) fails Damaged { .. }
}

test "if the latest tally is torn, the one before it counts" {
  folder = journal_of([[1], [2], [3]])
  Fs.files[path][page_size] ^= 1
  Fs.files[path].truncate((3 + tally_pages) * page_size)
  expect restored(folder, none) == [(1, 0), (2, 1)]
  Fs.files[path].truncate((2 + tally_pages) * page_size)
  expect restored(folder, none) fails Damaged { .. }
}

data EarlierHead { salt: u32, header: List<u8> }
EarlierHead is Bytes { is_saved = true }

test "a journal from before there were tallies is undone" {
  var stored = List<u8>()
  Page.starting_with(0, bytes.encode(EarlierHead { salt: 7, header: copy "header".bytes }))
    .seal_into(edit stored)
  for number in [4, 2] { Page.blank(number).seal_into(edit stored, 7) }
  folder = io.Folder.open_or_create("model")
  folder.save_new(journal_name, stored)
  expect restored(folder, none) == [(4, 0), (2, 0)]
  expect restored(folder, 1) == [(4, 0)]
  expect restored(folder, 3) fails Damaged { .. }
  expect undo(folder, none, _ => {}).may_be_partial and not undo(folder, 2, _ => {}).may_be_partial
}

test "the blocks of an earlier journal aren't restored" {
  journal_of([[1, 2]]).sync()
  stale = copy io.read("model/terrain.journal")[page_size..]
  io.remove("model/terrain.journal")
  folder = journal_of([])
  Fs.files[path].extend(stale)
  expect restored(folder, none).is_empty()
}
