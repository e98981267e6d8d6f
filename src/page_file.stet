// A model's folder, seen as numbered pages that change all together or not at all.
//
// A change takes these steps, and syncs after each:
// 1. It copies pages to the journal, before it first overwrites them, and then tallies them there.
// 2. It marks the header with the number of copies. It may then write pages, and go back to step 1.
// 3. It writes the last of its pages.
// 4. It writes a header with no mark, which commits it.
// 5. It removes the journal.
// Whoever opens the folder and finds a journal there finishes or undoes that change first.
import bytes { Bytes }
import file_changes
import io
import ./journal { Journal, journal_name }
import ./page { Damaged, Page, PageNumber, max_pages, page_size, sealed_number }

const mesh_name = "terrain.mesh"
const signature = "terrain mesh 1\n"
const buffer_size = 64 * page_size

pub type PageCount = Int where 1 <= it <= max_pages

// Page 0 holds the signature, and then this.
data Header {
  page_count: PageCount,
  root: List<u8>,  // whatever the caller keeps beside its pages
  // This is set during a change, to the number of copies in the journal that the file depends on.
  journaled: Size? = none,
}

Header is Bytes { is_saved = true }

pub type Access = read_only | read_write
pub type FolderProblem = no_model | has_model

type Turn { lock: io.Lock, folder: io.Folder }

pub type PageFile {
  turn: Turn,
  file: io.File,
  header: Header,     // its page count and root are from before the change
  journal: Journal?,  // none if it's only open to read
}

pub fn create(path: Path, root: [u8]) {
  folder = io.Folder.open_or_create(path)
  _lock = folder.lock()
  if folder.exists(mesh_name) or folder.exists(journal_name) { fail FolderProblem.has_model }
  folder.save_new(mesh_name, sealed_header(Header { page_count: 1, root: copy root }))
}

pub fn require_model(path: Path) {
  if not io.exists("{path}/{mesh_name}") { fail FolderProblem.no_model }
}

pub type Opened =
  | ready(PageFile)
  // A change has been undone, but nothing says whether that was all of it. The caller has the model
  // alone, and may only read its pages to see if they fit together. If they do, it calls
  // `confirm_undo`. Otherwise it drops the file, which keeps the journal.
  | in_doubt(PageFile)

// Waits for its turn. Readers share the model, and a writer has it alone.
pub fn open(path: Path, access: Access) -> Opened {
  require_model(path)
  match access {
    :read_only => open_to_read(path)
    :read_write => open_to_write(path)
  }
}

fn open_to_read(path: Path) -> Opened {
  loop {
    folder = io.Folder.open_to_read(path)
    lock = folder.lock(shared: true)
    if not folder.exists(journal_name) {
      file = folder.open(mesh_name)
      header = settled_header(file)
      return :ready(PageFile { turn: Turn { lock, folder }, file, header, journal: none })
    }

    _ = take lock
    editable = io.Folder.open_to_edit(path)

    // Another reader may recover the model first, and then read for any length of time. So this
    // soon gives up, and looks for the journal again.
    alone = editable.lock(wait: 20ms) catch io.Error { reason: :busy, .. } { continue }
    turn = Turn { lock: alone, folder: editable }
    if recover(turn.folder) is :in_doubt(file, header) {
      return :in_doubt(PageFile { turn, file, header, journal: none })
    }
  }
}

fn open_to_write(path: Path) -> Opened {
  folder = io.Folder.open_to_edit(path)
  turn = Turn { lock: folder.lock(), folder }
  match recover(turn.folder) {
    :settled => :ready(begin_change(turn, path))
    :in_doubt(file, header) => :in_doubt(PageFile { turn, file, header, journal: none })
  }
}

// Finishes an undo that was in doubt, and carries on with the `open` that had these arguments.
pub fn PageFile.confirm_undo(take self, path: Path, access: Access) -> Opened {
  settle(@turn.folder, @file, @header)
  match access {
    :read_only => {
      _ = take self  // A reader mustn't keep the model to itself.
      open_to_read(path)
    }
    :read_write => :ready(begin_change(take @turn, path))
  }
}

fn begin_change(take turn: Turn, path: Path) -> PageFile {
  _ = file_changes.remove_temps(path)
  file = turn.folder.open_to_write(mesh_name, create: false)
  header = settled_header(file)
  journal = Journal.begin(turn.folder, bytes.encode(header))
  PageFile { turn, file, header, journal }
}

type Recovery =
  | settled                    // there's no journal now
  | in_doubt(io.File, Header)  // the mesh file, and the old header that it's still to be given

// Deals with a change that was cut short. If this is cut short too, running it again finishes it.
fn recover(folder: io.Folder) -> Recovery {
  if not folder.exists(journal_name) { return :settled }

  file = folder.open_to_write(mesh_name, create: false)
  found = read_header(file)  // This is none if a power cut tore it.
  if found is some(header) {
    // After a kill or a failed sync, what reads back may not be on the disk yet.
    save_header(file, header)
    if header.journaled is none {
      folder.remove(journal_name)
      return :settled
    }
  }

  undone = journal.undo(folder, found?.journaled, original => {
    var stored = List<u8>()
    original.seal_into(edit stored)
    file.write_at(original.number * page_size, stored)
  })

  old_header = bytes.try_decode<Header>(undone.header)
    else fail Damaged { problem: "the journal's header is unreadable" }
  file.resize(old_header.page_count * page_size)
  if undone.may_be_partial { return :in_doubt(file, old_header) }

  settle(folder, file, old_header)
  :settled
}

// Makes what's in the file the model's state.
fn settle(folder: io.Folder, file: io.File, header: Header) {
  // The pages are durable before the header vouches for them, and it is before the journal goes.
  claim before save_header(_, _) { io.File.sync returned _ }
  claim before io.Folder.remove(_, _, _) { save_header returned _ }

  file.sync()
  save_header(file, header)
  folder.remove(journal_name)
}

fn save_header(file: io.File, header: Header) {
  claim if succeeds { io.File.sync returned _ }

  file.write_at(0, sealed_header(header))
  file.sync()
}

fn sealed_header(header: Header) -> List<u8> {
  var stored = List<u8>()
  Page.starting_with(0, concat([signature, bytes.encode(header)])).seal_into(edit stored)
  stored
}

fn read_header(file: io.File) -> Header? {
  claim if succeeds and result is not none { sealed_number returned some(0) }

  stored = try file.read_exact(0, page_size)
  if sealed_number(stored) != 0 or not stored.starts_with(signature) { return none }
  var at: Int = signature.size
  bytes.try_decode_at<Header>(stored, edit at)
}

fn settled_header(file: io.File) -> Header {
  header = read_header(file) else fail Damaged { problem: "the header is unreadable" }
  if header.journaled is not none {
    fail Damaged { problem: "a change was cut short, and its journal is missing" }
  }

  if file.size() != header.page_count * page_size {
    fail Damaged { problem: "the file doesn't have the {header.page_count} pages that it should" }
  }

  header
}

// The number of pages when the file was opened, which includes the header.
pub fn PageFile.page_count(self) -> PageCount { @header.page_count }

pub fn PageFile.root(self) -> [u8] { @header.root }

// Fills in the bytes of the page with that number.
pub fn PageFile.read(self, edit page: Page) {
  claim if succeeds { sealed_number(page.bytes) == old page.number }

  read_page(@file, edit page)
}

fn read_page(file: io.File, edit page: Page) {
  claim if succeeds { sealed_number(page.bytes) == old page.number }

  size = file.read_at(page.number * page_size, edit page.bytes)
  if size < page_size or sealed_number(page.bytes) != page.number {
    fail Damaged { problem: "page {page.number} is unreadable" }
  }
}

// Writes pages in place, as part of the change. It's quickest if they're in order.
pub fn PageFile.write(edit self, pages: [read Page]) {
  // Nothing is overwritten until the journal has saved it.
  claim before write_runs(_, _) { Journal.save returned _ }

  edit journal = @journal else panic("the file is only open to read")

  // New pages need no copy, since undoing the change cuts them off.
  existing = pages.map(page => page.number).filter(number => number < @header.page_count)
  journal.save(existing, (edit original) => read_page(@file, edit original))
  if @header.journaled != journal.count {
    @header.journaled = journal.count
    save_header(@file, @header)
  }

  write_runs(@file, pages)
}

// Writes pages that follow one another with one call.
fn write_runs(file: io.File, pages: [read Page]) {
  var run = List<u8>()
  for index, page in pages {
    page.seal_into(edit run)
    if run.size == buffer_size or pages.get(index + 1)?.number != page.number + 1 {
      file.write_at((page.number + 1) * page_size - run.size, run)
      run.clear()
    }
  }
}

// Makes the change durable. Every page below `page_count` has to have been written.
pub fn PageFile.commit(take self, page_count: PageCount, root: [u8]) {
  require @journal is not none

  settle(@turn.folder, @file, Header { page_count, root: copy root })
}

// Undoes the change now, and doesn't leave its journal for the next command to deal with.
pub fn PageFile.abandon(take self) {
  require @journal is not none

  // The header could be read when the change began, and says how much to undo. So the undo is only
  // in doubt if the header has been damaged since.
  if recover(@turn.folder) is :in_doubt(_, _) {
    fail Damaged { problem: "the header is unreadable" }
  }
}
