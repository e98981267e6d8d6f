// The undo journal. It holds pages as they were before the change that's in progress, so that the
// change may overwrite them in place.
//
// Its first page is a Head, the next two are tallies, and each page after that is a copy of one
// from the mesh file.
//
// A tally is a blank page, whose number is how many copies were durable when it was written. So the
// journal can tell that it's been cut short. The two are written in turn, so that a power cut can
// only tear one.
import bitset { BitSet }
import bytes { Bytes }
import io
import ./page { Damaged, Page, PageNumber, page_size, sealed_number }

pub const journal_name = "terrain.journal"

const buffer_size = 64 * page_size
const tally_pages = 2

// Each journal seals its copies with a new `salt`. So if a power cut leaves the blocks of an
// earlier journal at the end of this one, they aren't taken for its own.
data Head {
  salt: u32,
  header: List<u8>,
  tally_pages: Size = 0,  // earlier versions of the program wrote none
}

Head is Bytes {
  is_saved = true
  tally_pages as "tallies"
}

pub type Journal {
  file: io.File,
  salt: u32,
  saved: BitSet = BitSet.new(),
  pub readonly count: Size = 0,  // the number of copies, all of which are durable
  next_tally: Size = 0,
}

// The journal appears with its head or not at all. `header` is kept for `undo` to return.
pub fn Journal.begin(folder: io.Folder, header: [u8]) -> Journal {
  head = Head { salt: u32(Random.below(1 << 32)), header: copy header, tally_pages }
  var stored = List<u8>()
  Page.starting_with(0, bytes.encode(head)).seal_into(edit stored)
  for _ in 0..tally_pages { Page.blank(0).seal_into(edit stored, head.salt) }
  folder.save_new(journal_name, stored)
  Journal { file: folder.open_to_write(journal_name, create: false), salt: head.salt }
}

// Makes a durable copy of each of these pages that doesn't have one yet.
pub fn Journal.save<E>(
  edit self,
  numbers: [PageNumber],
  read_page: fn(edit Page) fails E | io.Error,
) {
  // A copy only counts once it has been synced.
  claim if succeeds and @count != old @count { io.File.sync returned _ }
  claim before Journal.save_tally(_) { io.File.sync returned _ }

  unsaved = numbers.filter(number => not @saved.has(number))
  if unsaved.is_empty() { return }

  var original = Page.blank(0), buffer = List<u8>()
  var end = (1 + tally_pages + @count) * page_size
  for index, number in unsaved {
    original.number = number
    read_page(edit original)
    original.seal_into(edit buffer, @salt)
    if buffer.size == buffer_size or index == unsaved.size - 1 {
      @file.write_at(end, buffer)
      end += buffer.size
      buffer.clear()
    }
  }

  @file.sync()
  for number in unsaved { @saved.add(number) }
  @count += unsaved.size
  @save_tally()
}

fn Journal.save_tally(edit self) {
  var stored = List<u8>()
  Page.blank(@count).seal_into(edit stored, @salt)
  @file.write_at((1 + @next_tally) * page_size, stored)
  @file.sync()
  @next_tally = (@next_tally + 1) % tally_pages
}

pub data Undone {
  header: List<u8>,      // the one that the journal began with
  may_be_partial: Bool,  // nothing says for certain how many copies there were
}

// Passes the copies that the mesh file depends on to `restore`. `journaled` is how many there are,
// by that file's header. If the header is lost, it passes all the readable ones, and the tallies
// say whether that's enough.
pub fn undo(folder: io.Folder, journaled: Size?, restore: fn(Page) fails io.Error) -> Undone {
  file = folder.open(journal_name)
  head = read_head(file) else fail Damaged { problem: "the journal's first page is unreadable" }
  done = restore_copies(file, head, journaled, restore)
  needed = match journaled {
    some(copies) => Needed { copies, may_be_more: false }
    none => needed_by_tallies(file, head)
  }

  if done < needed.copies {
    fail Damaged { problem: "only {done} of the journal's {needed.copies} pages are readable" }
  }

  Undone { header: head.header, may_be_partial: needed.may_be_more }
}

fn read_head(file: io.File) -> Head? {
  stored = try file.read_exact(0, page_size)
  if sealed_number(stored) != 0 { return none }
  var at = 0
  bytes.try_decode_at<Head>(stored, edit at)
}

// Stops at the limit, or at a copy that's cut short or torn. Returns how many it restored.
fn restore_copies(
  file: io.File,
  head: Head,
  limit: Size?,
  restore: fn(Page) fails io.Error,
) -> Size {
  var done: Size = 0
  while done != limit
      and file.read_exact((1 + head.tally_pages + done) * page_size, page_size) is some(stored) {
    number = sealed_number(stored, head.salt) else break
    restore(Page { number, bytes: stored })
    done += 1
  }

  done
}

// How many copies an undo has to restore, because their pages may have been overwritten.
data Needed { copies: Size, may_be_more: Bool }

// The higher tally is the later. It takes both to be sure, since one that's torn or damaged may
// have been the higher. An earlier version's journal has neither.
fn needed_by_tallies(file: io.File, head: Head) -> Needed {
  var copies: Size = 0, readable = 0
  for number in 1..=head.tally_pages {
    stored = file.read_exact(number * page_size, page_size)
      else fail Damaged { problem: "the journal is cut short" }
    tally = sealed_number(stored, head.salt) else continue
    copies = max(copies, tally)
    readable += 1
  }

  Needed { copies, may_be_more: readable < tally_pages }
}
