// Keeps a fixed number of pages in memory, and evicts by the clock algorithm. A change may be any
// size, since the page file can undo the pages that are written out early.
import io
import ./page { Damaged, Page, PageNumber, max_pages, sealed_number }
import ./page_file { PageCount, PageFile }

const hint_count = 1024

pub type Capacity = Int where it >= 1

// The model has as many pages as a link can name.
pub data ModelFull {}

data Frame { page: Page, is_dirty: Bool, was_used: Bool = true }

pub type PageCache {
  file: PageFile,
  capacity: Capacity,
  pub readonly page_count: PageCount,
  frames: List<Frame> = [],
  frame_of: Map<PageNumber, Size> = Map(),
  // Where some recent pages were found, by the low bits of their numbers. It saves most lookups.
  hints: [Size; hint_count] = [0; hint_count],
  hand: Size = 0,
  pub readonly pages_read: Size = 0,
}
  // It never holds more pages than it was first given room for.
  claim @frames.size <= @capacity
  claim every method { @capacity == old @capacity }

pub fn PageCache.new(take file: PageFile, capacity: Capacity) -> PageCache {
  claim result.capacity == capacity

  page_count = file.page_count()
  PageCache { file, capacity, page_count }
}

pub inline fn PageCache.view<T: Owned, E>(
  edit self,
  number: PageNumber,
  f: fn([u8]) -> T fails E | Damaged | io.Error,
) -> T {
  frame = @find(number)
  f(@frames[frame].page.bytes)
}

pub inline fn PageCache.change(edit self, number: PageNumber, f: fn(edit [u8])) {
  index = @find(number)
  edit frame = @frames[index]
  frame.is_dirty = true
  f(edit frame.page.bytes)
}

// Adds a page of zeros at the end.
pub fn PageCache.append(edit self) -> PageNumber {
  if @page_count == max_pages { fail ModelFull {} }
  number = @page_count
  _ = @admit(Frame { page: Page.blank(number), is_dirty: true })
  @page_count += 1
  number
}

pub fn PageCache.commit(take self, root: [u8]) {
  claim before PageFile.commit(_, _, _) { PageFile.write returned _ }

  @write_dirty_pages()
  (take @file).commit(@page_count, root)
}

// Drops the pages that are in memory, even those that have changed.
pub fn PageCache.into_file(take self) -> PageFile { take @file }

inline fn PageCache.find(edit self, number: PageNumber) -> Size {
  var index = @hints[number % hint_count]
  if @frames.get(index)?.page.number != number {
    index = @look_up(number)
    @hints[number % hint_count] = index
  }

  @frames[index].was_used = true
  index
}

fn PageCache.look_up(edit self, number: PageNumber) -> Size {
  require 1 <= number < @page_count

  // What comes into the cache from the file has the right checksum and number.
  claim before PageCache.admit(_, frame) { sealed_number(frame.page.bytes) == number }

  if @frame_of.get(number) is some(index) { return index }

  var page = Page.blank(number)
  @file.read(edit page)
  @pages_read += 1
  @admit(Frame { page, is_dirty: false })
}

fn PageCache.admit(edit self, take frame: Frame) -> Size {
  number = frame.page.number
  var index = @frames.size
  if index < @capacity {
    @frames.push(frame)
  } else {
    index = @choose_victim()
    if @frames[index].is_dirty { @write_dirty_pages() }
    _ = @frame_of.swap_remove(@frames[index].page.number)
    @frames[index] = frame
  }

  @frame_of[number] = index
  index
}

fn PageCache.choose_victim(edit self) -> Size {
  loop {
    @hand = (@hand + 1) % @frames.size
    if not replace(edit @frames[@hand].was_used, false) { return @hand }
  }
}

// Writes all of them together, so that they share one sync of the journal.
fn PageCache.write_dirty_pages(edit self) {
  var dirty = List<read Page>()
  for frame in @frames {
    if frame.is_dirty { dirty.push(frame.page) }
  }

  dirty.sort_by_int(page => page.number)
  @file.write(dirty)
  for edit frame in @frames { frame.is_dirty = false }
}
