// The unit that's read from disk and written to it. A page ends with its own number and a checksum,
// so one that's torn, decayed or in the wrong place is noticed.
import crc

pub const page_size = 4096
pub const max_pages = 1 << 32

const number_at = page_size - 8
const checksum_at = page_size - 4
pub const body_size = number_at

pub type PageNumber = Int where 0 <= it < max_pages

pub data Page { number: PageNumber, bytes: List<u8> } where bytes.size == page_size

// The model's files don't hold what this program wrote.
pub data Damaged { problem: Text }

pub fn Page.blank(number: PageNumber) -> Page {
  Page { number, bytes: List.filled(page_size, u8(0)) }
}

pub fn Page.starting_with(number: PageNumber, contents: [u8]) -> Page {
  require contents.size <= body_size

  var page = Page.blank(number)
  page.bytes[..contents.size].copy_from(contents)
  page
}

// Appends the page as it's stored. It can only be read back with the same `salt`.
pub fn Page.seal_into(self, edit out: List<u8>, salt: u32 = 0) {
  start = out.size
  out.extend(@bytes[..body_size])
  out.put_le32(u32(@number))
  out.put_le32(crc.crc32c(salt, out[start..]))
}

// Returns the number that stored bytes were sealed with, or none if they've changed since.
pub fn sealed_number(stored: [u8], salt: u32 = 0) -> PageNumber? {
  require stored.size == page_size

  if stored.load_le32(checksum_at) != crc.crc32c(salt, stored[..checksum_at]) { return none }
  Int(stored.load_le32(number_at))
}
