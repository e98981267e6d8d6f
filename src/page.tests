fn sealed_note(number: PageNumber, salt: u32) -> List<u8> {
  var stored = List<u8>()
  Page.starting_with(number, "ford").seal_into(edit stored, salt)
  stored
}

test "a sealed page reads back, but only with its own salt" (number: PageNumber, salt: u32) {
  stored = sealed_note(number, salt)
  expect sealed_number(stored, salt) == number
  expect sealed_number(stored, salt +% 1) is none
  expect stored.starts_with("ford")
}

test "a change to any byte is noticed" {
  var stored = sealed_note(7, 0)
  for at in 0..page_size {
    stored[at] ^= 1
    expect sealed_number(stored) is none
    stored[at] ^= 1
  }
}

expect sealed_number(Page.blank(0).bytes) is none
