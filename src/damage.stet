// How damage to the store's files is noticed and reported.
import crc

// The store's files hold something that this program can't have written.
pub data Damaged { what: Text }

Damaged is Shown {
  fn text(self) -> Text { "the store is damaged: {@what}" }
}

pub const checksum_size = 8

// Returns the contents followed by their checksum. That covers `place` too, so a page that was
// written to the wrong place is noticed.
pub fn with_checksum(contents: [u8], place: Size = 0) -> List<u8> {
  claim verified(result, place) == contents

  var bytes = copy contents
  bytes.put_le64(checksum(contents, place))
  bytes
}

// Returns the contents that were passed to `with_checksum`, or none if the bytes have changed.
pub fn verified(bytes: [u8], place: Size = 0) -> [u8]? {
  contents = try bytes.slice(0, bytes.size - checksum_size)
  if bytes.le64(contents.size) == checksum(contents, place) { contents } else { none }
}

pub fn checksum(contents: [u8], place: Size) -> u64 {
  crc.crc64(crc.crc64(0, u64(place).le_bytes()), contents)
}

test "contents read back, but only from their own place" (contents: List<u8>, place: u32) {
  bytes = with_checksum(contents, place)
  expect verified(bytes, place) == contents
  expect verified(bytes, Int(place) + 1) is none
}

test "any changed bit is noticed" {
  var bytes = with_checksum("abc")
  bytes[each(0..bytes.size)] ^= u8(1) << each(0..8)
  expect verified(bytes) is none
}

test "zeros aren't taken for contents" { expect verified(List.filled(each(0..20), u8(0))) is none }
