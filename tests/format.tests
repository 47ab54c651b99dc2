// The tests' own account of a save's bytes, taken from README.md and `stet doc BYTES.binary`. It
// shares nothing with the package's, so that a slip there can't change both.
import crc

const header_size = 5
const checksum_size = 4

// Returns a save of this body, with a header and a checksum that are right.
pub fn save_of(body: [u8], version: u8 = 1) -> List<u8> {
  with_checksum(concat(["BKLG", [version], body]))
}

pub fn body_of(saved: [u8]) -> [u8] { without_checksum(saved)[header_size..] }

pub fn with_checksum(front: [u8]) -> List<u8> { concat([front, crc.crc32(0, front).le_bytes()]) }

pub fn without_checksum(saved: [u8]) -> [u8] { saved[..saved.size - checksum_size] }

// The top three bits of a value's first byte give its kind.
pub table Kind    | bits: u8 {
  integer         | 0
  text            | 64
  list            | 96
  record          | 128
  list_of_records | 160
  absent          | 224
}

// The other five bits hold a number up to this. Above it, they say how many bytes of one follow.
const largest_short_number = 23

// Writes a value's first byte, and its number if that doesn't fit in there. The number is an
// integer's value, or how many bytes, items or fields there are.
pub fn head(kind: Kind, number: Int) -> List<u8> {
  if number <= largest_short_number { return [kind.bits + u8(number)] }
  var digits = copy u64(number).le_bytes()[..]
  while digits.last() == 0 { _ = digits.pop() }
  concat([[kind.bits + largest_short_number + u8(digits.size)], digits])
}
