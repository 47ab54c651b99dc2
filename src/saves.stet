// The outside of a save: a header that gives its version, and a checksum that shows damage.
import crc

pub type RestoreError =
  | unreadable
  | wrong_queue(Text)  // It holds the name that the tracker was saved under.

pub RestoreError is Shown {
  fn text(self) -> Text {
    match self {
      :unreadable => "the save is unreadable"
      :wrong_queue(name) => "the save is of another queue, \"{name}\""
    }
  }
}

// The last byte is the format's version. A release that writes another must still read this one.
const header: [u8; 5] = ['B', 'K', 'L', 'G', 1]

pub fn wrap(body: [u8]) -> List<u8> {
  var saved = concat([header, body])
  saved.put_le32(crc.crc32(0, saved))
  saved
}

// Returns the body, or none if the header or the checksum is wrong.
pub fn unwrap(saved: [u8]) -> [u8]? {
  end = saved.size - 4
  if end < header.size or saved[..header.size] != header { return none }
  if saved.le32(end) != crc.crc32(0, saved[..end]) { return none }
  saved[header.size..end]
}

// Changing any one byte, even one of the checksum itself, makes the checksum wrong.
pub proof fn change_shows(saved: List<u8>, at: Int, byte: u8) {
  require unwrap(saved) is not none, 0 <= at < saved.size, byte != saved[at]
  claim unwrap(saved.with_item_at(at, byte)) is none

  end = saved.size - 4
  if at < end { crc.crc32_shows_change(0, saved[..end], at, byte) }
}
