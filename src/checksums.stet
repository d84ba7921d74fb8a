// Everything that the engine stores ends in a checksum, so that damage is reported and not read as
// data.
import crc

const checksum_bytes = 4

pub fn with_checksum(take payload: List<u8>) -> List<u8> {
  payload.put_le32(checksum(payload))
  payload
}

// Returns what was passed to `with_checksum`, or none if it has been damaged.
pub fn verified(stored: [u8]) -> [u8]? {
  size = try Size.of(stored.size - checksum_bytes)
  if stored.le32(size) == checksum(stored[..size]) { stored[..size] } else { none }
}

// It doesn't start from 0, or four zero bytes would pass as an empty payload.
fn checksum(payload: [u8]) -> u32 { crc.crc32c(1, payload) }

expect verified([0, 0, 0, 0]) is none

test "a payload reads back, unless a bit has flipped" (payload: List<u8>, position: u16) {
  var stored = with_checksum(payload)
  expect verified(stored) == payload[..]

  stored[Int(position) / 8 % stored.size] ^= u8(1) << (position % 8)
  expect verified(stored) is none
}
