// A key's path through the trie is its hex digits, or nibbles, with the high half of a byte first.

pub type Nibble = u8 where it < 16

pub fn split(bytes: [u8]) -> List<Nibble> {
  claim spell(result, bytes)

  var path = List<Nibble>()
  path.reserve(2 * bytes.size)
  for byte in bytes {
    path.push(byte / 16)
    path.push(byte % 16)
  }

  path
}

pub spec fn spell(path: [Nibble], bytes: [u8]) -> Bool {
  path.size == 2 * bytes.size
    and every at, byte in bytes { 16 * path[2 * at] + path[2 * at + 1] == byte }
}

expect split([0xa1, 0x0f]) == [10, 1, 0, 15]

// Counts the nibbles that two paths start with. It skips whole blocks first, which is several times
// faster than `common_prefix` alone for records that share a long field.
pub fn shared_size(a: [Nibble], b: [Nibble]) -> Size {
  claim result <= a.size and result <= b.size and a[..result] == b[..result]
  claim result == a.size or result == b.size or a[result] != b[result]

  var at: Size = 0
  while at + block <= min(a.size, b.size) and a[at..at + block] == b[at..at + block] { at += block }
  at + a[at..].common_prefix(b[at..]).size
}

const block = 64

test "paths may part anywhere in a block, or not at all" {
  path = List.filled(2 * block + 1, Nibble(0))
  at = each(0..path.size)
  var other = copy path
  other[at] = 1
  expect shared_size(path, other) == at and shared_size(path, path[..at]) == at
}
