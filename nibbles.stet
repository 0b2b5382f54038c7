// A key's path through the trie is its hex digits, or nibbles, with the high half of a byte first.

pub type Nibble = u8 where it < 16

pub fn split(bytes: [u8]) -> List<Nibble> {
  claim spell(result, bytes)

  var path = List<Nibble>()
  path.reserve(2 * bytes.size)
  for byte in bytes {
    path.push(byte / 16)
    path.push(byte % 16)
  }

  path
}

pub spec fn spell(path: [Nibble], bytes: [u8]) -> Bool {
  path.size == 2 * bytes.size
    and every at, byte in bytes { 16 * path[2 * at] + path[2 * at + 1] == byte }
}

expect split([0xa1, 0x0f]) == [10, 1, 0, 15]
