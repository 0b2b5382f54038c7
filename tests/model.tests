// Works out a root straight from the format in README.md, with no tree and none of the package's
// hashing. The known roots only have a few shapes of trie, and this covers the others.

import patricia { Trie }
import sha256

fn count_of(count: Size) -> List<u8> { copy u64(count).be_bytes()[..] }
fn case_of(position: u32) -> List<u8> { copy position.be_bytes()[..] }
fn digest_of(bytes: [u8]) -> List<u8> { copy sha256.sha256(bytes)[..] }

// The digest of the node that has just these paths, which are all different.
fn node_digest(paths: [List<u8>]) -> List<u8> {
  first = paths.first() else return digest_of(case_of(0))
  if paths.size == 1 {
    return digest_of(case_of(1) + digest_of(count_of(first.size) + first))
  }

  shared = paths.map(path => path.common_prefix(first).size).min() else panic("there are paths")
  if shared > 0 {
    child = node_digest(paths.map(path => copy path[shared..]))
    return digest_of(case_of(2) + count_of(shared) + first[..shared] + child)
  }

  var branch = case_of(3) + count_of(16)
  for nibble in 0..16 {
    below = paths.filter(path => path[0] == nibble).map(path => copy path[1..])
    branch += if below.is_empty() { case_of(0) } else { case_of(1) + node_digest(below) }
  }

  digest_of(branch)
}

fn plain_root(keys: [List<u8>]) -> List<u8> {
  paths = Set.of(keys).map(key => key.flat_map(byte => [byte / 16, byte % 16].list()))
  node_digest(paths)
}

type Small = u8 where it <= 1 or it == 16 or it == 255
data Entry { shelf: Small, label: Text, slot: u8 }

test "a trie has the root that the format describes" (entries: List<Entry>) {
  keys = entries.map(
    entry => [u8(entry.shelf)] + count_of(entry.label.size) + entry.label.bytes + [entry.slot]
  )
  trie = Trie.of(entries)
  expect trie.root().digest[..] == plain_root(keys)
  expect trie.size == Set.of(entries).size
}

test "so does a trie whose branches are full" {
  records = List.filled_by(256, at => u8(at))
  expect Trie.of(records).root().digest[..] == plain_root(records.map(byte => [byte].list()))
}
