// Works out roots and gaps straight from README.md and NOTES.md, with no tree and none of the
// package's hashing. The known roots only have a few shapes of trie, and this covers the others.

import patricia { Gap, Question, Trie }
import sha256
import ./helpers/subsets { subset_of }
import ./helpers/verifying { confirm, confirm_included, verified_gap }

fn count_of(count: Size) -> List<u8> { copy u64(count).be_bytes()[..] }
fn case_of(position: u32) -> List<u8> { copy position.be_bytes()[..] }
fn digest_of(bytes: [u8]) -> List<u8> { copy sha256.sha256(bytes)[..] }

// The digest of the node that has just these paths, which are all different.
fn node_digest(paths: [List<u8>]) -> List<u8> {
  first = paths.first() else return digest_of(case_of(0))
  if paths.size == 1 {
    return digest_of(case_of(1) + digest_of(count_of(first.size) + first))
  }

  shared = paths.map(path => path.common_prefix(first).size).min() else panic("there are paths")
  if shared > 0 {
    child = node_digest(paths.map(path => copy path[shared..]))
    return digest_of(case_of(2) + count_of(shared) + first[..shared] + child)
  }

  var branch = case_of(3) + count_of(16)
  for nibble in 0..16 {
    below = paths.filter(path => path[0] == nibble).map(path => copy path[1..])
    branch += if below.is_empty() { case_of(0) } else { case_of(1) + node_digest(below) }
  }

  digest_of(branch)
}

fn plain_root(keys: [List<u8>]) -> List<u8> {
  paths = Set.of(keys).map(key => key.flat_map(byte => [byte / 16, byte % 16].list()))
  node_digest(paths)
}

type Small = u8 where it <= 1 or it == 16 or it == 255
data Entry { shelf: Small, label: Text, slot: u8 }

test "a trie has the root that the format describes" (entries: List<Entry>) {
  keys = entries.map(
    entry => [u8(entry.shelf)] + count_of(entry.label.size) + entry.label.bytes + [entry.slot]
  )
  trie = Trie.of(entries)
  expect trie.root().digest[..] == plain_root(keys)
  expect trie.size == Set.of(entries).size
}

test "so does a trie whose branches are full" {
  records = List.filled_by(256, at => u8(at))
  expect Trie.of(records).root().digest[..] == plain_root(records.map(byte => [byte].list()))
}

fn shared_size(a: Str, b: Str) -> Size { a.bytes.common_prefix(b.bytes).size }

// Where a path leaves a set of others, all written as hex digits.
fn plain_gap(paths: [Text], absent: Str) -> Gap {
  depth = paths.map(path => shared_size(path, absent)).max()
    else return Gap { obstacle: :empty_trie, depth: 0 }

  nearest = paths.filter(path => shared_size(path, absent) == depth)
  if nearest is [only] {
    below_forks = paths.filter(path => path != only).map(path => shared_size(path, only) + 1)
    return Gap { obstacle: :other_leaf, depth: below_forks.max() else 0 }
  }

  is_fork = nearest.any(path => path[depth] != nearest[0][depth])
  Gap { obstacle: if is_fork { :empty_slot } else { :other_extension }, depth }
}

test "in every set of six keys, each absent record's gap is where its path leaves the others" {
  keys = [u16(0x0000), 0x0001, 0x0010, 0x0111, 0x0112, 0x1000]
  records = subset_of(keys, each(0..64))
  trie = Trie.of(records)
  for absent in keys.list() + [0x0002, 0x0100, 0x1001, 0xffff] {
    if records.has(absent) { continue }
    expect verified_gap(trie, absent)
      == plain_gap(records.map(record => Int(record).hex(4)), Int(absent).hex(4))
  }
}

// With so few values, a removal often finds its record, and branches often shrink to one child.
type Pair = (Small, Small)
type Change = insert(Pair) | remove(Pair)

test "after any inserts and removals, a trie has a plain Set's records, root and lookups" (
  start: List<Pair>,
  changes: List<Change>,
) {
  var trie = Trie.of(start), model = Set.of(start)
  for change in changes + start.map(pair => Change.remove(pair)) {
    changed = match change {
      :insert(pair) => {
        expect trie.insert(pair) == not model.has(pair)
        model.add(pair)
        pair
      }
      :remove(pair) => {
        expect trie.remove(pair) == model.has(pair)
        model.retain(other => other != pair)
        pair
      }
    }

    expect trie.size == model.size and model.all(pair => trie.has(pair))
    expect trie.has(changed) == model.has(changed)
    expect trie.root().digest[..] == plain_root(model.map(pair => [u8(pair.0), pair.1].list()))
    confirm(trie, Question<Pair>.of(changed.0), model.keys().filter(pair => pair.0 == changed.0))
  }
}

test "in every set of seven keys, each removal leaves the others' root, proofs and gap" {
  keys = [u16(0x0000), 0x0001, 0x0010, 0x0111, 0x0112, 0x0113, 0x1000]
  records = subset_of(keys, each(0..128))
  for gone in keys {
    var trie = Trie.of(records)
    expect trie.remove(gone) == records.has(gone)
    left = records.filter(record => record != gone)
    expect trie.size == left.size
    expect trie.root().digest[..] == plain_root(left.map(record => record.be_bytes().list()))

    expect verified_gap(trie, gone)
      == plain_gap(left.map(record => Int(record).hex(4)), Int(gone).hex(4))

    for record in left { confirm_included(trie, record) }
  }
}
