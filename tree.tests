import ./patricia { Trie }
import ./tests/helpers/trees { hex_path, hex_tree }

fn hex_of(path: [Nibble]) -> Text { path.map(nibble => Int(nibble).hex(1)).join("") }

// Draws a leaf as <rest>, an extension as run-child, and a branch as (nibble child, …).
fn drawing(node: Node) -> Text {
  match node.shape {
    :leaf(rest) => "<{hex_of(rest)}>"
    :extension(run, child) => "{hex_of(run)}-{drawing(child)}"
    :branch(children) => {
      var parts = List<Text>()
      for nibble, slot in children {
        if slot is some(child) { parts.push("{nibble.hex(1)} {drawing(child)}") }
      }

      "({parts.join(", ")})"
    }
  }
}

fn drawn(hex_keys: [Str]) -> Text {
  if hex_tree(hex_keys) is some(top) { drawing(top) } else { "" }
}

test "a leaf is split at its first, a middle or its last nibble" {
  expect drawn(["abcd", "abcd"]) == "<abcd>"
  expect drawn(["abcd", "1bcd"]) == "(1 <bcd>, a <bcd>)"
  expect drawn(["abcd", "ab1d"]) == "ab-(1 <d>, c <d>)"
  expect drawn(["abcd", "abc1"]) == "abc-(1 <>, d <>)"
}

test "an extension is split at its first, a middle or its last nibble" {
  expect drawn(["abcd", "abc1", "0000"]) == "(0 <000>, a bc-(1 <>, d <>))"
  expect drawn(["abcd", "abc1", "a000"]) == "a-(0 <00>, b c-(1 <>, d <>))"
  expect drawn(["abcd", "abc1", "ab00"]) == "ab-(0 <0>, c (1 <>, d <>))"
  expect drawn(["abcd", "abc1", "abcf"]) == "abc-(1 <>, d <>, f <>)"
}

fn drawn_without(gone: Str, hex_keys: [Str]) -> Text {
  if without_path(hex_tree(hex_keys), hex_path(gone)) is some(top) { drawing(top) } else { "" }
}

test "a leaf is taken out and nothing moves, if its branch keeps two children" {
  expect drawn_without("abcd", ["abcd"]) == ""
  expect drawn_without("abcd", ["abcd", "abc1", "abcf"]) == "abc-(1 <>, f <>)"
  expect drawn_without("abcd", ["abcd", "abc1", "abcf", "0000"]) == "(0 <000>, a bc-(1 <>, f <>))"
}

test "a branch's last child takes its place, be it a leaf, an extension or a branch" {
  expect drawn_without("0000", ["0000", "abcd"]) == "<abcd>"
  expect drawn_without("0000", ["0000", "abcd", "abc1"]) == "abc-(1 <>, d <>)"
  expect drawn_without("0000", ["0000", "abcd", "a1cd"]) == "a-(1 <cd>, b <cd>)"
}

test "it takes the place of an extension above the branch too, but not of a branch" {
  expect drawn_without("af00", ["af00", "abcd"]) == "<abcd>"
  expect drawn_without("af00", ["af00", "abcd", "abc1"]) == "abc-(1 <>, d <>)"
  expect drawn_without("af00", ["af00", "abcd", "ab1d"]) == "ab-(1 <d>, c <d>)"
  expect drawn_without("af00", ["af00", "abcd", "0000"]) == "(0 <000>, a <bcd>)"
}

test "taking out a path that isn't there leaves the tree as it was" {
  gone = each("", "ab", "abcd00", "abce", "ab00", "af00")
  expect drawn_without(gone, ["abcd", "ab1d"]) == "ab-(1 <d>, c <d>)"
}

test "a path that stops early or runs on isn't in the tree" {
  tree = hex_tree(["abcd", "abc1"])
  expect has(tree, [10, 11, 12, 13])
  expect not has(tree, []) and not has(tree, [10, 11]) and not has(tree, [10, 11, 12])
  expect not has(tree, [10, 11, 12, 13, 0])
}

fn uncached_count(node: Node) -> Int {
  below = match node.shape {
    :leaf(_) => Int(node.cached_rest is none)
    :extension(_, child) => uncached_count(child)
    :branch(children) => children.sum(slot => slot.map(child => uncached_count(child)) else 0)
  }

  below + Int(node.cached is none)
}

// A missed digest would be a panic, and one that was dropped needlessly would be hashed again.
test "every digest is cached, and an insert drops only those on its path" {
  var top = hex_tree(["abcd", "abc1", "a000"]) else panic("it has three keys")
  expect uncached_count(top) == 0

  var cursor = Cursor(top)
  expect cursor.add([10, 15, 0, 0])
  while not cursor.above.is_empty() { cursor.up() }
  top = cursor.here else panic("it has four keys")
  expect uncached_count(top) == 4  // The top extension, its branch and the new leaf's two.
  top = hashed(top) else panic("it still has four keys")
  expect uncached_count(top) == 0
}

test "a removal drops only the digests on its path, and those of a leaf that moves" {
  var top = hex_tree(["abcd", "ab1d", "a000", "af00", "a100"]) else panic("it has five keys")
  for (gone, dropped) in [
    ("a100", 2),  // The top extension and its branch.
    ("af00", 2),
    ("a000", 1),  // Just the extension, which now leads to the lower branch.
    ("ab1d", 2),  // The last leaf's two.
  ] {
    top = without_path(hashed(top), hex_path(gone)) else panic("abcd is left")
    expect uncached_count(top) == dropped
  }
}

test "a trie has every digest cached after `of` and after `insert`" (
  records: List<u16>,
  more: u16,
) {
  var trie = Trie.of(records)
  if trie.tree is some(top) { expect uncached_count(top) == 0 }
  _ = trie.insert(more)
  expect trie.tree is some(top) and uncached_count(top) == 0
}

test "a trie has every digest cached after `remove`" (records: List<u16>) {
  var trie = Trie.of(records)
  for record in records {
    _ = trie.remove(record)
    if trie.tree is some(top) { expect uncached_count(top) == 0 }
  }
}
