import random

// With so few values, random records often share a prefix, or are equal.
type Small = u8 where it <= 1 or it == 16 or it == 17
data Entry { shelf: Small, labels: List<Bool>, slot: Small }

test "a trie has the same records as a plain Set" (entries: List<Entry>, other: Entry) {
  var trie = Trie<Entry>.new(), model = Set<Entry>()
  for entry in entries {
    expect trie.insert(entry) == not model.has(entry)
    model.add(entry)
    expect trie.size == model.size
  }

  expect entries.all(entry => trie.has(entry))
  expect trie.has(other) == model.has(other)
}

data Unit {}

test "a record with no fields has an empty key, and can be in a trie" {
  var trie = Trie<Unit>.new()
  expect not trie.has(Unit {})
  expect trie.insert(Unit {}) and not trie.insert(Unit {}) and trie.has(Unit {})
}

// These were worked out by a separate program, from the format that README.md gives.
test "known roots" {
  expect "{Trie<u16>.new().root()}"
    == "df3f619804a92fdb4057192dc43dd748ea778adc52bc498ce80524c014b81119"
  expect "{Trie<u16>.of([0xabcd]).root()}"
    == "10abb58da2f86b1350dd1265fc64fda8043a4c29409f3021a2714b3227bfccfe"
  expect "{Trie<u16>.of([0xabcd, 0xabc1, 0xa000]).root()}"
    == "b183de44786244326e3de5d4a15f05c21004b91486de6efc1b008d505677cd33"
}

test "order and repeats don't change the root" (entries: List<Entry>, seed: u32) {
  var shuffled = entries + entries, rng = random.new(seed)
  rng.shuffle(edit shuffled)

  var trie = Trie<Entry>.new()
  for entry in shuffled { _ = trie.insert(entry) }
  expect trie.root() == Trie.of(entries).root()
  expect trie.size == Trie.of(shuffled).size
}

test "an insert changes the root exactly when the record is new" (entries: List<Entry>) {
  var trie = Trie<Entry>.new()
  for entry in entries {
    before = trie.root()
    is_new = trie.insert(entry)
    expect is_new == (trie.root() != before)
  }
}

test "a root is read back from its text, and other text is refused" (entries: List<Entry>) {
  root = Trie.of(entries).root()
  text = "{root}"
  expect Root<Entry>.read(text) == root and Root<Entry>.read(text.upper_ascii()) == root
  expect Root<Entry>.read(each("", text[2..], text[1..], text + "00", "g" + text[1..])) is none
}
