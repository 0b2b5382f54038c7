import random
import ./tests/helpers/records { Entry }
import ./tests/helpers/subsets { subset_of }
import ./tests/helpers/titles { Title, ada, grace, root_text_of_four, the_four }
import ./tests/helpers/verifying { absence_from }

test "a trie has the same records as a plain Set" (entries: List<Entry>, other: Entry) {
  var trie = Trie<Entry>.new(), model = Set<Entry>()
  for entry in entries {
    expect trie.insert(entry) == not model.has(entry)
    model.add(entry)
    expect trie.size == model.size
  }

  expect entries.all(entry => trie.has(entry))
  expect trie.has(other) == model.has(other)
}

data Unit {}

test "a record with no fields has an empty key, and can be in a trie" {
  var trie = Trie<Unit>.new()
  expect not trie.has(Unit {})
  expect trie.insert(Unit {}) and not trie.insert(Unit {}) and trie.has(Unit {})
}

// These were worked out by a separate program, from the format that README.md gives.
test "known roots" {
  expect "{Trie<u16>.new().root()}"
    == "df3f619804a92fdb4057192dc43dd748ea778adc52bc498ce80524c014b81119"
  expect "{Trie<u16>.of([0xabcd]).root()}"
    == "10abb58da2f86b1350dd1265fc64fda8043a4c29409f3021a2714b3227bfccfe"
  expect "{Trie<u16>.of([0xabcd, 0xabc1, 0xa000]).root()}"
    == "b183de44786244326e3de5d4a15f05c21004b91486de6efc1b008d505677cd33"
}

test "order and repeats don't change the root" (entries: List<Entry>, seed: u32) {
  var shuffled = entries + entries, rng = random.new(seed)
  rng.shuffle(edit shuffled)

  var trie = Trie<Entry>.new()
  for entry in shuffled { _ = trie.insert(entry) }
  expect trie.root() == Trie.of(entries).root()
  expect trie.size == Trie.of(shuffled).size
}

test "an insert changes the root exactly when the record is new" (entries: List<Entry>) {
  var trie = Trie<Entry>.new()
  for entry in entries {
    before = trie.root()
    is_new = trie.insert(entry)
    expect is_new == (trie.root() != before)
  }
}

test "a root is read back from its text, and other text is refused" (entries: List<Entry>) {
  root = Trie.of(entries).root()
  text = "{root}"
  expect Root<Entry>.read(text) == root and Root<Entry>.read(text.upper_ascii()) == root
  expect Root<Entry>.read(each("", text[2..], text[1..], text + "00", "g" + text[1..])) is none
}

test "a root is read in mixed case, but with nothing around its digits" {
  text = root_text_of_four
  expect Root<Title>.read(text[..32].upper_ascii() + text[32..]) == the_four().root()
  expect Root<Title>.read(each("0x{text}", "0x{text[2..]}", " {text}", "{text}\n")) is none
}

test "an insert in a copy of a trie leaves the original as it was" {
  original = the_four()
  var grown = copy original
  expect grown.insert(Title { lot: 19, owner: "Alan" })
  expect grown.size == 5
  expect "{grown.root()}" == "1679cd76d6621227765e7840ed2dffab9bf99d128c5136b8c655feb3e22952be"
  expect original.size == 4 and "{original.root()}" == root_text_of_four
}

fn steps_of(answer: Proof) -> List<Step> {
  match answer {
    :inclusion(inclusion) => inclusion.steps
    :exclusion(exclusion) => exclusion.steps
  }
}

fn shows_included<T: Keyed + Copy>(root: Root<T>, record: T, steps: List<Step>) -> Bool {
  _ = root.verify_inclusion(record, InclusionProof { steps }) catch _ { return false }
  true
}

fn shows_excluded<T: Keyed + Copy>(root: Root<T>, record: T, steps: List<Step>) -> Bool {
  _ = root.verify_exclusion(record, ExclusionProof { steps }) catch _ { return false }
  true
}

test "a record's proof verifies as the right kind only" (entries: List<Entry>, other: Entry) {
  trie = Trie.of(entries)
  for entry in entries + [other] {
    answer = trie.proof_for(entry)
    steps = steps_of(answer)
    expect (answer is :inclusion(_)) == entries.has(entry)
    expect shows_included(trie.root(), entry, steps) == entries.has(entry)
    expect shows_excluded(trie.root(), entry, steps) == not entries.has(entry)
  }
}

test "in every set of five keys, no record's proof says anything false of another" {
  keys = [u16(0x0000), 0x0001, 0x0010, 0x0100, 0x1000]
  records = subset_of(keys, each(0..32))
  trie = Trie.of(records)
  for source in keys {
    steps = steps_of(trie.proof_for(source))
    for target in keys {
      if records.has(target) {
        expect not shows_excluded(trie.root(), target, steps)
      } else {
        expect not shows_included(trie.root(), target, steps)
      }
    }
  }
}

test "a proof that's passed off as the other kind is rejected" {
  trie = Trie<u8>.of([1, 2])
  expect trie.root().verify_exclusion(1, ExclusionProof {
    steps: steps_of(trie.proof_for(1)),
  }) fails :record_is_present

  expect trie.root().verify_inclusion(3, InclusionProof {
    steps: steps_of(trie.proof_for(3)),
  }) fails :record_is_absent
}

test "an exclusion proof doesn't outlast the record's insertion" {
  var trie = Trie<u8>.of([1, 2])
  :exclusion(stale) = trie.proof_for(3) else panic("3 is absent")
  _ = trie.insert(3)
  expect trie.root().verify_exclusion(3, stale) fails :wrong_hash
}

test "a record or a gap can only be read with the root that it was checked against" {
  trie = Trie<u8>.of([1, 2])
  :inclusion(inclusion) = trie.proof_for(1) else panic("1 is present")
  :exclusion(exclusion) = trie.proof_for(3) else panic("3 is absent")
  present = trie.root().verify_inclusion(1, inclusion)
  absent = trie.root().verify_exclusion(3, exclusion)
  expect trie.root().included(present) == 1 and trie.root().excluded(absent) == 3
  expect trie.root().gap(absent) == Gap { obstacle: :empty_slot, depth: 1 }

  other_root = Trie<u8>.of([1]).root()
  expect other_root.included(present) is none and other_root.excluded(absent) is none
  expect other_root.gap(absent) is none
}

fn ada_and_grace() -> Trie<Title> { Trie.of([ada, grace]) }

test "a published root gives the gaps that were verified against it" {
  root = Root<Title>.read("747088cf8f8d60d4dd579375901958ba6e356f1fbfca9f8c0137d1e66892a425")
    else panic("that's a root")

  expect ada_and_grace().root() == root
  expect root.gap(absence_from(ada_and_grace(), Title { lot: 19, owner: "Ada" }))
    == Gap { obstacle: :empty_slot, depth: 7 }
  expect root.gap(absence_from(ada_and_grace(), Title { lot: 17, owner: "Bob" }))
    == Gap { obstacle: :other_leaf, depth: 8 }
}

test "an exclusion from someone's empty trie doesn't make a registry look empty" {
  empty = Trie<Title>.new()
  absent = absence_from(empty, ada)
  expect empty.root().gap(absent) == Gap { obstacle: :empty_trie, depth: 0 }
  expect ada_and_grace().root().gap(absent) is none
}

test "a path that runs out at a branch of another type's trie ends at an empty slot" {
  published = "56dee2aae5dba994f271a4095a8dfe0334db07f54d03b17256f00e08fab9b889"
  trie = Trie<u16>.of([0xab00, 0xab10])
  expect "{trie.root()}" == published

  root = Root<u8>.read(published) else panic("that's a root")
  :exclusion(exclusion) = trie.proof_for(0xab20) else panic("0xab20 is absent")
  expect root.gap(root.verify_exclusion(0xab, exclusion)) == Gap { obstacle: :empty_slot, depth: 2 }
}

data Reply is Json, Bytes { root: Root<Entry>, answer: Proof }

test "a root and a proof survive JSON and bytes" (entries: List<Entry>, other: Entry) {
  trie = Trie.of(entries)
  for entry in entries.first_items(2) + [other] {
    reply = Reply { root: trie.root(), answer: trie.proof_for(entry) }
    expect json.try_decode<Reply>(json.encode(reply)) == reply
    expect bytes.try_decode<Reply>(bytes.encode(reply)) == reply
  }
}

test "a proof with any one bit flipped is unreadable or rejected" {
  trie = Trie<u16>.of([0xabcd, 0xabc1, 0xa000])
  record = each(u16(0xabcd), 0xab00, 0xa001)
  sent = bytes.encode(trie.proof_for(record))
  for bit in 0..8 * sent.size {
    var damaged = copy sent
    damaged[bit / 8] ^= 1 << (bit % 8)
    answer = bytes.try_decode<Proof>(damaged) else continue
    expect not shows_included(trie.root(), record, steps_of(answer))
    expect not shows_excluded(trie.root(), record, steps_of(answer))
  }
}

test "made-up steps under their own root never panic" (steps: List<Step>, entry: Entry) {
  root = Root<Entry> { digest: step.hash(steps.first() else Step.empty) }
  expect not (shows_included(root, entry, steps) and shows_excluded(root, entry, steps))
}

test "an exclusion proof has none of its neighbor's text" {
  trie = Trie<Text>.of(["a secret"])
  expect trie.proof_for("a guess!") is :exclusion(exclusion) and exclusion.steps is [:leaf(_)]
}

data Folder { name: Text, shelf: Shelf }
data Shelf { folders: List<Folder> }

Shelf is Canonical {
  fn canonical(self) -> List<Folder> { copy @folders }
}

test "a form that only holds its own type has a key, and its record verifies" {
  inner = ["b", "c"].map(name => Folder { name, shelf: Shelf { folders: [] } })
  folder = Folder { name: "a", shelf: Shelf { folders: inner } }
  expect codec.hex(key(folder))
    == "000000000000000161"
      + "0000000000000002"
      + "000000000000000162"
      + "0000000000000000"
      + "000000000000000163"
      + "0000000000000000"

  var trie = Trie<Folder>.new()
  expect trie.insert(folder)
  expect shows_included(trie.root(), folder, steps_of(trie.proof_for(folder)))
}
