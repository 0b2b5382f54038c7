// Proofs that have been handed out have to stay readable. The files in golden/ were written by the
// first version that had their kind, so if a test here fails, mend the code and never write them
// again.

import bytes { Bytes }
import codec
import json { Json }
import patricia { ExclusionProof, Gap, InclusionProof, LookupProof, Proof, Question, Root, Trie }

const golden = embed "golden/"

fn golden_text(name: Str) -> Text {
  (_, contents) = golden.first_where(file => file.0 == name) else panic("{name} is missing")
  copy contents.utf8_lossy().trim()
}

// Reads a value from both of its files, and expects it to be written the same way today.
fn known<T: Json + Bytes<bytes.Anywhere> + Equal + Owned>(name: Str) -> T {
  text = golden_text("{name}.json")
  raw = codec.from_hex(golden_text("{name}.hex")) else panic("{name}.hex isn't hex")
  value = json.try_decode<T>(text) else panic("{name}.json can't be read")
  expect bytes.try_decode<T>(raw) == value
  expect json.encode(value) == text and bytes.encode(value) == raw
  value
}

fn known_trie() -> Trie<u16> { Trie<u16>.of([0xabcd, 0xabc1, 0xa000]) }

test "a known root is read from JSON and bytes" {
  expect known<Root<u16>>("root") == known_trie().root()
}

test "a known inclusion proof still verifies, and is the one that a trie gives" {
  root = known<Root<u16>>("root")
  answer = known<Proof>("included")
  :inclusion(inclusion) = answer else panic("it was an inclusion proof")
  expect root.included(root.verify_inclusion(0xabcd, inclusion)) == 0xabcd
  expect known_trie().proof_for(0xabcd) == answer
}

test "a known exclusion proof of each kind still verifies, and is the one that a trie gives" {
  (trie, record, gap) = each(
    (known_trie(), u16(0xab00), Gap { obstacle: :other_extension, depth: 2 }),
    (known_trie(), u16(0xa001), Gap { obstacle: :other_leaf, depth: 2 }),
    (known_trie(), u16(0xa100), Gap { obstacle: :empty_slot, depth: 1 }),
    (Trie<u16>.new(), u16(1), Gap { obstacle: :empty_trie, depth: 0 }),
  )

  answer = known<Proof>(gap.obstacle.name)
  :exclusion(exclusion) = answer else panic("it was an exclusion proof")
  expect trie.root().gap(trie.root().verify_exclusion(record, exclusion)) == gap
  expect trie.proof_for(record) == answer
}

test "a known proof that was sent without its kind still verifies" {
  root = known<Root<u16>>("root")
  expect root.verify_inclusion(0xa000, known<InclusionProof>("bare_inclusion")) succeeds
  expect root.verify_exclusion(0x1000, known<ExclusionProof>("bare_exclusion")) succeeds
}

// These pairs have the same keys as the known trie's numbers, and so the same root.
test "a known lookup proof still verifies, and is the one that a trie gives" {
  pairs: List<(u8, u8)> = [(0xab, 0xcd), (0xab, 0xc1), (0xa0, 0x00)]
  (name, asked, count) = each(
    ("lookup_matches", Question<(u8, u8)>.of(u8(0xab)), 2),
    ("lookup_other_leaf", Question<(u8, u8)>.of(u8(0xa0), u8(1)), 0),
  )

  shown = known<LookupProof>(name)
  expect known<Root<(u8, u8)>>("root").verify_lookup(asked, pairs[..count], shown) succeeds
  expect Trie.of(pairs).lookup_proof(asked) == shown
}

test "a nibble over 15, or a digest of the wrong size, can't be read" {
  text = golden_text("bare_exclusion.json")
  (good, bad) = each(("[10]", "[16]"), ("Rag=", "RQ=="), ("Rag=", "RagA"))
  expect text.contains(good)
  expect json.try_decode<ExclusionProof>(text.replace(good, bad)) is none
}
