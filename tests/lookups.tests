// Lookups, as a program that imports the package makes them.

import bytes
import json
import patricia { Keyed, LookupProof, Question, Root, Trie }
import ./helpers/records { Entry, Handle, Licence, licence }
import ./helpers/subsets { subset_of }
import ./helpers/titles { Title, ada, bob, edsger, grace, lot, root_of_four, the_four }
import ./helpers/verifying { confirm }

test "a lot's holders verify in either order, by a proof that was sent as JSON or as bytes" {
  made = the_four().lookup_proof(lot(17))
  shown = each(
    json.try_decode<LookupProof>(json.encode(made)),
    bytes.try_decode<LookupProof>(bytes.encode(made)),
  ) else panic("it was just written")

  holders = each([ada, bob].list(), [bob, ada].list())
  expect root_of_four().found(lot(17), root_of_four().verify_lookup(lot(17), holders, shown))
    == holders
}

test "the proof for lot 17 shows no more of any key than its lot" {
  shown = the_four().lookup_proof(lot(17))
  expect shown.other_leaf is none
  expect shown.steps is [:extension([0, 0, 0, 0], _), :branch(_), :extension([0, 1], _), :branch(_)]
}

test "a question may have one match, and may give every field" {
  confirm(the_four(), lot(18), [grace])
  confirm(the_four(), Question<Title>.of(u32(17), "Bob"), [bob])
  confirm(the_four(), Question<Title>.of(u32(17), "Mallory"), [])
}

test "a list that's short, or has a stranger, a repeat or another lot, is rejected" {
  mallory = Title { lot: 17, owner: "Mallory" }
  expect confirm(the_four(), lot(17), []) fails :wrong_list
  expect confirm(the_four(), lot(17), [ada]) fails :wrong_list
  expect confirm(the_four(), lot(17), [ada, bob, mallory]) fails :wrong_list
  expect confirm(the_four(), lot(17), [ada, bob, ada]) fails :repeated_record
  expect confirm(the_four(), lot(17), [ada, bob, grace]) fails :record_doesnt_match
}

test "a repeat is reported first, then another lot, and only then a wrong root" {
  empty = Trie<Title>.new().root()
  shown = the_four().lookup_proof(lot(17))
  expect empty.verify_lookup(lot(17), [grace, ada, ada], shown) fails :repeated_record
  expect empty.verify_lookup(lot(17), [grace, ada], shown) fails :record_doesnt_match
  expect empty.verify_lookup(lot(17), [ada], shown) fails :wrong_hash
}

test "a repeat is found even if its key is far longer than the others" {
  long = Title { lot: 17, owner: "x".repeat(100_000) }
  titles = [long] + List.filled_by(1000, n => Title { lot: 17, owner: "Owner {n}" }) + [long]
  trie = Trie.of(titles)
  expect trie.size == 1001
  expect "{trie.root()}" == "27643516f0f7db98da4a0f575a23ba18b13d565ccd741683f85373df72480152"
  expect confirm(trie, lot(17), titles) fails :repeated_record
  confirm(trie, lot(17), titles[1..])
}

test "two Unicode spellings of one name are two records" {
  composed = Title { lot: 17, owner: "Zo\u{eb}" }
  decomposed = Title { lot: 17, owner: "Zoe\u{308}" }
  trie = Trie.of([composed, decomposed])
  expect trie.size == 2
  expect "{trie.root()}" == "5b2ca9942e5af4f4903c6388af61c647784724686b3fb892818fba684cbb6708"

  asked = Question<Title>.of(u32(17), composed.owner)
  confirm(trie, asked, [composed])
  expect confirm(trie, asked, [decomposed]) fails :record_doesnt_match
}

test "the empty list verifies wherever the path leaves the trie, and no other list does" {
  expect the_four().lookup_proof(lot(19)).steps.last() is some(:branch(_))
  expect the_four().lookup_proof(lot(256)).steps.last() is some(:extension(_, _))
  expect the_four().lookup_proof(lot(4097)).other_leaf is not none

  (trie, number) = each(
    (the_four(), u32(19)),
    (the_four(), u32(256)),
    (the_four(), u32(4097)),
    (Trie<Title>.new(), u32(17)),
  )

  confirm(trie, lot(number), [])
  expect confirm(trie, lot(number), [Title { lot: number, owner: "Ada" }]) fails :wrong_list
  expect confirm(trie, lot(number), [edsger]) fails :record_doesnt_match
}

test "a leaf that one question misses can't be passed off as missed by its own" {
  shown = the_four().lookup_proof(lot(4097))
  expect root_of_four().verify_lookup(lot(4096), [], shown) fails :wrong_list
}

test "a list can only be read with the root and the question that it was checked for" {
  nobody = root_of_four().verify_lookup(lot(19), [], the_four().lookup_proof(lot(19)))
  expect root_of_four().found(lot(19), nobody) is some([])
  expect root_of_four().found(lot(17), nobody) is none
  expect root_of_four().found(Question<Title>.of(u32(19), "Ada"), nobody) is none
  expect Trie<Title>.new().root().found(lot(19), nobody) is none
}

data Deed { district: Text, lot: u32, owner: Text }

test "a district is matched whole" {
  deeds: List<Deed> = [
    Deed { district: "North", lot: 1, owner: "Ada" },
    Deed { district: "North", lot: 2, owner: "Bob" },
    Deed { district: "Northgate", lot: 1, owner: "Cy" },
  ]

  trie = Trie.of(deeds)
  confirm(trie, Question<Deed>.of("North"), deeds[..2])
  confirm(trie, Question<Deed>.of("North", u32(1)), deeds[..1])
  confirm(trie, Question<Deed>.of(each("Nor", "")), [])
  expect confirm(trie, Question<Deed>.of("North"), deeds) fails :record_doesnt_match
}

test "a handle matches, and repeats, whatever its case" {
  licences = [licence("Ada", 2025), licence("ada", 2026)].list()
  asked = Question<Licence>.of(Handle("ADA"))
  confirm(Trie.of(licences), asked, licences)
  expect confirm(Trie.of(licences), asked, licences + [licence("ADA", 2025)]) fails :repeated_record
}

data Unit {}

test "a question whose key is empty matches every record" {
  asked = Question<(Unit, u8)>.of(Unit {})
  records = [(Unit {}, u8(1)), (Unit {}, u8(16))].list()[..each(0..=2)].list()
  confirm(Trie.of(records), asked, records)
  expect confirm(Trie.of([(Unit {}, u8(2))]), asked, records) fails :wrong_list
}

// ## Against a plain filter

fn accepts<T: Keyed + Copy>(
  root: Root<T>,
  asked: Question<T>,
  list: List<T>,
  shown: LookupProof,
) -> Bool {
  _ = root.verify_lookup(asked, list, shown) catch _ { return false }
  true
}

test "the records that a plain filter finds verify, and not with one more or less" (
  entries: List<Entry>,
  other: Entry,
) {
  trie = Trie.of(entries)
  distinct = Set.of(entries).keys()
  for like in entries.first_items(2) + [other] {
    on_shelf = distinct.filter(entry => entry.shelf == like.shelf)
    labeled = on_shelf.filter(entry => entry.labels == like.labels)
    for (asked, list) in [
      (Question<Entry>.of(like.shelf), on_shelf),
      (Question<Entry>.of(like.shelf, like.labels), labeled),
      (Question<Entry>.of(like.shelf, like.labels, like.slot), labeled.filter(e => e == like)),
    ] {
      shown = trie.lookup_proof(asked)
      confirm(trie, asked, list.reversed())
      expect not accepts(trie.root(), asked, list + [other], shown)
      if not list.is_empty() { expect not accepts(trie.root(), asked, list[1..], shown) }
    }
  }
}

test "in every set of five pairs, no proof passes a wrong list, and only one passes the right one" {
  pairs: List<(u8, u8)> = [(0x00, 0x00), (0x00, 0x01), (0x00, 0x10), (0x01, 0x00), (0x10, 0x00)]
  records = subset_of(pairs, each(0..32))
  trie = Trie.of(records)

  var answers = List<(Question<(u8, u8)>, List<(u8, u8)>)>()
  for first in [u8(0x00), 0x01, 0x02, 0x10, 0x11] {
    answers.push((Question<(u8, u8)>.of(first), records.filter(pair => pair.0 == first)))
  }

  for whole in pairs {
    answers.push((Question<(u8, u8)>.of(whole.0, whole.1), records.filter(pair => pair == whole)))
  }

  // Each question is offered every question's proof, and every start of one.
  var proofs = Set<LookupProof>()
  for (asked, _) in answers {
    shown = trie.lookup_proof(asked)
    proofs.add(shown)
    for count in 0..=shown.steps.size { proofs.add(LookupProof { steps: shown.steps[..count] }) }
  }

  for (asked, right) in answers {
    for shown in proofs {
      for members in 0..32 {
        list = subset_of(pairs, members)
        expect accepts(trie.root(), asked, list, shown)
          == (list == right and shown == trie.lookup_proof(asked))
      }
    }
  }
}

// ## Damaged proofs

fn answer_for(number: u32) -> List<Title> {
  [ada, bob, grace, edsger].filter(title => title.lot == number)
}

test "a proof with any one bit flipped is unreadable or rejected" {
  number = each(u32(17), 18, 19, 256, 4097)
  sent = bytes.encode(the_four().lookup_proof(lot(number)))
  for bit in 0..8 * sent.size {
    var damaged = copy sent
    damaged[bit / 8] ^= 1 << (bit % 8)
    shown = bytes.try_decode<LookupProof>(damaged) else continue
    expect not accepts(root_of_four(), lot(number), answer_for(number), shown)
  }
}

test "a proof that goes on down to a match is rejected, whatever the list" {
  title = each(ada, grace, edsger)
  :inclusion(inclusion) = the_four().proof_for(title) else panic("it's registered")
  needed = the_four().lookup_proof(lot(title.lot)).steps.size
  for count in needed + 1..=inclusion.steps.size {
    shown = LookupProof { steps: inclusion.steps[..count] }
    for list in [answer_for(title.lot), []] {
      expect root_of_four().verify_lookup(lot(title.lot), list, shown) fails :too_many_steps
    }
  }
}

test "a proof of no match with a step or a leaf to spare is rejected" {
  asked = lot(each(u32(19), 256))
  steps = the_four().lookup_proof(asked).steps
  spare = each(LookupProof { steps: steps + [steps[0]] }, LookupProof { steps, other_leaf: [1] })
  expect root_of_four().verify_lookup(asked, [], spare) fails :too_many_steps
}

test "a proof whose other leaf is cut short, or left out, is rejected" {
  shown = the_four().lookup_proof(lot(4097))
  other = shown.other_leaf else panic("the path ends at Edsger's leaf")
  cut_short = LookupProof { steps: shown.steps, other_leaf: other[..other.size - 1] }
  left_out = LookupProof { steps: shown.steps }
  expect root_of_four().verify_lookup(lot(4097), [], cut_short) fails :wrong_hash
  expect root_of_four().verify_lookup(lot(4097), [], left_out) fails :wrong_list
}

test "a leaf's hash alone doesn't show that it's no match" {
  :exclusion(exclusion) =
    the_four().proof_for(Title { lot: 4096, owner: "Ada" }) else panic("it isn't registered")

  shown = LookupProof { steps: exclusion.steps }
  expect root_of_four().verify_lookup(lot(each(u32(4096), 4097)), [], shown) fails :too_many_steps
}
