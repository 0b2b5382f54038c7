// This file is only here for its proofs, and the package's users can't import it. A law with a T is
// proved for any record type. The others are about sample records with a part of each kind.

import time
import uuid
import ./keyed { Keyed }
import ./paths { has_no_repeats, path_of }
import ./patricia { ExclusionProof, InclusionProof, LookupProof, Question, Root, Step, Trie }
import ./proofs/completeness
import ./proofs/consistency
import ./proofs/key_laws
import ./proofs/leading_fields { only_its_own_fields_match }
import ./proofs/lookup_completeness
import ./proofs/lookup_soundness { Implied, implied }
import ./proofs/overlap
import ./proofs/soundness
import ./proofs/uniqueness
import ./tree { Query }

// ## Keys

pub type Share = u8 where it <= 100
pub type Tenure = vacant | leased(Text, u32)

pub data Sample {
  id: u64,
  name: Text,
  tags: List<Text>,
  corner: [u16; 2],
  share: Share?,
  tenure: Tenure,
  balance: Int,
  offsets: (i8, i16, i32),
  is_listed: Bool,
  grade: Char,
}

pub proof fn keys_are_equal_exactly_when_records_are(a: Sample, b: Sample) {
  claim (patricia.key(a) == patricia.key(b)) == (a == b)

  key_laws.keys_follow_equality(a, b)
}

pub type Usd = Decimal(2)
pub type LotId = distinct u16
pub type Sheet { rows: List<Text> }
pub type Row = index of Sheet.rows

pub data Scalars {
  wide: i128,
  price: Usd,
  lot: LotId,
  row: Row,
  wait: Duration,
  at: Moment,
  date: time.Date,
  time_of_day: time.TimeOfDay,
  stamp: time.Timestamp,
  id: uuid.Uuid,
}

pub proof fn keys_of_numbers_times_and_ids_follow_equality(a: Scalars, b: Scalars) {
  claim (patricia.key(a) == patricia.key(b)) == (a == b)

  key_laws.keys_follow_equality(a, b)
}

pub type Outline = item(u8) | group(List<Outline>)
pub type Chain = end | link(Frozen<Text>, Box<Chain>)
pub data Nested { outline: Outline, chain: Chain, name: Str, numbers: [u16] }

pub proof fn keys_of_recursive_types_and_borrows_follow_equality(a: Nested, b: Nested) {
  claim (patricia.key(a) == patricia.key(b)) == (a == b)

  key_laws.keys_follow_equality(a, b)
}

// The limit shows that an item's own key fits in a list. Any limit that does would serve.
pub type Name = Text where it.size <= 1 << 32
pub data Collections { seen: Set<Name>, owners: Map<u16, Name>, queue: Deque<u32> }

pub proof fn keys_of_collections_follow_equality(a: Collections, b: Collections) {
  claim (patricia.key(a) == patricia.key(b)) == (a == b)

  key_laws.keys_follow_equality(a, b)
}

pub proof fn keys_of_floats_follow_equality_but_nans_share_one(a: F64, b: F64, c: F32, d: F32) {
  claim (patricia.key(a) == patricia.key(b)) == (a == b or (a.is_nan() and b.is_nan()))
  claim (patricia.key(c) == patricia.key(d)) == (c == d or (c.is_nan() and d.is_nan()))
}

pub data Readings { place: u8, values: List<F64>, lowest: F32? }

// Only a record with a NaN in it isn't equal to itself.
pub proof fn keys_of_records_with_floats_follow_equality(a: Readings, b: Readings) {
  claim if a == a { (patricia.key(a) == patricia.key(b)) == (a == b) }

  key_laws.keys_follow_equality(a, b)
}

proof fn paths_are_equal_exactly_when_records_are(a: Sample, b: Sample) {
  claim if path_of(a) returns first and path_of(b) returns second { (first == second) == (a == b) }

  key_laws.keys_follow_equality(a, b)
}

// ## Tries and their proofs

pub proof fn a_trie_has_just_its_records(records: List<Sample>, record: Sample) {
  claim if Trie.of(records) returns trie { trie.has(record) == records.has(record) }

  prove every other in records {
    if path_of(other) returns first and path_of(record) returns second {
      (first == second) == (other == record)
    }
  } by {
    paths_are_equal_exactly_when_records_are(other, record)
  }
}

pub fn an_insert_adds_just_its_record(edit trie: Trie<Sample>, record: Sample, other: Sample) {
  claim trie.has(other) == (other == record or (old trie).has(other))

  _ = trie.insert(record)
  proof { paths_are_equal_exactly_when_records_are(other, record) }
}

pub fn a_removal_takes_out_just_its_record(edit trie: Trie<Sample>, record: Sample, other: Sample) {
  claim trie.has(other) == (other != record and (old trie).has(other))

  _ = trie.remove(record)
  proof { paths_are_equal_exactly_when_records_are(other, record) }
}

// `rest` is any trie of the other records, however it was built.
pub fn a_removal_leaves_the_root_of_the_rest<T: Keyed + Copy>(
  edit trie: Trie<T>,
  record: T,
  rest: Trie<T>,
) {
  proved require every query: Query {
    rest.holds(query.path) == (trie.holds(query.path) and query.path != path_of(record))
  }

  claim trie.root() == rest.root()

  _ = trie.remove(record)
  proof uniqueness.same_paths_same_step(trie.tree, rest.tree)
}

pub fn a_removed_record_can_be_put_back(edit trie: Trie<Sample>, record: Sample) -> Bool {
  claim result == (old trie).has(record)
  claim trie.root() == (old trie).root() and trie.size == old trie.size

  spec before = trie.tree
  is_back = trie.remove(record) and trie.insert(record)
  proof uniqueness.same_paths_same_step(trie.tree, before)
  is_back
}

pub proof fn a_present_record_has_an_inclusion_proof(trie: Trie<Sample>, record: Sample) {
  claim if trie.has(record) {
    trie.proof_for(record) is :inclusion(inclusion)
      and trie.root().verify_inclusion(record, inclusion) succeeds
  }

  completeness.route_verifies(trie.tree, path_of(record))
}

// The one collision that could spoil it is between this record's path and the leaf's where it ends.
pub proof fn an_absent_record_has_an_exclusion_proof(trie: Trie<Sample>, record: Sample) {
  spec path = path_of(record)

  claim if not trie.has(record) {
    trie.proof_for(record) is :exclusion(exclusion)
      and (trie.root().verify_exclusion(record, exclusion) succeeds
        or soundness.suspects(trie.tree, exclusion.steps, path).collide())
  }

  completeness.route_verifies(trie.tree, path)
  soundness.verdict_is_right(trie.tree, trie.proof_for(record).steps(), path)
}

pub proof fn a_forged_proof_takes_a_collision<T: Keyed + Copy>(
  trie: Trie<T>,
  record: T,
  steps: List<Step>,
) {
  spec path = path_of(record)
  spec has_collision = soundness.suspects(trie.tree, steps, path).collide()

  claim if trie.root().verify_inclusion(record, InclusionProof { steps }) succeeds {
    trie.has(record) or has_collision
  }

  claim if trie.root().verify_exclusion(record, ExclusionProof { steps }) succeeds {
    not trie.has(record) or has_collision
  }

  soundness.verdict_is_right(trie.tree, steps, path)
}

// A verifier can't know that a trie has the root that it was given, so these three take any root.
pub proof fn no_root_shows_a_record_both_present_and_absent<T: Keyed + Copy>(
  root: Root<T>,
  record: T,
  inclusion: InclusionProof,
  exclusion: ExclusionProof,
) {
  claim if root.verify_inclusion(record, inclusion) succeeds
      and root.verify_exclusion(record, exclusion) succeeds {
    consistency.suspects(inclusion.steps, exclusion.steps).collide()
  }

  path = path_of(record)
  consistency.only_one_proof_verifies(root.digest, inclusion.steps, exclusion.steps, path)
}

pub proof fn no_root_has_two_proofs_of_one_answer<T: Keyed + Copy>(
  root: Root<T>,
  record: T,
  a: List<Step>,
  b: List<Step>,
) {
  spec is_one_proof = a == b or consistency.suspects(a, b).collide()

  claim if root.verify_inclusion(record, InclusionProof { steps: a }) succeeds
      and root.verify_inclusion(record, InclusionProof { steps: b }) succeeds {
    is_one_proof
  }

  claim if root.verify_exclusion(record, ExclusionProof { steps: a }) succeeds
      and root.verify_exclusion(record, ExclusionProof { steps: b }) succeeds {
    is_one_proof
  }

  consistency.only_one_proof_verifies(root.digest, a, b, path_of(record))
}

// Whoever verified the value chose `root`, and whoever reads the gap chose `trusted`.
pub proof fn only_an_empty_set_is_shown_empty<T: Keyed + Copy>(
  root: Root<T>,
  trusted: Root<T>,
  record: T,
  exclusion: ExclusionProof,
) {
  claim if root.verify_exclusion(record, exclusion) returns verified {
    if trusted.gap(verified) is some(gap) and gap.obstacle is :empty_trie {
      trusted == Trie<T>.new().root()
    }
  }
}

pub proof fn a_gap_is_read_with_just_its_own_root<T: Keyed + Copy>(
  root: Root<T>,
  other: Root<T>,
  record: T,
  exclusion: ExclusionProof,
) {
  claim if root.verify_exclusion(record, exclusion) returns verified {
    (other.gap(verified) is not none) == (other == root)
  }
}

// This covers tries however they were built, since each call that makes or changes one claims what
// it holds.
pub proof fn the_same_paths_give_the_same_root<T: Keyed>(a: Trie<T>, b: Trie<T>) {
  require every query: Query { a.holds(query.path) == b.holds(query.path) }

  claim a.root() == b.root()

  uniqueness.same_paths_same_step(a.tree, b.tree)
}

pub proof fn order_and_repeats_are_ignored(a: List<Sample>, b: List<Sample>) {
  require every record in a { b.has(record) }, every record in b { a.has(record) }

  claim if Trie.of(a) returns first and Trie.of(b) returns second { first.root() == second.root() }

  if Trie.of(a) returns first and Trie.of(b) returns second {
    uniqueness.same_paths_same_step(first.tree, second.tree)
  }
}

pub proof fn a_seal_opens_only_with_its_root(
  root: Root<Sample>,
  other: Root<Sample>,
  record: Sample,
  steps: List<Step>,
) {
  claim if root.verify_inclusion(record, InclusionProof { steps }) returns verified {
    if other == root {
      other.included(verified) == record
    } else {
      other.included(verified) is none
    }
  }

  claim if root.verify_exclusion(record, ExclusionProof { steps }) returns verified {
    if other == root {
      other.excluded(verified) == record
    } else {
      other.excluded(verified) is none
    }
  }
}

pub proof fn a_root_is_read_back_from_its_text(root: Root<Sample>) {
  claim Root<Sample>.read("{root}") == root
}

// ## Lookups

// A claim can't call `Question.of`, so these three are ordinary functions.
pub fn a_question_matches_just_an_equal_first_field(id: u64, record: Sample) -> Bool {
  claim result == (id == record.id)

  asked = Question<Sample>.of(id)
  is_match = asked.matches(record)
  proof only_its_own_fields_match(id, asked.path, record.id, record, path_of(record))
  is_match
}

pub fn a_question_matches_just_two_equal_first_fields(id: u64, name: Text, record: Sample) -> Bool {
  claim result == (id == record.id and name == record.name)

  asked = Question<Sample>.of(id, name)
  is_match = asked.matches(record)
  spec leading = (record.id, record.name)
  proof only_its_own_fields_match((id, name), asked.path, leading, record, path_of(record))
  is_match
}

pub fn a_question_of_every_field_matches_just_an_equal_record(a: Sample, record: Sample) -> Bool {
  claim result == (a == record)

  asked = Question<Sample>.of(
    a.id, a.name, a.tags, a.corner, a.share, a.tenure, a.balance, a.offsets, a.is_listed, a.grade,
  )
  is_match = asked.matches(record)
  proof only_its_own_fields_match(a, asked.path, record, record, path_of(record))
  is_match
}

// The list has just the trie's paths that start with the question's, each once, in any order.
pub proof fn the_true_list_verifies<T: Keyed + Copy>(
  trie: Trie<T>,
  asked: Question<T>,
  records: List<T>,
) {
  claim if Trie.of(records) returns listed
      and trie.root() returns root
      and trie.lookup_proof(asked) returns shown
      and has_no_repeats(records)
      and lookup_completeness.has_just_the_matches(listed.tree, trie.tree, asked.path) {
    not root.verify_lookup(asked, records, shown) fails
  }

  if Trie.of(records) returns listed and trie.lookup_proof(asked) returns shown {
    lookup_completeness.own_proof_is_accepted(trie.tree, shown, asked.path, listed.tree)
  }
}

// `listed.has(record)` says whether the list has a record with that key, by what `Trie.of` claims.
pub proof fn a_forged_lookup_takes_a_collision<T: Keyed + Copy>(
  trie: Trie<T>,
  asked: Question<T>,
  records: List<T>,
  shown: LookupProof,
  record: T,
) {
  spec path = path_of(record)
  spec listed = Trie.of(records)
  spec said = implied(trie.root().digest, shown, asked.path, listed.tree, path)

  claim if trie.root().verify_lookup(asked, records, shown) succeeds {
    listed.has(record) == (trie.has(record) and asked.matches(record))
      or said.suspects_against(trie.tree, path).collide()
  }

  lookup_soundness.only_matches_are_listed(trie.root().digest, shown, asked.path, listed.tree, path)
  lookup_soundness.implied_proof_verifies(trie.root().digest, shown, asked.path, listed.tree, path)
  soundness.verdict_is_right(trie.tree, said.steps, path)
}

// These three take any root.
pub proof fn a_verified_list_has_only_matches_and_each_once<T: Keyed + Copy>(
  root: Root<T>,
  asked: Question<T>,
  records: List<T>,
  shown: LookupProof,
  record: T,
) {
  spec path = path_of(record)
  spec listed = Trie.of(records)

  claim if root.verify_lookup(asked, records, shown) succeeds {
    has_no_repeats(records) and (asked.matches(record) or not listed.has(record))
  }

  lookup_soundness.only_matches_are_listed(root.digest, shown, asked.path, listed.tree, path)
}

pub proof fn no_lookup_contradicts_an_inclusion_or_an_exclusion<T: Keyed + Copy>(
  root: Root<T>,
  asked: Question<T>,
  records: List<T>,
  shown: LookupProof,
  record: T,
  steps: List<Step>,
) {
  spec path = path_of(record)
  spec listed = Trie.of(records)
  spec said = implied(root.digest, shown, asked.path, listed.tree, path)
  spec has_collision = said.suspects_beside(Implied { steps }).collide()

  claim if root.verify_lookup(asked, records, shown) succeeds
      and root.verify_inclusion(record, InclusionProof { steps }) succeeds {
    listed.has(record) == asked.matches(record) or has_collision
  }

  claim if root.verify_lookup(asked, records, shown) succeeds
      and root.verify_exclusion(record, ExclusionProof { steps }) succeeds {
    not listed.has(record) or has_collision
  }

  lookup_soundness.only_matches_are_listed(root.digest, shown, asked.path, listed.tree, path)
  lookup_soundness.implied_proof_verifies(root.digest, shown, asked.path, listed.tree, path)
  consistency.only_one_proof_verifies(root.digest, said.steps, steps, path)
}

pub data Answer<T: Keyed> { asked: Question<T>, records: List<T>, shown: LookupProof }

pub proof fn no_lookup_contradicts_another<T: Keyed + Copy>(
  root: Root<T>,
  a: Answer<T>,
  b: Answer<T>,
  record: T,
) {
  spec path = path_of(record)
  spec in_a = Trie.of(a.records)
  spec in_b = Trie.of(b.records)
  spec a_says = implied(root.digest, a.shown, a.asked.path, in_a.tree, path)
  spec b_says = implied(root.digest, b.shown, b.asked.path, in_b.tree, path)

  claim if root.verify_lookup(a.asked, a.records, a.shown) succeeds
      and root.verify_lookup(b.asked, b.records, b.shown) succeeds
      and a.asked.matches(record)
      and b.asked.matches(record) {
    in_a.has(record) == in_b.has(record) or a_says.suspects_beside(b_says).collide()
  }

  lookup_soundness.implied_proof_verifies(root.digest, a.shown, a.asked.path, in_a.tree, path)
  lookup_soundness.implied_proof_verifies(root.digest, b.shown, b.asked.path, in_b.tree, path)
  consistency.only_one_proof_verifies(root.digest, a_says.steps, b_says.steps, path)
}

pub proof fn a_list_is_read_with_just_its_own_root_and_question(
  root: Root<Sample>,
  other_root: Root<Sample>,
  answer: Answer<Sample>,
  other: Question<Sample>,
) {
  claim if root.verify_lookup(answer.asked, answer.records, answer.shown) returns verified {
    if other_root == root and other == answer.asked {
      other_root.found(other, verified) is some(list) and list == answer.records
    } else {
      other_root.found(other, verified) is none
    }
  }
}

// ## Panics

// `never panics` can't have a condition, so it lets `paths_overlap` off, and the next claim says
// that it isn't called.
pub fn building_never_panics(records: [Sample]) {
  claim never panics except [tree.paths_overlap]
  claim tree.paths_overlap never called

  prove every record in records { overlap.stands_apart(record) } by {
    key_laws.no_key_starts_another(record)
  }

  _ = Trie.of(records)
}

pub fn an_insert_never_panics(edit trie: Trie<Sample>, record: Sample) {
  require trie.size < 1 << 56
  proved require trie.has_only_keys()

  claim never panics except [tree.paths_overlap]
  claim tree.paths_overlap never called

  proof key_laws.no_key_starts_another(record)
  _ = trie.insert(record)
}

pub fn a_removal_never_panics(edit trie: Trie<Sample>, record: Sample) {
  claim never panics except ["deep recursion"]

  _ = trie.remove(record)
}

pub fn answering_never_panics(trie: Trie<Sample>, record: Sample) {
  claim never panics

  _ = (trie.has(record), trie.root(), trie.proof_for(record))
}

pub fn verifying_never_panics(
  root: Root<Sample>,
  record: Sample,
  steps: List<Step>,
  is_inclusion: Bool,
) {
  claim never panics
  claim terminates

  if is_inclusion {
    _ = root.verify_inclusion(record, InclusionProof { steps })
  } else {
    _ = root.verify_exclusion(record, ExclusionProof { steps })
  }
}

pub fn looking_up_never_panics(trie: Trie<Sample>, id: u64, name: Text) {
  claim never panics

  _ = trie.lookup_proof(Question<Sample>.of(id, name))
}

// The list comes from a stranger, so it mustn't be able to run the verifier out of stack either.
pub fn verifying_a_lookup_never_panics(root: Root<Sample>, answer: Answer<Sample>) {
  claim never panics except [tree.paths_overlap]
  claim tree.paths_overlap never called
  claim terminates

  prove every record in answer.records { overlap.stands_apart(record) } by {
    key_laws.no_key_starts_another(record)
  }

  _ = root.verify_lookup(answer.asked, answer.records, answer.shown)
}
