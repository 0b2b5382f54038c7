// Each of these asks a trie for a proof, and verifies it against that trie's own root.

import patricia { Excluded, Gap, Keyed, Question, Trie }

// Expects the list to verify, and to be given back.
pub fn confirm<T: Keyed + Copy + Equal>(trie: Trie<T>, asked: Question<T>, records: List<T>) {
  verified = trie.root().verify_lookup(asked, records, trie.lookup_proof(asked))
  expect trie.root().found(asked, verified) == records
}

pub fn confirm_included<T: Keyed + Copy + Equal>(trie: Trie<T>, record: T) {
  :inclusion(inclusion) = trie.proof_for(record) else panic("the record is present")
  expect trie.root().included(trie.root().verify_inclusion(record, inclusion)) == record
}

pub fn absence_from<T: Keyed + Copy + Owned>(trie: Trie<T>, record: T) -> Excluded<T> {
  :exclusion(exclusion) = trie.proof_for(record) else panic("the record is absent")
  trie.root().verify_exclusion(record, exclusion)
}

pub fn verified_gap<T: Keyed + Copy + Owned>(trie: Trie<T>, record: T) -> Gap? {
  trie.root().gap(absence_from(trie, record))
}
