// This file is only here for its proofs, and the package's users can't import it. Generic code is
// proved at the types that it's given, so the laws here are about a record with a part of each
// kind.

import ./keyed
import ./patricia { Trie }
import ./proofs/completeness

pub type Share = u8 where it <= 100
pub type Tenure = vacant | leased(Text, u32)

pub data Sample {
  id: u64,
  name: Text,
  tags: List<Text>,
  corner: [u16; 2],
  share: Share?,
  tenure: Tenure,
  balance: Int,
  offsets: (i8, i16, i32),
  is_listed: Bool,
  grade: Char,
}

pub proof fn keys_are_equal_exactly_when_records_are(a: Sample, b: Sample) {
  claim (patricia.key(a) == patricia.key(b)) == (a == b)

  keyed.keys_diverge(a, b)
}

pub proof fn a_present_record_has_an_inclusion_proof(trie: Trie<Sample>, record: Sample) {
  claim if trie.has(record) {
    trie.proof_for(record) is :inclusion(inclusion)
      and trie.root().verify_inclusion(record, inclusion) succeeds
  }

  completeness.route_verifies(trie.tree, patricia.path_of(record))
}
