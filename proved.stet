// This file is only here for its proofs, and the package's users can't import it. Generic code is
// proved at the types that it's given, so the laws here are about a record with a part of each
// kind.

import ./keyed
import ./patricia { ExclusionProof, InclusionProof, Step, Trie }
import ./proofs/soundness
import ./proofs/completeness

pub type Share = u8 where it <= 100
pub type Tenure = vacant | leased(Text, u32)

pub data Sample {
  id: u64,
  name: Text,
  tags: List<Text>,
  corner: [u16; 2],
  share: Share?,
  tenure: Tenure,
  balance: Int,
  offsets: (i8, i16, i32),
  is_listed: Bool,
  grade: Char,
}

pub proof fn keys_are_equal_exactly_when_records_are(a: Sample, b: Sample) {
  claim (patricia.key(a) == patricia.key(b)) == (a == b)

  keyed.keys_diverge(a, b)
}

pub proof fn a_present_record_has_an_inclusion_proof(trie: Trie<Sample>, record: Sample) {
  claim if trie.has(record) {
    trie.proof_for(record) is :inclusion(inclusion)
      and trie.root().verify_inclusion(record, inclusion) succeeds
  }

  completeness.route_verifies(trie.tree, patricia.path_of(record))
}

// The one collision that could spoil it is between this record's path and the leaf's where it ends.
pub proof fn an_absent_record_has_an_exclusion_proof(trie: Trie<Sample>, record: Sample) {
  spec path = patricia.path_of(record)

  claim if not trie.has(record) {
    trie.proof_for(record) is :exclusion(exclusion)
      and (trie.root().verify_exclusion(record, exclusion) succeeds
        or soundness.suspects(trie.tree, exclusion.steps, path).collide())
  }

  completeness.route_verifies(trie.tree, path)
  soundness.verdict_is_right(trie.tree, trie.proof_for(record).steps(), path)
}

pub proof fn a_forged_proof_takes_a_collision(
  trie: Trie<Sample>,
  record: Sample,
  steps: List<Step>,
) {
  spec path = patricia.path_of(record)
  spec has_collision = soundness.suspects(trie.tree, steps, path).collide()

  claim if trie.root().verify_inclusion(record, InclusionProof { steps }) succeeds {
    trie.has(record) or has_collision
  }

  claim if trie.root().verify_exclusion(record, ExclusionProof { steps }) succeeds {
    not trie.has(record) or has_collision
  }

  soundness.verdict_is_right(trie.tree, steps, path)
}
