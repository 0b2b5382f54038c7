// A step is a node with hashes in place of what's below it. It's what a node's digest is the hash
// of, and what a proof is made of.

import sha256
import ./keyed { Keyed }
import ./nibbles { Nibble }

pub type Digest = [u8; 32]

// A leaf has only the hash of its path. The path itself would give the leaf's record away to anyone
// whose query ended there.
pub type Step = empty | leaf(Digest) | extension(List<Nibble>, Digest) | branch(List<Digest?>)

// The spec's rule for a node. It's kept apart from the code that tests it, so that a slip shows.
pub spec fn Step.is_well_formed(self) -> Bool {
  if self is :extension(run, _) { return run.size > 0 }
  :branch(slots) = self else return true
  slots.size == 16 and any j in 0..16 {
    any i in 0..j { slots[i] is not none and slots[j] is not none }
  }
}

pub fn Step.is_compact(self) -> Bool {
  claim result == @is_well_formed()

  match self {
    :empty | :leaf(_) => true
    :extension(run, _) => not run.is_empty()
    :branch(digests) => digests.size == 16 and digests.count(digest => digest is not none) >= 2
  }
}

// Hashes a step or a path by its own canonical key, so that unequal ones never hash the same bytes.
pub fn hash<T: Keyed>(value: T) -> Digest {
  claim result == hash_of(value)

  sha256.sha256(keyed.key(value))
}

pub spec fn hash_of<T: Keyed>(value: T) -> Digest {
  opaque
  sha256_of(value.encoding())
}

// The `else` is for more bytes than any program can hold.
pub spec fn sha256_of(bytes: [u8]) -> Digest {
  if bytes.size <= 1 << 48 { sha256.sha256(bytes) } else { [0; 32] }
}
