// Whoever gets two different proofs of one path past the verifier has found a SHA-256 collision.
// This holds under any root, whether or not a trie has it.

import ../nibbles { Nibble }
import ../step { Digest, Step }
import ../verifier { link_of, verdict }
import ./soundness { Suspects, equal_or_collide, keys_of }

// The first two steps that differ.
pub spec fn suspects(a: [Step], b: [Step]) -> Suspects {
  first = a.first() else return Suspects {}
  second = b.first() else return Suspects {}
  if first == second { suspects(a[1..], b[1..]) } else { keys_of(first, second) }
}

pub proof fn only_one_proof_verifies(root: Digest, a: [Step], b: [Step], path: List<Nibble>) {
  claim if verdict(root, a, path) is not none and verdict(root, b, path) is not none {
    a == b or suspects(a, b).collide()
  }

  if a.first() is some(first) and b.first() is some(second) {
    equal_or_collide(first, second)
    if link_of(first, path) is some(link) {
      only_one_proof_verifies(link.digest, a[1..], b[1..], path[link.size..])
    }
  }
}
