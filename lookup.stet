// Proves which of a trie's paths start with a prefix. They're just the paths below one node, so a
// proof only leads to that node's digest, and the verifier works that out again from the records.

import bytes { Bytes }
import json { Json }
import ./nibbles { Nibble }
import ./step { Step }
import ./tree { Tree, Visit }

// The steps go down from the root, and stop above the first node whose records all match, or at the
// one where the question's path leaves the trie. If that's a leaf, a hash can't show that it
// doesn't match, so `other_leaf` has the rest of its path in place of its step.
pub data LookupProof { steps: List<Step>, other_leaf: List<Nibble>? = none }

LookupProof is Json, Bytes

pub fn proof_along(top: Tree, prefix: [Nibble]) -> LookupProof {
  some(node) = top else return LookupProof { steps: [:empty] }
  var visit = Visit { node, rest: prefix }, steps = List<Step>()
  while not visit.node.stem().starts_with(visit.rest) {
    decreases visit.rest.size

    if visit.node.shape is :leaf(other) { return LookupProof { steps, other_leaf: other } }
    steps.push(visit.node.step())
    visit = visit.next() else break
  }

  LookupProof { steps }
}
