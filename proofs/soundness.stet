// Whoever gets the verifier to draw a wrong conclusion has found a SHA-256 collision.
//
// That some collision exists is true anyway, so `suspects` says which: it takes the first thing in
// the forged proof that isn't what the tree has there.

import ../keyed { Keyed }
import ../nibbles { Nibble }
import ../step { Step, hash_of, sha256_of }
import ../tree { Node, Tree, step_of }
import ../verifier { verdict }
import ./key_laws { Lawful }

pub spec data Suspects { claimed: List<u8> = [], real: List<u8> = [] }

pub spec fn Suspects.collide(self) -> Bool {
  @claimed != @real and sha256_of(@claimed) == sha256_of(@real)
}

pub spec fn Suspects.or_else(self, other: Suspects) -> Suspects {
  claim result.collide() == (@collide() or other.collide())

  if @collide() { self } else { other }
}

pub spec fn suspects(top: Tree, steps: [Step], path: List<Nibble>) -> Suspects {
  if top is some(node) { return suspects_below(node, steps, path) }
  if steps.first() is some(step) { keys_of(step, Step.empty) } else { Suspects {} }
}

spec fn suspects_below(node: Node, steps: [Step], path: List<Nibble>) -> Suspects {
  step = steps.first() else return Suspects {}
  if step != step_of(node.shape) { return keys_of(step, step_of(node.shape)) }
  match node.shape {
    :leaf(rest) => keys_of(path, rest)
    :extension(run, child) if run.is_prefix_of(path) =>
      suspects_below(child, steps[1..], path[run.size..])
    :branch(children) if path.size > 0 and children.get(path[0]) is some(some(child)) =>
      suspects_below(child, steps[1..], path[1..])
    else => Suspects {}
  }
}

pub spec fn keys_of<T: Keyed>(claimed: T, real: T) -> Suspects {
  opaque
  Suspects { claimed: claimed.encoding(), real: real.encoding() }
}

pub proof fn verdict_is_right(top: Tree, steps: [Step], path: List<Nibble>) {
  claim if verdict(hash_of(tree.top_step_of(top)), steps, path) is some(is_found) {
    is_found == tree.holds(top, path) or suspects(top, steps, path).collide()
  }

  if top is some(node) {
    verdict_is_right_below(node, steps, path)
  } else if steps.first() is some(step) {
    equal_or_collide(step, Step.empty)  // Only a collision can put anything in an empty trie.
  }
}

proof fn verdict_is_right_below(node: Node, steps: [Step], path: List<Nibble>) {
  claim if verdict(hash_of(step_of(node.shape)), steps, path) is some(is_found) {
    is_found == node.holds(path) or suspects_below(node, steps, path).collide()
  }

  if steps.first() is some(step) {
    equal_or_collide(step, step_of(node.shape))

    // A leaf's path is hashed too, which is a second place for a collision.
    if node.shape is :leaf(rest) { equal_or_collide(path, rest) }
    if node.shape is :extension(run, child) and run.is_prefix_of(path) {
      verdict_is_right_below(child, steps[1..], path[run.size..])
    }

    if node.shape is :branch(children) and path.size > 0 and children[path[0]] is some(child) {
      verdict_is_right_below(child, steps[1..], path[1..])
    }
  }
}

pub proof fn equal_or_collide<T: Lawful>(claimed: T, real: T) {
  claim if hash_of(claimed) == hash_of(real) {
    identical(claimed, real) or keys_of(claimed, real).collide()
  }

  key_laws.keys_follow_equality(claimed, real)
}
