// Follows a path down a proof's steps, knowing only the root's digest.

import ./nibbles { Nibble }
import ./step { Digest, Step, hash, hash_of }

// Why a proof wasn't accepted.
pub table Rejection | reason: Str {
  wrong_hash        | "a step doesn't have the hash that the root or the step before it gives"
  malformed_step    | "a step isn't a node that a trie can have"
  too_few_steps     | "the proof stops before the record's path does"
  too_many_steps    | "the proof goes on after the record's path has ended"
  record_is_absent  | "the proof shows that the record isn't in the set"
  record_is_present | "the proof shows that the record is in the set"
}

Rejection is Shown {
  fn text(self) -> Text { @reason }
}

// An absent record's path ends at an empty trie or at a branch's empty slot, or else it diverges
// from an extension or a leaf.
pub type Obstacle = empty_trie | empty_slot | other_extension | other_leaf

// Where an absent record's path leaves the trie. `depth` counts the nibbles of its key that the
// proof shows to be in the trie.
pub data Gap { obstacle: Obstacle, depth: Size }

// Whether the steps show that the path is there, or none if they show nothing.
pub spec fn verdict(expected: Digest, steps: [Step], path: [Nibble]) -> Bool? {
  step = try steps.first()
  if hash_of(step) != expected or not step.is_compact() { return none }
  if link_of(step, path) is some(link) {
    if steps.get(1) is some(:empty) { return none }
    return verdict(link.digest, steps[1..], path[link.size..])
  }

  if steps.size > 1 { return none }
  step is :leaf(digest) and digest == hash_of<List<Nibble>>(path)
}

// What can be wrong with one step, in any kind of proof. Each kind has its own type of rejection.
pub type Flaw = wrong_hash | malformed_step

// Checks a step against the digest that the root or the step before it gives.
pub fn flaw_in(step: Step, expected: Digest, is_top: Bool) -> Flaw? {
  if hash(step) != expected { return :wrong_hash }
  if not step.is_compact() { return :malformed_step }

  // Only a whole trie can be empty. An empty child would be reported as an empty set.
  if step is :empty and not is_top { return :malformed_step }
  none
}

// The node that a path goes on to, and how many nibbles that takes.
pub data Link { digest: Digest, size: Size }

pub fn link_of(step: Step, path: [Nibble]) -> Link? {
  claim if result is some(link) { link.size <= path.size }

  match step {
    :empty | :leaf(_) => none
    :extension(run, digest) => if path.starts_with(run) {
      Link { digest, size: run.size }
    } else {
      none
    }
    :branch(digests) => Link { digest: try (try digests.get(try path.first())), size: 1 }
  }
}

// Returns where the path leaves the trie, or none if it's in it.
pub fn find_gap(root: Digest, steps: [Step], path: [Nibble]) -> Gap? fails Rejection {
  claim verdict(root, steps, path) == if succeeds { some(result is none) } else { none }
  claim if succeeds {
    every step in steps { step.is_well_formed() }
  }

  claim if succeeds and result is some(gap) and gap.obstacle is :empty_trie {
    root == hash_of(Step.empty)
  }

  claim never panics
  claim terminates

  var expected = root, depth: Size = 0
  for at, step in steps {
    invariant verdict(root, steps, path)
      == if at > 0 and steps.get(at) is some(:empty) {
        none
      } else {
        verdict(expected, steps[at..], path[depth..])
      }

    match flaw_in(step, expected, is_top: at == 0) {
      some(:wrong_hash) => fail :wrong_hash
      some(:malformed_step) => fail :malformed_step
      none => {}
    }

    link = link_of(step, path[depth..]) else {
      if at + 1 < steps.size { fail :too_many_steps }
      return gap_at(step, path, depth)
    }

    expected = link.digest
    depth += link.size
  }

  fail :too_few_steps
}

fn gap_at(last: Step, path: [Nibble], depth: Size) -> Gap? {
  require depth <= path.size

  rest = path[depth..]
  match last {
    :empty => Gap { obstacle: :empty_trie, depth }
    :branch(_) => Gap { obstacle: :empty_slot, depth }
    :extension(run, _) => Gap {
      obstacle: :other_extension,
      depth: depth + rest.common_prefix(run).size,
    }
    :leaf(digest) => if digest == hash<List<Nibble>>(copy rest) {
      none
    } else {
      Gap { obstacle: :other_leaf, depth }
    }
  }
}
