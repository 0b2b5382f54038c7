// Proves which of a trie's paths start with a prefix. They're just the paths below one node, so a
// proof only leads to that node's digest, and the verifier works that out again from the records.

import bytes { Bytes }
import json { Json }
import ./nibbles { Nibble }
import ./step { Digest, Step, hash, hash_of }
import ./tree { Node, Tree, Visit, step_of }
import ./verifier { flaw_in, link_of }

// The steps go down from the root, and stop above the first node whose records all match, or at the
// one where the question's path leaves the trie. If that's a leaf, a hash can't show that it
// doesn't match, so `other_leaf` has the rest of its path in place of its step.
pub data LookupProof { steps: List<Step>, other_leaf: List<Nibble>? = none }

LookupProof is Json, Bytes

// Why a lookup wasn't accepted. It's apart from Rejection, which callers may match case by case.
pub table LookupRejection | reason: Str {
  wrong_hash              | "a step doesn't have the hash that the root or the step before it gives"
  malformed_step          | "a step isn't a node that a trie can have"
  too_many_steps          | "the proof shows more of the trie than the question needs"
  record_doesnt_match     | "a record in the list doesn't match the question"
  repeated_record         | "the list has the same record twice"
  wrong_list              | "the proof doesn't show that the list is all of the matches and no others"
}

LookupRejection is Shown {
  fn text(self) -> Text { @reason }
}

// ## The publisher's side

// Whether a prefix goes no further than this node, and the node has no step in its proof.
pub spec fn lands_on(node: Node, prefix: [Nibble]) -> Bool {
  prefix.is_prefix_of(node.stem()) or node.shape is :leaf(_)
}

pub spec data Landing { node: Node, rest: List<Nibble> }

// The node that a prefix lands on and what's left of it there, or none if it leaves the tree first.
pub spec fn landing(node: Node, prefix: [Nibble]) -> Landing? {
  claim if result is some(at) {
    lands_on(at.node, at.rest)
      and at.rest.size <= prefix.size
      and at.rest == prefix[prefix.size - at.rest.size..]
  }

  if lands_on(node, prefix) { return Landing { node, rest: prefix } }
  match node.shape {
    :extension(run, child) if run.is_prefix_of(prefix) => landing(child, prefix[run.size..])
    :branch(children) if children[prefix[0]] is some(child) => landing(child, prefix[1..])
    else => none
  }
}

pub spec fn steps_above(node: Node, prefix: [Nibble]) -> List<Step> {
  if lands_on(node, prefix) { return [] }
  below = match node.shape {
    :extension(run, child) if run.is_prefix_of(prefix) => steps_above(child, prefix[run.size..])
    :branch(children) if children[prefix[0]] is some(child) => steps_above(child, prefix[1..])
    else => []
  }

  [step_of(node.shape)] + below
}

pub spec fn is_proof_along(shown: LookupProof, top: Tree, prefix: [Nibble]) -> Bool {
  some(node) = top else return shown.steps == [Step.empty] and shown.other_leaf is none
  shown.steps == steps_above(node, prefix)
    and if landing(node, prefix) is some(at) and not at.rest.is_prefix_of(at.node.stem()) {
      shown.other_leaf is some(other) and other == at.node.stem()
    } else {
      shown.other_leaf is none
    }
}

pub fn proof_along(top: Tree, prefix: [Nibble]) -> LookupProof {
  proved require tree.is_hashed(top)

  claim is_proof_along(result, top, prefix)

  some(node) = top else return LookupProof { steps: [:empty] }
  var visit = Visit { node, rest: prefix }, steps = List<Step>()
  while not visit.node.stem().starts_with(visit.rest) {
    invariant visit.node.is_hashed()
    invariant steps + steps_above(visit.node, visit.rest) == steps_above(node, prefix)
    invariant identical(landing(visit.node, visit.rest), landing(node, prefix))
    decreases visit.rest.size

    if visit.node.shape is :leaf(other) { return LookupProof { steps, other_leaf: other } }
    steps.push(visit.node.step())
    visit = visit.next() else return LookupProof { steps }
  }

  LookupProof { steps }
}

// ## The verifier's side

// Where the steps take a prefix: nowhere, out of the trie, or to a node with some of it left.
pub spec type Ending = broken | gap | stop(Digest, List<Nibble>)

pub spec fn ending(expected: Digest, steps: [Step], prefix: [Nibble]) -> Ending {
  claim if result is :stop(_, rest) {
    rest.size <= prefix.size and rest == prefix[prefix.size - rest.size..]
  }

  step = steps.first() else return :stop(expected, prefix)
  if hash_of(step) != expected or not step.is_well_formed() or is_spare(step, prefix) {
    return :broken
  }

  link = link_of(step, prefix) else return if steps.size > 1 { :broken } else { :gap }
  if steps.get(1) is some(:empty) { return :broken }
  ending(link.digest, steps[1..], prefix[link.size..])
}

pub spec fn accepts(root: Digest, shown: LookupProof, prefix: [Nibble], listed: Tree) -> Bool {
  match ending(root, shown.steps, prefix) {
    :broken => false
    :gap => shown.other_leaf is none and listed is none
    :stop(digest, rest) => if shown.other_leaf is some(other) {
      listed is none
        and not rest.is_prefix_of(other)
        and digest == hash_of(Step.leaf(hash_of(other)))
    } else {
      listed is some(top)
        and prefix.is_prefix_of(top.stem())
        and digest == hash_of(step_of(top.after(prefix.size - rest.size).shape))
    }
  }
}

// Fails unless the proof shows that `listed` has just the root's paths that start with the prefix.
pub fn check(root: Digest, shown: LookupProof, prefix: [Nibble], listed: Tree)
    fails LookupRejection {
  proved require tree.is_hashed(listed)

  claim succeeds == accepts(root, shown, prefix, listed)

  if listed is some(top) and not top.stem().starts_with(prefix) { fail :record_doesnt_match }
  stop = find_stop(root, shown.steps, prefix) else {
    if shown.other_leaf is not none { fail :too_many_steps }
    if listed is not none { fail :wrong_list }
    return
  }

  if shown.other_leaf is some(other) {
    if hash(Step.leaf(hash(other))) != stop.digest { fail :wrong_hash }
    if other.starts_with(stop.rest) or listed is not none { fail :wrong_list }
  } else {
    some(top) = listed else fail :wrong_list
    if top.digest_after(prefix.size - stop.rest.size) != stop.digest { fail :wrong_list }
  }
}

// The node that a proof's steps lead to, and the part of the prefix that's left on reaching it.
data Stop { digest: Digest, rest: [Nibble] }

// Returns none if the prefix leaves the trie at the last step.
fn find_stop(root: Digest, steps: [Step], prefix: [Nibble]) -> Stop? fails LookupRejection {
  claim match ending(root, steps, prefix) {
    :broken => fails
    :gap => succeeds and result is none
    :stop(digest, rest) =>
      succeeds and result is some(stop) and stop.digest == digest and stop.rest == rest
  }

  claim if succeeds {
    every step in steps { step.is_well_formed() }
  }

  claim never panics
  claim terminates

  var stop = Stop { digest: root, rest: prefix }
  for at, step in steps {
    invariant ending(root, steps, prefix)
      == if at > 0 and steps.get(at) is some(:empty) {
        :broken
      } else {
        ending(stop.digest, steps[at..], stop.rest)
      }

    match flaw_in(step, stop.digest, is_top: at == 0) {
      some(:wrong_hash) => fail :wrong_hash
      some(:malformed_step) => fail :malformed_step
      none => {}
    }

    if is_spare(step, stop.rest) { fail :too_many_steps }
    link = link_of(step, stop.rest) else {
      if at + 1 < steps.size { fail :too_many_steps }
      return none
    }

    stop = Stop { digest: link.digest, rest: stop.rest[link.size..] }
  }

  stop
}

// Whether the step may have only matches below it. A prefix that ended there would have no link,
// and so would seem to leave the trie.
pub fn is_spare(step: Step, rest: [Nibble]) -> Bool {
  match step {
    :empty => false
    :leaf(_) => true
    :extension(run, _) => run.starts_with(rest)
    :branch(_) => rest.is_empty()
  }
}
