// The verifier accepts a tree's own lookup proof, with the paths that start with its prefix.
//
// Those are the paths of the node that the prefix lands on. One set of paths has just one tree, so
// the verifier's tree has that node's digest.

import ../lookup { LookupProof, accepts, ending, is_proof_along, landing, lands_on, steps_above }
import ../nibbles { Nibble }
import ../step { hash_of }
import ../tree { Node, Query, Tree, holds, step_of }
import ./uniqueness { outer_path }

pub spec fn has_just_the_matches(listed: Tree, top: Tree, prefix: [Nibble]) -> Bool {
  every query: Query {
    holds(listed, query.path) == (holds(top, query.path) and prefix.is_prefix_of(query.path))
  }
}

proof fn is_listed_if_it_matches(listed: Tree, top: Tree, prefix: [Nibble], path: [Nibble]) {
  require has_just_the_matches(listed, top, prefix)

  claim holds(listed, path) == (holds(top, path) and prefix.is_prefix_of(path))
}

pub proof fn own_proof_is_accepted(
  top: Tree,
  shown: LookupProof,
  prefix: List<Nibble>,
  listed: Tree,
) {
  claim if is_proof_along(shown, top, prefix) and has_just_the_matches(listed, top, prefix) {
    accepts(hash_of(tree.top_step_of(top)), shown, prefix, listed)
  }

  if has_just_the_matches(listed, top, prefix) {
    // If the prefix lands on no matches, then nothing is listed.
    if listed is some(first) {
      path = outer_path(first, false)
      is_listed_if_it_matches(listed, top, prefix, path)
      if top is some(node) { matches_are_below_the_landing(node, prefix, path) }
    }

    if top is some(node) {
      steps_lead_to_the_landing(node, prefix)
      if landing(node, prefix) is some(at) and at.rest.is_prefix_of(at.node.stem()) {
        list_gives_the_landing(top, node, prefix, at.node, prefix.size - at.rest.size, listed)
      }
    }
  }
}

proof fn steps_lead_to_the_landing(node: Node, prefix: List<Nibble>) {
  spec end = ending(hash_of(step_of(node.shape)), steps_above(node, prefix), prefix)

  claim if landing(node, prefix) is some(at) {
    end is :stop(digest, rest) and digest == hash_of(step_of(at.node.shape)) and rest == at.rest
  } else {
    end is :gap
  }

  prove step_of(node.shape).is_compact()
  if not lands_on(node, prefix) {
    if node.shape is :extension(run, child) and run.is_prefix_of(prefix) {
      steps_lead_to_the_landing(child, prefix[run.size..])
    }

    if node.shape is :branch(children) and children[prefix[0]] is some(child) {
      steps_lead_to_the_landing(child, prefix[1..])
    }
  }
}

proof fn matches_are_below_the_landing(node: Node, prefix: [Nibble], path: [Nibble]) {
  require prefix.is_prefix_of(path)

  claim node.holds(path)
    == (landing(node, prefix) is some(at) and at.node.holds(path[prefix.size - at.rest.size..]))

  if not lands_on(node, prefix) {
    if node.shape is :extension(run, child) and run.is_prefix_of(prefix) {
      matches_are_below_the_landing(child, prefix[run.size..], path[run.size..])
    }

    if node.shape is :branch(children) and children[prefix[0]] is some(child) {
      matches_are_below_the_landing(child, prefix[1..], path[1..])
    }
  }
}

proof fn list_gives_the_landing(
  top: Tree,
  node: Node,
  prefix: List<Nibble>,
  below: Node,
  depth: Int,
  listed: Tree,
) {
  require top is some(own) and identical(own.value, node)
  require has_just_the_matches(listed, top, prefix)
  require landing(node, prefix) is some(at)
    and identical(at.node, below)
    and depth == prefix.size - at.rest.size
    and at.rest.is_prefix_of(below.stem())

  claim listed is some(first)
    and prefix.is_prefix_of(first.stem())
    and step_of(first.after(depth).shape) == step_of(below.shape)

  prove every query: Query {
    holds(listed, prefix[..depth] + query.path) == below.holds(query.path)
  } by {
    path = prefix[..depth] + query.path
    if prefix.is_prefix_of(path) { matches_are_below_the_landing(node, prefix, path) }
  }

  one = Query { path: outer_path(below, false) }
  prove holds(listed, prefix[..depth] + one.path)
  if listed is some(first) {
    // Its least and greatest paths both start with the prefix, and they part where its stem ends.
    is_listed_if_it_matches(listed, top, prefix, outer_path(first, false))
    is_listed_if_it_matches(listed, top, prefix, outer_path(first, true))
    uniqueness.paths_part_after_stem(first)

    prove every query: Query {
      first.after(depth).holds(query.path) == below.holds(query.path)
    }

    uniqueness.same_step(first.after(depth), below)
  }
}
