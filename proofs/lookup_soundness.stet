// A lookup that's accepted stands for a proof of inclusion or of exclusion of each path that starts
// with its prefix. So what's known of those proofs carries over, under a trie's root or any other.

import ../lookup { LookupProof, accepts, ending }
import ../nibbles { Nibble }
import ../step { Digest, Step }
import ../tree { Tree, holds }
import ../verifier { link_of, verdict }
import ./completeness
import ./consistency
import ./soundness { Suspects }

// What a lookup stands for about one path: a proof of it, and where a collision could make that
// proof say that an absent path is there.
pub spec data Implied { steps: List<Step>, at_leaf: Suspects = Suspects {} }

// The lookup's own steps, and then those through the node that they lead to.
pub spec fn implied(
  root: Digest,
  shown: LookupProof,
  prefix: List<Nibble>,
  listed: Tree,
  path: List<Nibble>,
) -> Implied {
  :stop(_, rest) = ending(root, shown.steps, prefix) else return Implied { steps: shown.steps }
  depth = prefix.size - rest.size
  if depth > path.size { return Implied { steps: shown.steps } }
  below = reached(shown, listed, depth)
  route = tree.route(below, path[depth..])
  Implied { steps: shown.steps + route, at_leaf: soundness.suspects(below, route, path[depth..]) }
}

spec fn reached(shown: LookupProof, listed: Tree, depth: Int) -> Tree {
  if shown.other_leaf is some(other) { return tree.lone(other) }
  if listed is some(top) { Box.of(top.after(depth)) } else { none }
}

pub spec fn Implied.suspects_against(self, top: Tree, path: List<Nibble>) -> Suspects {
  @at_leaf.or_else(soundness.suspects(top, @steps, path))
}

pub spec fn Implied.suspects_beside(self, other: Implied) -> Suspects {
  @at_leaf.or_else(other.at_leaf).or_else(consistency.suspects(@steps, other.steps))
}

proof fn steps_go_the_same_way(
  root: Digest,
  steps: [Step],
  prefix: List<Nibble>,
  more: [Step],
  path: List<Nibble>,
) {
  require prefix.is_prefix_of(path)

  claim if ending(root, steps, prefix) is :gap { verdict(root, steps, path) == false }
  claim if ending(root, steps, prefix) is :stop(digest, rest) and more.first() is not some(:empty) {
    verdict(root, steps + more, path) == verdict(digest, more, path[prefix.size - rest.size..])
  }

  if steps.first() is some(step) and not lookup.is_spare(step, prefix) {
    prove link_of(step, path) == link_of(step, prefix)  // This is why spare steps are refused.
    if link_of(step, prefix) is some(link) {
      steps_go_the_same_way(link.digest, steps[1..], prefix[link.size..], more, path[link.size..])
    }
  }
}

pub proof fn only_matches_are_listed(
  root: Digest,
  shown: LookupProof,
  prefix: List<Nibble>,
  listed: Tree,
  path: List<Nibble>,
) {
  claim if accepts(root, shown, prefix, listed) and holds(listed, path) {
    prefix.is_prefix_of(path)
  }
}

pub proof fn implied_proof_verifies(
  root: Digest,
  shown: LookupProof,
  prefix: List<Nibble>,
  listed: Tree,
  path: List<Nibble>,
) {
  spec said = implied(root, shown, prefix, listed, path)

  claim if accepts(root, shown, prefix, listed) and prefix.is_prefix_of(path) {
    verdict(root, said.steps, path) is some(is_found)
      and (is_found == holds(listed, path) or said.at_leaf.collide())
  }

  if accepts(root, shown, prefix, listed) and prefix.is_prefix_of(path) {
    if ending(root, shown.steps, prefix) is :stop(digest, rest) {
      depth = prefix.size - rest.size
      below = reached(shown, listed, depth)
      route = tree.route(below, path[depth..])
      prove holds(below, path[depth..]) == holds(listed, path)  // Another leaf has no matches.
      steps_go_the_same_way(root, shown.steps, prefix, route, path)
      completeness.route_verifies(below, path[depth..])
      soundness.verdict_is_right(below, route, path[depth..])
    } else {
      steps_go_the_same_way(root, shown.steps, prefix, [], path)
    }
  }
}
