// The verifier accepts the steps that a tree gives for any path, and draws the right conclusion.

import ../nibbles { Nibble }
import ../step { hash_of }
import ../tree { Node, Tree, step_of }
import ../verifier { verdict }

pub proof fn route_verifies(top: Tree, path: List<Nibble>) {
  spec found = verdict(hash_of(tree.top_step_of(top)), tree.route(top, path), path)

  claim found is not none
  claim if tree.holds(top, path) { found == true }

  if top is some(node) { steps_verify(node, path) }
}

proof fn steps_verify(node: Node, path: List<Nibble>) {
  spec own = step_of(node.shape)
  spec found = verdict(hash_of(own), [own] + node.steps_below(path), path)

  claim found is not none
  claim if node.holds(path) { found == true }

  prove own.is_compact()
  if node.shape is :extension(run, child) and run.is_prefix_of(path) {
    steps_verify(child, path[run.size..])
  }

  if node.shape is :branch(children) and path.size > 0 and children[path[0]] is some(child) {
    steps_verify(child, path[1..])
  }
}
