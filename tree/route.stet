// Lists the steps along a path, which are its proof of inclusion or of exclusion.

part of tree

// The steps that come after this node's own, on the way to where the path ends or diverges.
pub spec fn Node.steps_below(self, path: [Nibble]) -> List<Step> {
  match @shape {
    :extension(run, child) if run.is_prefix_of(path) =>
      [step_of(child.shape)] + child.steps_below(path[run.size..])
    :branch(children) if path.size > 0 and children.get(path[0]) is some(some(child)) =>
      [step_of(child.shape)] + child.steps_below(path[1..])
    else => []
  }
}

pub spec fn route(tree: Tree, path: [Nibble]) -> List<Step> {
  if tree is some(top) { [step_of(top.shape)] + top.steps_below(path) } else { [:empty] }
}

// Returns the steps from the root to where the path ends or diverges.
pub fn steps_along(tree: Tree, path: [Nibble]) -> List<Step> {
  proved require is_hashed(tree)

  claim result == route(tree, path)

  some(top) = tree else return [:empty]
  var visit = Visit { node: top, rest: path }, steps: List<Step> = [top.step()]
  while visit.next() is some(next) {
    invariant visit.node.is_hashed()
    invariant steps + visit.node.steps_below(visit.rest) == route(tree, path)
    decreases visit.rest.size

    visit = next
    steps.push(visit.node.step())
  }

  steps
}
