// Two trees that hold the same paths have the same digest.
//
// A node's least and greatest paths pin down its shape. They're equal for a leaf, differ at once
// for a branch, and for an extension first differ just after its run.

import ../nibbles { Nibble }
import ../tree { Node, Query, Tree, agree_on, hold_the_same, step_of }

pub proof fn same_paths_same_step(a: Tree, b: Tree) {
  require every query: Query { tree.holds(a, query.path) == tree.holds(b, query.path) }

  claim tree.top_step_of(a) == tree.top_step_of(b)

  if a is some(node) {
    query = Query { path: outer_path(node, false) }
    prove tree.holds(a, query.path) and tree.holds(b, query.path)
  }

  if b is some(node) {
    query = Query { path: outer_path(node, false) }
    prove tree.holds(b, query.path) and tree.holds(a, query.path)
  }

  if a is some(first) and b is some(second) {
    prove every query: Query { first.holds(query.path) == second.holds(query.path) } by {
      prove tree.holds(a, query.path) == tree.holds(b, query.path)
    }

    same_step(first, second)
  }
}

// The position of a branch's first child, or its last.
spec fn outer_slot(children: [Tree], is_last: Bool) -> Int {
  found = if is_last {
    children.find_last_where(child => child is not none)
  } else {
    children.find_where(child => child is not none)
  }

  found else 0
}

proof fn outer_slots_differ(children: [Tree]) {
  require children.count(child => child is not none) >= 2

  claim 0 <= outer_slot(children, false) < outer_slot(children, true) < children.size
  claim children[outer_slot(children, false)] is not none
  claim children[outer_slot(children, true)] is not none
}

// A node's least path, or its greatest.
pub spec fn outer_path(node: Node, is_last: Bool) -> List<Nibble> {
  claim node.holds(result)

  match node.shape {
    :leaf(rest) => rest
    :extension(run, child) => run + outer_path(child, is_last)
    :branch(children) => {
      proof outer_slots_differ(children)
      at = outer_slot(children, is_last)
      if children[at] is some(child) { [Nibble(at)] + outer_path(child, is_last) } else { [] }
    }
  }
}

pub proof fn paths_part_after_stem(node: Node) {
  spec low = outer_path(node, false)
  spec high = outer_path(node, true)
  spec at = node.stem().size

  claim node.shape is :leaf(_) or (at < low.size and at < high.size and low[at] != high[at])

  if node.shape is :extension(_, child) { paths_part_after_stem(child) }
}

proof fn stem_is_shared(a: Node, b: Node) {
  require hold_the_same(a, b)

  claim if b.shape is :leaf(_) { a.shape is :leaf(_) }
  claim b.stem().is_prefix_of(a.stem())

  low = outer_path(a, false)
  high = outer_path(a, true)
  agree_on(a, b, low)
  agree_on(a, b, high)
  paths_part_after_stem(a)
  prove b.stem().is_prefix_of(low) and b.stem().is_prefix_of(high) and a.stem().is_prefix_of(low)
}

pub proof fn same_step(a: Node, b: Node) {
  require hold_the_same(a, b)

  claim step_of(a.shape) == step_of(b.shape)

  stem_is_shared(a, b)
  stem_is_shared(b, a)
  if a.shape is :extension(run, child) and b.shape is :extension(_, other) {
    prove every query: Query { child.holds(query.path) == other.holds(query.path) } by {
      agree_on(a, b, run + query.path)
    }

    same_step(child, other)
  }

  if a.shape is :branch(children) and b.shape is :branch(others) {
    prove every at in 0..16 { tree.digest_in(children[at]) == tree.digest_in(others[at]) } by {
      if children[at] is some(child) { agree_on(a, b, [Nibble(at)] + outer_path(child, false)) }
      if others[at] is some(other) { agree_on(a, b, [Nibble(at)] + outer_path(other, false)) }
      if children[at] is some(child) and others[at] is some(other) {
        prove every query: Query { child.holds(query.path) == other.holds(query.path) } by {
          agree_on(a, b, [Nibble(at)] + query.path)
        }

        same_step(child, other)
      }
    }
  }
}
