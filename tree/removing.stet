// Takes a path out of a tree, and merges the nodes that it no longer needs.

part of tree

// Returns a tree that has every path but `path`. The nodes on the way down have to be hashed again.
// allow(deep-input): only a publisher calls it, on a tree of its own records.
pub fn without_path(take tree: Tree, path: [Nibble]) -> Tree {
  claim every query: Query {
    holds(result, query.path) == (query.path != path and holds(old tree, query.path))
  }

  claim leaf_count(result) == leaf_count(old tree) - if holds(old tree, path) { 1 } else { 0 }
  claim never panics except ["deep recursion"]
  claim terminates
  decreases path.size

  node = try take tree
  Node { shape, .. } = take node.value
  match take shape {
    :leaf(rest) => if rest == path { none } else { boxed(:leaf(rest)) }
    :extension(run, child) => {
      rest = path.strip_prefix(run) else return boxed(:extension(run, child))

      // Taking `rest` out of the child takes just `path` out of this node.
      prove every query: Query {
        (query.path == path) == (run.is_prefix_of(query.path) and query.path[run.size..] == rest)
      }

      lengthen_stem(run, try without_path(child, rest))
    }
    :branch(children) => {
      nibble = path.first() else return boxed(:branch(children))
      prove every query: Query {
        (query.path == path) == (query.path.first() == nibble and query.path[1..] == path[1..])
      }

      var shrunk = children
      shrunk[nibble] = without_path(shrunk[nibble].take(), path[1..])
      branch_or_only_child(shrunk)
    }
  }
}

// Returns the tree that has these children. A lone child takes its branch's place, since a branch
// of one would give the set a second root, and the verifier would reject each proof through it.
fn branch_or_only_child(take children: List<Tree>) -> Tree {
  proved require children.size == 16

  claim every query: Query {
    holds(result, query.path)
      == (query.path.size > 0 and holds((old children)[query.path[0]], query.path[1..]))
  }

  claim leaf_count(result) == (old children).sum(slot => leaf_count(slot))

  if children.count(child => child is not none) >= 2 { return boxed(:branch(children)) }
  at = try children.find_where(child => child is not none)
  lengthen_stem([Nibble(at)], try children[at].take())
}

// Puts a run of nibbles at the start of each of a node's paths. A leaf or an extension takes it
// into its own stem. A branch has none, so it gets an extension over it.
fn lengthen_stem(run: [Nibble], take node: Box<Node>) -> Box<Node> {
  claim every query: Query {
    result.holds(query.path)
      == (run.is_prefix_of(query.path) and (old node).holds(query.path[run.size..]))
  }

  Node { shape, cached, .. } = take node.value
  match take shape {
    :leaf(rest) => boxed(:leaf(run + rest))
    :extension(rest, child) => boxed(:extension(run + rest, child))
    :branch(children) => extension_over(run, Box.of(Node { shape: :branch(children), cached }))
  }
}
