// Adds a path to a tree. A cursor goes to the node where the path leaves it, and only that node is
// reshaped.

part of tree

// Whether one is the other with some nibbles added.
pub spec fn nest(a: [Nibble], b: [Nibble]) -> Bool {
  a != b and (a.is_prefix_of(b) or b.is_prefix_of(a))
}

// Whether the path stops above this node's leaves, or is its own path with some added to its end.
pub spec fn Node.overlaps(self, path: [Nibble]) -> Bool {
  path.is_prefix_of(@stem()) or (@shape is :leaf(rest) and rest.is_prefix_of(path))
}

// Adds a path, and returns false if it was already there. The cursor stays where the path left the
// tree, since the next one often starts the same way.
pub fn Cursor.add(edit self, path: [Nibble]) -> Bool {
  spec is_apart = every query: Query {
    if (old self).holds(query.path) { not nest(query.path, path) }
  }

  claim result == not (old self).holds(path)
  claim every query: Query {
    @holds(query.path) == (query.path == path or (old self).holds(query.path))
  }

  claim @leaf_count() == (old self).leaf_count() + if result { 1 } else { 0 }
  claim if is_apart { paths_overlap never called }
  claim never panics except [paths_overlap]
  claim terminates

  @follow(path)
  rest = path[@trail.size..]
  if has(@here, rest) { return false }
  proof if @here is some(node) and node.overlaps(rest) {
    other = Query { path: @trail + outer_path(node, false) }
    prove (old self).holds(other.path) and nest(other.path, path)
  }

  @here = add_at_top(@here.take(), rest)
  true
}

// Adds a leaf for a path that leaves the tree at its top node. It never goes further down.
fn add_at_top(take tree: Tree, path: [Nibble]) -> Box<Node> {
  proved require not holds(tree, path)
  proved require if tree is some(top) { Visit { node: top, rest: path }.next() is none }

  claim every query: Query {
    result.holds(query.path) == (query.path == path or holds(old tree, query.path))
  }

  claim result.leaf_count() == leaf_count(old tree) + 1
  claim if (old tree)?.shape is some(:branch(_)) { result.shape is :branch(_) }
  claim if not (old tree is some(top) and top.overlaps(path)) { paths_overlap never called }
  claim never panics except [paths_overlap]

  node = take tree else return boxed(:leaf(copy path))
  Node { shape, .. } = take node.value
  match take shape {
    :leaf(rest) => {
      at = first_difference(path, rest)
      fork(path, at, rest[at], boxed(:leaf(copy rest[at + 1..])))
    }
    :extension(run, child) => {
      at = first_difference(path, run)
      fork(path, at, run[at], extension_over(run[at + 1..], child))
    }
    :branch(children) => {
      nibble = path.first() else paths_overlap()
      var grown = children
      grown[nibble] = boxed(:leaf(copy path[1..]))
      boxed(:branch(grown))
    }
  }
}

fn first_difference(a: [Nibble], b: [Nibble]) -> Size {
  claim result < a.size and result < b.size and a[..result] == b[..result]
  claim a[result] != b[result]

  at = nibbles.shared_size(a, b)
  if at == a.size or at == b.size { paths_overlap() }
  at
}

pub fn paths_overlap() -> never { panic("no key of a type is the start of another") }

// Returns a tree that follows `path` up to `at`, and there branches into the rest of it and
// `other`.
fn fork(path: [Nibble], at: Size, other_nibble: Nibble, take other: Box<Node>) -> Box<Node> {
  require at < path.size, path[at] != other_nibble

  var children = List<Tree>.filled(16, none)
  children[path[at]] = boxed(:leaf(copy path[at + 1..]))
  children[other_nibble] = other
  extension_over(path[..at], boxed(:branch(children)))
}
