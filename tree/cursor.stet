// Walks up and down a tree while changing it. The nodes above are kept in a list, and not on the
// stack, since whoever sends a lookup's list chooses how deep its tree is.
// Adding and hashing both go by a cursor.

part of tree

// A tree that has been taken apart on the way down to `here`. `trail` is the nibbles that lead
// there.
pub type Cursor { above: List<Parent>, trail: List<Nibble>, here: Tree }
  claim @trail == trail_of(@above)
  claim every parent in @above { parent.is_in_normal_form() }
  claim every at in 1..@above.size {
    @above[at - 1] is :branch(_, _) or @above[at] is :branch(_, _)
  }
  claim if @above.last() is some(parent) {
    @here is some(node) and (parent is :branch(_, _) or node.shape is :branch(_))
  }

// A node without the child that the cursor went down to. A branch says which slot that was in.
type Parent = extension(List<Nibble>) | branch(List<Tree>, Nibble)

spec fn Parent.is_in_normal_form(self) -> Bool {
  match self {
    :extension(run) => run.size > 0
    :branch(others, nibble) =>
      others.size == 16 and others[nibble] is none and others.count(slot => slot is not none) >= 1
  }
}

spec fn Parent.holds(self, path: [Nibble]) -> Bool {
  self is :branch(others, _)
    and path.size > 0
    and others.get(path[0]) is some(slot)
    and holds(slot, path[1..])
}

spec fn Parent.leaf_count(self) -> Int {
  if self is :branch(others, _) { others.sum(slot => leaf_count(slot)) } else { 0 }
}

spec fn trail_of(above: [Parent]) -> List<Nibble> {
  last = above.last() else return []
  trail_of(above[..above.size - 1]) + match last {
    :extension(run) => run
    :branch(_, nibble) => [nibble]
  }
}

// Whether the path is below one of the parents' other children.
spec fn holds_aside(above: [Parent], path: [Nibble]) -> Bool {
  claim if result and every parent in above { parent.is_in_normal_form() } {
    not trail_of(above).is_prefix_of(path)
  }

  last = above.last() else return false
  higher = above[..above.size - 1]
  trail = trail_of(higher)
  holds_aside(higher, path) or (trail.is_prefix_of(path) and last.holds(path[trail.size..]))
}

// These two are about the whole tree, wherever the cursor is in it.
pub spec fn Cursor.holds(self, path: [Nibble]) -> Bool {
  holds_aside(@above, path) or (@trail.is_prefix_of(path) and holds(@here, path[@trail.size..]))
}

pub spec fn Cursor.leaf_count(self) -> Int {
  @above.sum(parent => parent.leaf_count()) + leaf_count(@here)
}

// Starts at the top of the tree.
pub fn Cursor.new(take tree: Tree) -> Cursor {
  claim every query: Query { result.holds(query.path) == holds(old tree, query.path) }
  claim result.leaf_count() == leaf_count(old tree)

  Cursor { above: [], trail: [], here: tree }
}

// Goes to the node where the path ends or diverges.
fn Cursor.follow(edit self, path: [Nibble]) {
  claim @trail.is_prefix_of(path)
  claim if @here is some(node) { Visit { node, rest: path[@trail.size..] }.next() is none }
  claim every query: Query { @holds(query.path) == (old self).holds(query.path) }
  claim @leaf_count() == (old self).leaf_count()

  shared = nibbles.shared_size(path, @trail)
  while @trail.size > shared {
    invariant @trail.is_prefix_of(old @trail)
    invariant every query: Query { @holds(query.path) == (old self).holds(query.path) }
    invariant @leaf_count() == (old self).leaf_count()
    decreases @above.size

    @up()
  }

  while @here is some(node) and Visit { node, rest: path[@trail.size..] }.next() is not none {
    invariant @trail.is_prefix_of(path)
    invariant every query: Query { @holds(query.path) == (old self).holds(query.path) }
    invariant @leaf_count() == (old self).leaf_count()
    decreases path.size - @trail.size

    @down(path[@trail.size])
  }
}

// Goes to the child that the nibble leads to. An extension has only one.
fn Cursor.down(edit self, nibble: Nibble) {
  proved require @here is some(node) and node.child(nibble) is not none

  claim every query: Query { @holds(query.path) == (old self).holds(query.path) }
  claim @leaf_count() == (old self).leaf_count()
  claim if not is_hashed(@here) { @moves_left() < (old self).moves_left() }

  node = @here.take() else panic("there's a node to go down from")
  Node { shape, .. } = take node.value
  match take shape {
    :leaf(_) => panic("a leaf has no child")
    :extension(run, child) => {
      @trail.extend(run)
      @above.push(:extension(run))
      @here = child
    }
    :branch(children) => {
      var others = children
      @trail.push(nibble)
      @here = others[nibble].take()
      @above.push(:branch(others, nibble))
    }
  }
}

fn Node.child(self, nibble: Nibble) -> read Node? {
  match @shape {
    :leaf(_) => none
    :extension(_, child) => child.value
    :branch(children) => (try children[nibble]).value
  }
}

// Puts the last parent together again, and goes to it.
fn Cursor.up(edit self) {
  proved require @above.size > 0

  claim every query: Query { @holds(query.path) == (old self).holds(query.path) }
  claim @leaf_count() == (old self).leaf_count()
  claim if is_hashed(old @here) { @moves_left() < (old self).moves_left() }

  parent = @above.pop() else panic("there's a parent to go up to")
  child = @here.take() else panic("a parent has a child")
  match take parent {
    :extension(run) => {
      @trail.truncate(@trail.size - run.size)
      @here = boxed(:extension(run, child))
    }
    :branch(others, nibble) => {
      var children = others
      children[nibble] = child
      @trail.truncate(@trail.size - 1)
      @here = boxed(:branch(children))
    }
  }
}
