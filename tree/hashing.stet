// Works out nodes' digests and caches them. A tree is hashed after each change, so that reading a
// digest never goes down it.

part of tree

// ## Reading digests

// Whether every node has its digest, so that reading one never goes down the tree.
pub spec fn is_hashed(tree: Tree) -> Bool {
  if tree is some(top) { top.is_hashed() } else { true }
}

pub spec fn Node.is_hashed(self) -> Bool { @cached is not none }

spec fn has_hashed_children(shape: Shape) -> Bool {
  match shape {
    :leaf(_) => true
    :extension(_, child) => child.is_hashed()
    :branch(children) => every slot in children { is_hashed(slot) }
  }
}

pub spec fn top_step_of(tree: Tree) -> Step {
  if tree is some(top) { step_of(top.shape) } else { :empty }
}

pub spec fn step_of(shape: Shape) -> Step {
  match shape {
    :leaf(rest) => :leaf(hash_of(rest))
    :extension(run, child) => :extension(run, hash_of(step_of(child.shape)))
    :branch(children) => :branch(children.map(slot => digest_in(slot)))
  }
}

pub spec fn digest_in(slot: Tree) -> Digest? {
  if slot is some(child) { hash_of(step_of(child.shape)) } else { none }
}

pub fn root_digest(tree: Tree) -> Digest {
  proved require is_hashed(tree)

  claim result == hash_of(top_step_of(tree))

  if tree is some(top) { top.digest() } else { hash(Step.empty) }
}

fn Node.digest(self) -> Digest {
  proved require @is_hashed()

  claim result == hash_of(step_of(@shape))
  claim never panics

  @cached else panic("a node is hashed before its digest is read")
}

pub fn Node.step(self) -> Step {
  proved require has_hashed_children(@shape)

  claim result == step_of(@shape)

  match @shape {
    :leaf(rest) => :leaf(@cached_rest else hash(rest))
    :extension(run, child) => :extension(run, child.digest())
    :branch(children) => :branch(children.map(slot => slot.map(child => child.digest())))
  }
}

// The node as it would be `depth` nibbles down a larger tree, where the nodes above it would spell
// that much of its stem.
pub spec fn Node.after(self, depth: Int) -> Node {
  if not 0 < depth <= @stem().size { return self }
  match @shape {
    :leaf(rest) => Node { shape: :leaf(rest[depth..]) }
    :extension(_, child) if depth == @stem().size => child.value
    :extension(run, child) => Node { shape: :extension(run[depth..], child) }
    :branch(_) => self
  }
}

pub fn Node.digest_after(self, depth: Int) -> Digest {
  require 0 <= depth <= @stem().size
  proved require @is_hashed()

  claim result == hash_of(step_of(@after(depth).shape))

  match @shape {
    :leaf(rest) => hash(Step.leaf(hash<List<Nibble>>(copy rest[depth..])))
    :extension(run, child) if depth == run.size => child.digest()
    :extension(run, child) => hash(Step.extension(copy run[depth..], child.digest()))
    :branch(_) => @digest()
  }
}

// ## Hashing what has changed

// Returns the same tree, with a digest for each node that had none.
pub fn hashed(take tree: Tree) -> Tree {
  claim is_hashed(result)
  claim every query: Query { holds(result, query.path) == holds(old tree, query.path) }
  claim leaf_count(result) == leaf_count(old tree)

  Cursor(tree).into_hashed_tree()
}

// Hashes the nodes that have changed, from the bottom up, and returns the whole tree.
pub fn Cursor.into_hashed_tree(take self) -> Tree {
  claim is_hashed(result)
  claim every query: Query { holds(result, query.path) == (old self).holds(query.path) }
  claim leaf_count(result) == (old self).leaf_count()
  claim terminates

  var cursor = take self
  while edit cursor.here is some(node) {
    invariant every query: Query { cursor.holds(query.path) == (old self).holds(query.path) }
    invariant cursor.leaf_count() == (old self).leaf_count()
    decreases cursor.moves_left()

    if node.way_to_unhashed_child() is some(nibble) {
      cursor.down(nibble)
      continue
    }

    node.cache_digests()
    if cursor.above.is_empty() { break }
    cursor.up()
  }

  take cursor.here
}

fn Node.way_to_unhashed_child(self) -> Nibble? {
  claim if result is some(nibble) {
    @child(nibble) is some(child) and child.cached is none
  } else {
    has_hashed_children(@shape)
  }

  match @shape {
    :leaf(_) => none
    :extension(run, child) => if child.cached is none { run[0] } else { none }
    :branch(children) =>
      Nibble(try children.find_where(slot => slot is some(child) and child.cached is none))
  }
}

fn Node.cache_digests(edit self) {
  proved require has_hashed_children(@shape)

  claim @is_hashed() and identical(@shape, old @shape)

  if @cached is not none { return }
  if @shape is :leaf(rest) { @cached_rest = hash(rest) }
  @cached = hash(@step())
}

// Hashing goes down to each unhashed node once, and up from it once.
spec fn Cursor.moves_left(self) -> Int {
  @above.sum(parent => parent.moves_left())
    + if @here is some(node) { node.moves_below() } else { 0 }
}

spec fn Parent.moves_left(self) -> Int {
  claim result >= 1

  1 + if self is :branch(others, _) { others.sum(slot => moves_into(slot)) } else { 0 }
}

spec fn moves_into(slot: Tree) -> Int {
  claim result >= 0

  if slot is some(node) and not node.is_hashed() { 2 + node.moves_below() } else { 0 }
}

spec fn Node.moves_below(self) -> Int {
  claim result >= 0

  match @shape {
    :leaf(_) => 0
    :extension(_, child) => if child.is_hashed() { 0 } else { 2 + child.moves_below() }
    :branch(children) => children.sum(slot => moves_into(slot))
  }
}
