// The trie itself, as a set of paths. No path may be the start of another, which is true of the
// keys of any one type. So paths only end at leaves, and a branch has no value of its own.

part cursor

import ./nibbles { Nibble }
import ./proofs/uniqueness { outer_path }
import ./step { Digest, Step, hash, hash_of }

// A set of paths, which is none if it's empty.
pub type Tree = Box<Node>?

// A leaf has the rest of one path, and an extension has a run that all the paths below it share.
pub type Shape = leaf(List<Nibble>) | extension(List<Nibble>, Box<Node>) | branch(List<Tree>)

// A new node has no cached digest until `Cursor.finish`, so a batch of inserts hashes it only once.
// A leaf caches the digest of its rest too, or each query that ended there would hash its record.
pub type Node { pub readonly shape: Shape, cached: Digest? = none, cached_rest: Digest? = none }
  claim is_compact(@shape)
  claim if @cached is some(digest) { digest == hash_of(step_of(@shape)) }
  claim if @cached is not none { has_hashed_children(@shape) }
  claim if @cached_rest is some(digest) { @shape is :leaf(rest) and digest == hash_of(rest) }

// An extension leads to a branch, so that each set of paths has just one tree.
pub spec fn is_compact(shape: Shape) -> Bool {
  match shape {
    :leaf(_) => true
    :extension(run, child) => run.size > 0 and child.shape is :branch(_)
    :branch(children) => children.size == 16 and children.count(child => child is not none) >= 2
  }
}

// A path of any size, for claims about all paths.
pub spec data Query { path: List<Nibble> }

pub spec fn holds(tree: Tree, path: [Nibble]) -> Bool { tree is some(node) and node.holds(path) }

pub spec fn Node.holds(self, path: [Nibble]) -> Bool {
  match @shape {
    :leaf(rest) => path == rest
    :extension(run, child) => run.is_prefix_of(path) and child.holds(path[run.size..])
    :branch(children) =>
      path.size > 0 and children.get(path[0]) is some(some(child)) and child.holds(path[1..])
  }
}

pub spec fn leaf_count(tree: Tree) -> Int {
  claim result >= 0

  if tree is some(node) { node.leaf_count() } else { 0 }
}

pub spec fn Node.leaf_count(self) -> Int {
  claim result >= 0

  match @shape {
    :leaf(_) => 1
    :extension(_, child) => child.leaf_count()
    :branch(children) => children.sum(slot => leaf_count(slot))
  }
}

// The tree of one path.
pub spec fn lone(path: List<Nibble>) -> Tree { Box.of(Node { shape: :leaf(path) }) }

pub spec fn hold_the_same(a: Node, b: Node) -> Bool {
  every query: Query { a.holds(query.path) == b.holds(query.path) }
}

pub proof fn agree_on(a: Node, b: Node, path: [Nibble]) {
  require hold_the_same(a, b)

  claim a.holds(path) == b.holds(path)
}

// The nibbles that all of a node's paths start with.
pub fn Node.stem(self) -> [Nibble] {
  match @shape {
    :leaf(rest) => rest
    :extension(run, _) => run
    :branch(_) => []
  }
}

// A node, and the part of a path that's left on reaching it.
pub data Visit { node: read Node, rest: [Nibble] }

// Goes down one node, unless the path ends or diverges here.
pub fn Visit.next(self) -> Visit? {
  claim if result is some(next) { next.rest.size < @rest.size }

  match @node.shape {
    :leaf(_) => none
    :extension(run, child) => Visit { node: child, rest: try @rest.strip_prefix(run) }
    :branch(children) => Visit { node: try children[try @rest.first()], rest: @rest[1..] }
  }
}

pub fn has(tree: Tree, path: [Nibble]) -> Bool {
  claim result == holds(tree, path)
  claim never panics
  claim terminates

  some(top) = tree else return false
  var visit = Visit { node: top, rest: path }
  while visit.next() is some(next) {
    decreases visit.rest.size

    visit = next
  }

  visit.node.shape is :leaf(ending) and visit.rest == ending
}

// Whether one is the other with some nibbles added.
pub spec fn nest(a: [Nibble], b: [Nibble]) -> Bool {
  a != b and (a.is_prefix_of(b) or b.is_prefix_of(a))
}

// Whether the path stops above this node's leaves, or is its own path with some added to its end.
pub spec fn Node.overlaps(self, path: [Nibble]) -> Bool {
  path.is_prefix_of(@stem()) or (@shape is :leaf(rest) and rest.is_prefix_of(path))
}

// Returns a tree that has `path` as well, which has to leave this one at its top node.
fn with_path(take tree: Tree, path: [Nibble]) -> Box<Node> {
  proved require not holds(tree, path)
  proved require if tree is some(top) { Visit { node: top, rest: path }.next() is none }

  claim every query: Query {
    result.holds(query.path) == (query.path == path or holds(old tree, query.path))
  }

  claim result.leaf_count() == leaf_count(old tree) + 1
  claim if (old tree)?.shape is some(:branch(_)) { result.shape is :branch(_) }
  claim if not (old tree is some(top) and top.overlaps(path)) { paths_overlap never called }
  claim never panics except [paths_overlap]

  node = take tree else return boxed(:leaf(copy path))
  Node { shape, .. } = take node.value
  match take shape {
    :leaf(rest) => {
      at = first_difference(path, rest)
      fork(path, at, rest[at], boxed(:leaf(copy rest[at + 1..])))
    }
    :extension(run, child) => {
      at = first_difference(path, run)
      fork(path, at, run[at], extended(run[at + 1..], child))
    }
    :branch(children) => {
      nibble = path.first() else paths_overlap()
      var grown = children
      grown[nibble] = boxed(:leaf(copy path[1..]))
      boxed(:branch(grown))
    }
  }
}

fn first_difference(a: [Nibble], b: [Nibble]) -> Size {
  claim result < a.size and result < b.size and a[..result] == b[..result]
  claim a[result] != b[result]

  at = nibbles.shared_size(a, b)
  if at == a.size or at == b.size { paths_overlap() }
  at
}

pub fn paths_overlap() -> never { panic("no key of a type is the start of another") }

// Returns a tree that follows `path` up to `at`, and there branches into the rest of it and
// `other`.
fn fork(path: [Nibble], at: Size, other_nibble: Nibble, take other: Box<Node>) -> Box<Node> {
  require at < path.size, path[at] != other_nibble

  var children = List<Tree>.filled(16, none)
  children[path[at]] = boxed(:leaf(copy path[at + 1..]))
  children[other_nibble] = other
  extended(path[..at], boxed(:branch(children)))
}

// Puts a run of nibbles above a branch.
fn extended(run: [Nibble], take branch: Box<Node>) -> Box<Node> {
  proved require branch.shape is :branch(_)

  if run.is_empty() { branch } else { boxed(:extension(copy run, branch)) }
}

// Returns a tree that has every path but `path`.
// allow(deep-input): only a publisher calls it, on a tree of its own records.
pub fn without_path(take tree: Tree, path: [Nibble]) -> Tree {
  claim every query: Query {
    holds(result, query.path) == (query.path != path and holds(old tree, query.path))
  }

  claim leaf_count(result) == leaf_count(old tree) - if holds(old tree, path) { 1 } else { 0 }
  claim never panics except ["deep recursion"]
  claim terminates
  decreases path.size

  node = try take tree
  Node { shape, .. } = take node.value
  match take shape {
    :leaf(rest) => if rest == path { none } else { boxed(:leaf(rest)) }
    :extension(run, child) => {
      rest = path.strip_prefix(run) else return boxed(:extension(run, child))
      prove every query: Query {
        (query.path == path) == (run.is_prefix_of(query.path) and query.path[run.size..] == rest)
      }

      prefixed(run, try without_path(child, rest))
    }
    :branch(children) => {
      nibble = path.first() else return boxed(:branch(children))
      prove every query: Query {
        (query.path == path) == (query.path.first() == nibble and query.path[1..] == path[1..])
      }

      var shrunk = children
      shrunk[nibble] = without_path(shrunk[nibble].take(), path[1..])
      joined(shrunk)
    }
  }
}

// Returns the tree that has these children. A lone child takes its branch's place, since a branch
// of one would give the set a second root, and the verifier would reject each proof through it.
fn joined(take children: List<Tree>) -> Tree {
  proved require children.size == 16

  claim every query: Query {
    holds(result, query.path)
      == (query.path.size > 0 and holds((old children)[query.path[0]], query.path[1..]))
  }

  claim leaf_count(result) == (old children).sum(slot => leaf_count(slot))

  if children.count(child => child is not none) >= 2 { return boxed(:branch(children)) }
  at = try children.find_where(child => child is not none)
  prefixed([Nibble(at)], try children[at].take())
}

// Puts a run of nibbles at the start of each of a node's paths.
fn prefixed(run: [Nibble], take node: Box<Node>) -> Box<Node> {
  claim every query: Query {
    result.holds(query.path)
      == (run.is_prefix_of(query.path) and (old node).holds(query.path[run.size..]))
  }

  Node { shape, cached, .. } = take node.value
  match take shape {
    :leaf(rest) => boxed(:leaf(run + rest))
    :extension(rest, child) => boxed(:extension(run + rest, child))
    :branch(children) => extended(run, Box.of(Node { shape: :branch(children), cached }))
  }
}

fn boxed(take shape: Shape) -> Box<Node> {
  proved require is_compact(shape)

  Box.of(Node { shape })
}

// ## Digests

// Whether every node has its digest, so that reading one never goes down the tree.
pub spec fn is_hashed(tree: Tree) -> Bool {
  if tree is some(top) { top.is_hashed() } else { true }
}

pub spec fn Node.is_hashed(self) -> Bool { @cached is not none }

spec fn has_hashed_children(shape: Shape) -> Bool {
  match shape {
    :leaf(_) => true
    :extension(_, child) => child.is_hashed()
    :branch(children) => every slot in children { is_hashed(slot) }
  }
}

pub spec fn top_step_of(tree: Tree) -> Step {
  if tree is some(top) { step_of(top.shape) } else { :empty }
}

pub spec fn step_of(shape: Shape) -> Step {
  match shape {
    :leaf(rest) => :leaf(hash_of(rest))
    :extension(run, child) => :extension(run, hash_of(step_of(child.shape)))
    :branch(children) => :branch(children.map(slot => digest_in(slot)))
  }
}

pub spec fn digest_in(slot: Tree) -> Digest? {
  if slot is some(child) { hash_of(step_of(child.shape)) } else { none }
}

pub fn root_digest(tree: Tree) -> Digest {
  proved require is_hashed(tree)

  claim result == hash_of(top_step_of(tree))

  if tree is some(top) { top.digest() } else { hash(Step.empty) }
}

fn Node.digest(self) -> Digest {
  proved require @is_hashed()

  claim result == hash_of(step_of(@shape))
  claim never panics

  @cached else panic("a node is hashed before its digest is read")
}

pub fn Node.step(self) -> Step {
  proved require has_hashed_children(@shape)

  claim result == step_of(@shape)

  match @shape {
    :leaf(rest) => :leaf(@cached_rest else hash(rest))
    :extension(run, child) => :extension(run, child.digest())
    :branch(children) => :branch(children.map(slot => slot.map(child => child.digest())))
  }
}

// The node as it would be `depth` nibbles down a larger tree, where the nodes above it would spell
// that much of its stem.
pub spec fn Node.after(self, depth: Int) -> Node {
  if not 0 < depth <= @stem().size { return self }
  match @shape {
    :leaf(rest) => Node { shape: :leaf(rest[depth..]) }
    :extension(_, child) if depth == @stem().size => child.value
    :extension(run, child) => Node { shape: :extension(run[depth..], child) }
    :branch(_) => self
  }
}

pub fn Node.digest_after(self, depth: Int) -> Digest {
  require 0 <= depth <= @stem().size
  proved require @is_hashed()

  claim result == hash_of(step_of(@after(depth).shape))

  match @shape {
    :leaf(rest) => hash(Step.leaf(hash<List<Nibble>>(copy rest[depth..])))
    :extension(run, child) if depth == run.size => child.digest()
    :extension(run, child) => hash(Step.extension(copy run[depth..], child.digest()))
    :branch(_) => @digest()
  }
}

fn Node.cache_digests(edit self) {
  proved require has_hashed_children(@shape)

  claim @is_hashed() and identical(@shape, old @shape)

  if @cached is not none { return }
  if @shape is :leaf(rest) { @cached_rest = hash(rest) }
  @cached = hash(@step())
}

// ## Proofs

// The steps that come after this node's own, on the way to where the path ends or diverges.
pub spec fn Node.steps_below(self, path: [Nibble]) -> List<Step> {
  match @shape {
    :extension(run, child) if run.is_prefix_of(path) =>
      [step_of(child.shape)] + child.steps_below(path[run.size..])
    :branch(children) if path.size > 0 and children.get(path[0]) is some(some(child)) =>
      [step_of(child.shape)] + child.steps_below(path[1..])
    else => []
  }
}

pub spec fn route(tree: Tree, path: [Nibble]) -> List<Step> {
  if tree is some(top) { [step_of(top.shape)] + top.steps_below(path) } else { [:empty] }
}

// Returns the steps from the root to where the path ends or diverges.
pub fn steps_along(tree: Tree, path: [Nibble]) -> List<Step> {
  proved require is_hashed(tree)

  claim result == route(tree, path)

  some(top) = tree else return [:empty]
  var visit = Visit { node: top, rest: path }, steps: List<Step> = [top.step()]
  while visit.next() is some(next) {
    invariant visit.node.is_hashed()
    invariant steps + visit.node.steps_below(visit.rest) == route(tree, path)
    decreases visit.rest.size

    visit = next
    steps.push(visit.node.step())
  }

  steps
}
