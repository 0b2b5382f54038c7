// The trie itself, as a set of paths. No path may be the start of another, which is true of the
// keys of any one type. So paths only end at leaves, and a branch has no value of its own.
//
// This file has the nodes and what they hold. Each job that's done to a tree has a part in tree/.

part tree/cursor, tree/adding, tree/removing, tree/hashing, tree/route

import ./nibbles { Nibble }
import ./proofs/uniqueness { outer_path }
import ./step { Digest, Step, hash, hash_of }

// A set of paths, which is none if it's empty.
pub type Tree = Box<Node>?

// A leaf has the rest of one path, and an extension has a run that all the paths below it share.
pub type Shape = leaf(List<Nibble>) | extension(List<Nibble>, Box<Node>) | branch(List<Tree>)

// A new node has no cached digest until its tree is hashed, so a batch hashes it only once.
// A leaf caches the digest of its rest too, or each query that ended there would hash its record.
pub type Node { pub readonly shape: Shape, cached: Digest? = none, cached_rest: Digest? = none }
  claim is_in_normal_form(@shape)
  claim if @cached is some(digest) { digest == hash_of(step_of(@shape)) }
  claim if @cached is not none { has_hashed_children(@shape) }
  claim if @cached_rest is some(digest) { @shape is :leaf(rest) and digest == hash_of(rest) }

// The nodes that the package builds. Beyond the spec's rule, which is `Step.is_well_formed`, an
// extension leads to a branch, so that each set of paths has just one tree. A verifier doesn't ask
// that, and a step doesn't show it.
pub spec fn is_in_normal_form(shape: Shape) -> Bool {
  match shape {
    :leaf(_) => true
    :extension(run, child) => run.size > 0 and child.shape is :branch(_)
    :branch(children) => children.size == 16 and children.count(child => child is not none) >= 2
  }
}

// The nibbles that all of a node's paths start with.
pub fn Node.stem(self) -> [Nibble] {
  match @shape {
    :leaf(rest) => rest
    :extension(run, _) => run
    :branch(_) => []
  }
}

fn boxed(take shape: Shape) -> Box<Node> {
  proved require is_in_normal_form(shape)

  Box.of(Node { shape })
}

// Puts a new extension over a branch, or returns the bare branch if the run is empty.
fn extension_over(run: [Nibble], take branch: Box<Node>) -> Box<Node> {
  proved require branch.shape is :branch(_)

  if run.is_empty() { branch } else { boxed(:extension(copy run, branch)) }
}

// ## What a tree holds

// A path of any size, for claims about all paths.
pub spec data Query { path: List<Nibble> }

pub spec fn holds(tree: Tree, path: [Nibble]) -> Bool { tree is some(node) and node.holds(path) }

pub spec fn Node.holds(self, path: [Nibble]) -> Bool {
  match @shape {
    :leaf(rest) => path == rest
    :extension(run, child) => run.is_prefix_of(path) and child.holds(path[run.size..])
    :branch(children) =>
      path.size > 0 and children.get(path[0]) is some(some(child)) and child.holds(path[1..])
  }
}

pub spec fn leaf_count(tree: Tree) -> Int {
  claim result >= 0

  if tree is some(node) { node.leaf_count() } else { 0 }
}

pub spec fn Node.leaf_count(self) -> Int {
  claim result >= 0

  match @shape {
    :leaf(_) => 1
    :extension(_, child) => child.leaf_count()
    :branch(children) => children.sum(slot => leaf_count(slot))
  }
}

// The tree of one path.
pub spec fn lone(path: List<Nibble>) -> Tree { Box.of(Node { shape: :leaf(path) }) }

pub spec fn hold_the_same(a: Node, b: Node) -> Bool {
  every query: Query { a.holds(query.path) == b.holds(query.path) }
}

pub proof fn agree_on(a: Node, b: Node, path: [Nibble]) {
  require hold_the_same(a, b)

  claim a.holds(path) == b.holds(path)
}

// ## Finding a path

// A node, and the part of a path that's left on reaching it.
pub data Visit { node: read Node, rest: [Nibble] }

// Goes down one node, unless the path ends or diverges here.
pub fn Visit.next(self) -> Visit? {
  claim if result is some(next) { next.rest.size < @rest.size }

  match @node.shape {
    :leaf(_) => none
    :extension(run, child) => Visit { node: child, rest: try @rest.strip_prefix(run) }
    :branch(children) => Visit { node: try children[try @rest.first()], rest: @rest[1..] }
  }
}

pub fn has(tree: Tree, path: [Nibble]) -> Bool {
  claim result == holds(tree, path)
  claim never panics
  claim terminates

  some(top) = tree else return false
  var visit = Visit { node: top, rest: path }
  while visit.next() is some(next) {
    decreases visit.rest.size

    visit = next
  }

  visit.node.shape is :leaf(ending) and visit.rest == ending
}
