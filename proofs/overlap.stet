// A record's path never overlaps a tree that only has paths of records of the same type, which is
// what an insert would panic over.

import ../keyed { Keyed, key }
import ../nibbles { Nibble, spell }
import ../tree { Node, Query, Tree }
import ./uniqueness { outer_path }

// These are about `key` and not `encoding`, so that a trie's claims hold at an unknown type too.

// Whether one's key is the other's with some bytes added.
pub spec fn keys_nest<T: Keyed>(a: T, b: T) -> Bool {
  key(a) returns _
    and key(b) returns _
    and key(a) != key(b)
    and (key(a).is_prefix_of(key(b)) or key(b).is_prefix_of(key(a)))
}

pub spec fn is_path_of<T: Keyed>(path: [Nibble], record: T) -> Bool {
  key(record) returns _ and spell(path, key(record))
}

pub spec fn stands_apart<T: Keyed>(record: T) -> Bool {
  opaque
  every other: T { not keys_nest(record, other) }
}

pub spec fn has_only_keys<T: Keyed>(top: Tree) -> Bool {
  every query: Query {
    if tree.holds(top, query.path) {
      any record: T { is_path_of(query.path, record) }
    }
  }
}

// One of the node's paths that starts `path` or is started by it, if `path` overlaps the node.
spec fn culprit(node: Node, path: [Nibble]) -> List<Nibble> {
  claim if node.overlaps(path) {
    node.holds(result)
      and result != path
      and (result.is_prefix_of(path) or path.is_prefix_of(result))
  }

  match node.shape {
    :extension(run, child) if run.is_prefix_of(path) => run + culprit(child, path[run.size..])
    :branch(children) if path.size > 0 and children[path[0]] is some(child) =>
      [path[0]] + culprit(child, path[1..])
    else => outer_path(node, false)
  }
}

pub proof fn a_key_never_overlaps<T: Keyed>(top: Tree, record: T, path: [Nibble]) {
  claim if stands_apart(record) and has_only_keys<T>(top) and is_path_of(path, record) {
    not tree.overlaps(top, path)
  }

  if top is some(node) and node.overlaps(path) and is_path_of(path, record) {
    query = Query { path: culprit(node, path) }
    prove every other: T {
      if is_path_of(query.path, other) { keys_nest(record, other) }
    }
  }
}
