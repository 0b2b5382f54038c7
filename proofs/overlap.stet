// A record's path never overlaps a tree that only has paths of records of the same type, which is
// what an insert would panic over.

import ../keyed { Keyed }
import ../nibbles { Nibble, spell }
import ../tree { Node, Query, Tree }
import ./key_laws { keys_nest, stands_apart }
import ./uniqueness { outer_path }

pub spec fn has_only_keys<T: Keyed>(top: Tree) -> Bool {
  every query: Query {
    if tree.holds(top, query.path) {
      any record: T { spell(query.path, record.encoding()) }
    }
  }
}

// One of the node's paths that starts `path` or is started by it, if `path` overlaps the node.
spec fn culprit(node: Node, path: [Nibble]) -> List<Nibble> {
  claim if node.overlaps(path) {
    node.holds(result)
      and result != path
      and (result.is_prefix_of(path) or path.is_prefix_of(result))
  }

  match node.shape {
    :extension(run, child) if run.is_prefix_of(path) => run + culprit(child, path[run.size..])
    :branch(children) if path.size > 0 and children[path[0]] is some(child) =>
      [path[0]] + culprit(child, path[1..])
    else => outer_path(node, false)
  }
}

pub proof fn a_key_never_overlaps<T: Keyed>(top: Tree, record: T, path: [Nibble]) {
  claim if stands_apart(record) and has_only_keys<T>(top) and spell(path, record.encoding()) {
    not tree.overlaps(top, path)
  }

  if top is some(node) and node.overlaps(path) and spell(path, record.encoding()) {
    query = Query { path: culprit(node, path) }
    prove every other: T {
      if spell(query.path, other.encoding()) { keys_nest(record, other) }
    }
  }
}
