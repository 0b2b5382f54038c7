// A record's path never overlaps a tree that only has paths of records of the same type, which is
// what an insert would panic over.

import ../keyed { Keyed, key }
import ../nibbles { Nibble, spell }
import ../tree { Query, Tree }

// These are about `key` and not `encoding`, so that a trie's claims hold at an unknown type too.

// Whether one's key is the other's with some bytes added.
pub spec fn keys_nest<T: Keyed>(a: T, b: T) -> Bool {
  key(a) returns _
    and key(b) returns _
    and key(a) != key(b)
    and (key(a).is_prefix_of(key(b)) or key(b).is_prefix_of(key(a)))
}

pub spec fn is_path_of<T: Keyed>(path: [Nibble], record: T) -> Bool {
  key(record) returns _ and spell(path, key(record))
}

pub spec fn stands_apart<T: Keyed>(record: T) -> Bool {
  opaque
  every other: T { not keys_nest(record, other) }
}

pub spec fn has_only_keys<T: Keyed>(top: Tree) -> Bool {
  every query: Query {
    if tree.holds(top, query.path) {
      any record: T { is_path_of(query.path, record) }
    }
  }
}
