// A record's path never overlaps a tree that only has paths of records of the same type, which is
// what an insert would panic over.

import ../keyed { Keyed, key }
import ../nibbles { Nibble, spell }
import ../tree { Query, Tree }

// These are about `key` and not `encoding`, so that a trie's claims hold at an unknown type too.

// Whether one's key is the other's with some bytes added.
pub spec fn keys_nest<T: Keyed>(a: T, b: T) -> Bool {
  key(a) returns _
    and key(b) returns _
    and key(a) != key(b)
    and (key(a).is_prefix_of(key(b)) or key(b).is_prefix_of(key(a)))
}

pub spec fn is_path_of<T: Keyed>(path: [Nibble], record: T) -> Bool {
  key(record) returns _ and spell(path, key(record))
}

pub spec fn stands_apart<T: Keyed>(record: T) -> Bool {
  opaque
  every other: T { not keys_nest(record, other) }
}

pub spec fn is_key<T: Keyed>(path: [Nibble]) -> Bool {
  any record: T { is_path_of(path, record) }
}

pub spec fn has_only_keys<T: Keyed>(top: Tree) -> Bool {
  every query: Query {
    if tree.holds(top, query.path) { is_key<T>(query.path) }
  }
}

pub proof fn a_key_never_overlaps<T: Keyed>(record: T, path: [Nibble]) {
  claim if stands_apart(record) and is_path_of(path, record) {
    every query: Query {
      if is_key<T>(query.path) { not tree.nest(query.path, path) }
    }
  }

  if stands_apart(record) and is_path_of(path, record) {
    prove every query: Query {
      if is_key<T>(query.path) { not tree.nest(query.path, path) }
    } by {
      prove every other: T {
        if is_path_of(query.path, other) and tree.nest(query.path, path) {
          keys_nest(record, other)
        }
      }
    }
  }
}
