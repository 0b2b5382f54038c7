// A Merkle Patricia trie keyed by records of any type, with inclusion and exclusion proofs.

pub module

import codec
import ./canonical
import ./keyed
import ./nibbles { Nibble }
import ./step { Digest }
import ./tree { Query, Tree }

// A type that has a canonical key. Most have one with no line of their own.
pub trait Keyed = keyed.Keyed

// Gives a key to a type that has its own `equals`. Two of its values must be equal exactly when
// their canonical forms are.
pub trait Canonical = canonical.Canonical

// Returns a record's canonical key. Two records of one type have equal keys exactly when they're
// equal.
pub fn key<T: Keyed>(record: T) -> List<u8> { keyed.key(record) }

// The hash of a whole set. Its T keeps a record of another type from being checked against it.
pub type Root<T: Keyed> { pub readonly digest: Digest }

Root is Equal

// A root is published as 64 hex digits.
pub Root<T> is Shown, FromText {
  misfit = "must be 64 hex digits"

  fn text(self) -> Text { codec.hex(@digest) }

  fn read(text: Str) -> Root<T>? {
    bytes = try codec.from_hex(text)
    if bytes.size != 32 { return none }
    var digest: Digest = [0; 32]
    digest.copy_from(bytes)
    Root { digest }
  }
}

// ## The publisher's side

// A set of records. It keeps their keys, and not the records themselves.
pub type Trie<T: Keyed> { tree: Tree, pub readonly size: Size }

pub fn Trie.new() -> Trie<T> {
  claim result.size == 0 and every query: Query { not result.holds(query.path) }

  Trie { tree: none, size: 0 }
}

// Returns a trie of these records. It's faster than inserting each, since it hashes a node only
// once.
pub fn Trie.of(records: [T]) -> Trie<T> {
  claim every query: Query {
    result.holds(query.path) == any record in records { path_of(record) == query.path }
  }

  var trie = Trie<T>.new()
  for record in records { _ = trie.add_path(path_of(record)) }
  trie.cache_digests()
  trie
}

// Adds a record, and returns false if it was already there.
pub fn Trie.insert(edit self, record: T) -> Bool {
  claim result == not (old self).holds(path_of(record))
  claim @size == old @size + if result { 1 } else { 0 }
  claim every query: Query {
    @holds(query.path) == (query.path == path_of(record) or (old self).holds(query.path))
  }

  is_new = @add_path(path_of(record))
  @cache_digests()
  is_new
}

fn Trie.add_path(edit self, path: [Nibble]) -> Bool {
  if tree.has(@tree, path) { return false }
  @tree = tree.with_path(@tree.take(), path)
  @size += 1
  true
}

fn Trie.cache_digests(edit self) {
  if edit @tree is some(top) { top.cache_digests() }
}

pub fn Trie.has(self, record: T) -> Bool {
  claim result == @holds(path_of(record))

  tree.has(@tree, path_of(record))
}

pub fn Trie.root(self) -> Root<T> { Root { digest: tree.root_digest(@tree) } }

internal fn path_of<T: Keyed>(record: T) -> List<Nibble> { nibbles.split(keyed.key(record)) }

internal spec fn Trie.holds(self, path: [Nibble]) -> Bool { tree.holds(@tree, path) }
