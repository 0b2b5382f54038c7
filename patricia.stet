// A Merkle Patricia trie keyed by records of any type, with inclusion and exclusion proofs.

pub module

import ./canonical
import ./keyed

// A type that has a canonical key. Most have one with no line of their own.
pub trait Keyed = keyed.Keyed

// Gives a key to a type that has its own `equals`. Two of its values must be equal exactly when
// their canonical forms are.
pub trait Canonical = canonical.Canonical

// Returns a record's canonical key. Two records of one type have equal keys exactly when they're
// equal.
pub fn key<T: Keyed>(record: T) -> List<u8> { keyed.key(record) }
