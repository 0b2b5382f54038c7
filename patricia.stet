// A Merkle Patricia trie keyed by records of any type, with proofs of inclusion, of exclusion and
// that a lookup is complete.

pub module

import bytes { Bytes }
import codec
import json { Json }
import ./batch
import ./canonical
import ./keyed
import ./lookup
import ./nibbles
import ./paths { has_no_repeats, path_of }
import ./proofs/overlap { stands_apart }
import ./question
import ./step
import ./verifier
import ./tree { Cursor, Query, Tree }

pub type Nibble = nibbles.Nibble

// A type that has a canonical key. Most have one with no line of their own.
pub trait Keyed = keyed.Keyed

// Gives a key to a type that has its own `equals`. Two of its values must be equal exactly when
// their canonical forms are. A form has to be of another type, which doesn't lead back to this one.
pub trait Canonical = canonical.Canonical

// Returns a record's canonical key. Two records of one type have equal keys exactly when they're
// equal.
pub fn key<T: Keyed>(record: T) -> List<u8> { keyed.key(record) }

pub type Digest = step.Digest
pub type Step = step.Step
pub type Gap = verifier.Gap
pub type Obstacle = verifier.Obstacle
pub type Rejection = verifier.Rejection
pub type Question<T: Keyed> = question.Question<T>
pub type LookupProof = lookup.LookupProof
pub type LookupRejection = lookup.LookupRejection

// The hash of a whole set. Its T keeps a record of another type from being checked against it.
pub type Root<T: Keyed> { pub readonly digest: Digest }

Root is Equal

// A root is published as 64 hex digits.
pub Root<T> is Shown, FromText {
  misfit = "must be 64 hex digits"

  fn text(self) -> Text { codec.hex(@digest) }

  fn read(text: Str) -> Root<T>? {
    decoded = try codec.from_hex(text)
    if decoded.size != 32 { return none }
    var digest: Digest = [0; 32]
    digest.copy_from(decoded)
    Root { digest }
  }
}

// A proof lists the nodes along a record's path, from the root down. Anyone can make one up, so it
// shows nothing until it has been verified.
pub type Proof = inclusion(InclusionProof) | exclusion(ExclusionProof)
pub data InclusionProof { steps: List<Step> }
pub data ExclusionProof { steps: List<Step> }

Proof is Json, Bytes
InclusionProof is Json, Bytes
ExclusionProof is Json, Bytes

internal spec fn Proof.steps(self) -> List<Step> {
  match self {
    :inclusion(inclusion) => inclusion.steps
    :exclusion(exclusion) => exclusion.steps
  }
}

// ## The publisher's side

// A set of records. It keeps their keys, and not the records themselves.
pub type Trie<T: Keyed> { internal readonly tree: Tree, pub readonly size: Size }
  claim @size == tree.leaf_count(@tree)
  claim tree.is_hashed(@tree)
  claim every method {
    if (old self).has_only_keys() { @has_only_keys() }
  }

pub fn Trie.new() -> Trie<T> {
  claim result.size == 0 and every query: Query { not result.holds(query.path) }
  claim result.has_only_keys()

  Trie { tree: none, size: 0 }
}

// Returns a trie of these records. It's faster than inserting each, since it hashes a node only
// once, and its time is in proportion to the keys' total size, whatever their order.
pub fn Trie.of(records: [T]) -> Trie<T> {
  claim every query: Query {
    result.holds(query.path) == any record in records { path_of(record) == query.path }
  }

  claim result.size <= records.size and (result.size == records.size) == has_no_repeats(records)
  claim result.has_only_keys()

  (top, size) = batch.tree_of(records)
  Trie { tree: top, size }
}

// Adds a record, and returns false if it was already there.
pub fn Trie.insert(edit self, record: T) -> Bool {
  claim result == not (old self).holds(path_of(record))
  claim @size == old @size + if result { 1 } else { 0 }
  claim every query: Query {
    @holds(query.path) == (query.path == path_of(record) or (old self).holds(query.path))
  }

  claim if stands_apart(record) and (old self).has_only_keys() { tree.paths_overlap never called }

  path = path_of(record)
  if tree.has(@tree, path) { return false }
  proof overlap.a_key_never_overlaps(record, path)
  var cursor = Cursor(@tree.take())
  _ = cursor.add(path)
  @tree = cursor.into_hashed_tree()
  @size += 1
  true
}

// Takes out the record that has this one's key, and returns false if there's none.
pub fn Trie.remove(edit self, record: T) -> Bool {
  claim result == (old self).holds(path_of(record))
  claim @size == old @size - if result { 1 } else { 0 }
  claim every query: Query {
    @holds(query.path) == (query.path != path_of(record) and (old self).holds(query.path))
  }

  claim result or identical(self, old self)

  path = path_of(record)
  if not tree.has(@tree, path) { return false }
  @tree = tree.hashed(tree.without_path(@tree.take(), path))
  @size -= 1
  true
}

pub fn Trie.has(self, record: T) -> Bool {
  claim result == @holds(path_of(record))

  tree.has(@tree, path_of(record))
}

pub fn Trie.root(self) -> Root<T> { Root { digest: tree.root_digest(@tree) } }

// Returns an inclusion proof if the record is in the set, and an exclusion proof if it isn't.
pub fn Trie.proof_for(self, record: T) -> Proof {
  claim (result is :inclusion(_)) == @holds(path_of(record))
  claim result.steps() == tree.route(@tree, path_of(record))

  path = path_of(record)
  steps = tree.steps_along(@tree, path)
  if tree.has(@tree, path) {
    :inclusion(InclusionProof { steps })
  } else {
    :exclusion(ExclusionProof { steps })
  }
}

// Returns the proof that goes beside the records that match the question. The caller supplies
// those, since a trie doesn't keep them.
pub fn Trie.lookup_proof(self, asked: Question<T>) -> LookupProof {
  lookup.proof_along(@tree, asked.path)
}

// ## The verifier's side

// Only the three `verify_` calls make a seal, and no format can read one.
pub sealed Verified

// A record whose proof of inclusion, or of exclusion, has been checked against a root.
pub type Included<T: Keyed> = Verified<Inclusion<T>>
pub type Excluded<T: Keyed> = Verified<Exclusion<T>>

pub type Inclusion<T: Keyed> { root: Root<T>, record: T }
pub type Exclusion<T: Keyed> { root: Root<T>, record: T, gap: Gap }

// A list that has been checked to be all of a root's records that match a question, and no others.
pub type Found<T: Keyed> = Verified<Lookup<T>>
pub type Lookup<T: Keyed> { root: Root<T>, asked: Question<T>, records: List<T> }

// Checks that the proof shows the record to be in this root's set.
pub fn Root.verify_inclusion(self, take record: T, inclusion: InclusionProof) -> Included<T>
    fails Rejection {
  claim succeeds == (verifier.verdict(@digest, inclusion.steps, path_of(old record)) == true)

  gap = verifier.find_gap(@digest, inclusion.steps, path_of(record))
  if gap is not none { fail :record_is_absent }
  Verified(Inclusion { root: self, record })
}

// Checks that the proof shows the record not to be in this root's set.
pub fn Root.verify_exclusion(self, take record: T, exclusion: ExclusionProof) -> Excluded<T>
    fails Rejection {
  claim succeeds == (verifier.verdict(@digest, exclusion.steps, path_of(old record)) == false)

  gap = verifier.find_gap(@digest, exclusion.steps, path_of(record)) else fail :record_is_present
  Verified(Exclusion { root: self, record, gap })
}

// Checks that the records are all of this root's that match the question, each once, in any order.
pub fn Root.verify_lookup(
  self,
  asked: Question<T>,
  take records: List<T>,
  shown: LookupProof,
) -> Found<T> fails LookupRejection {
  claim succeeds
    == (has_no_repeats(old records)
      and lookup.accepts(@digest, shown, asked.path, Trie.of(old records).tree))

  listed = Trie.of(records)
  if listed.size < records.size { fail :repeated_record }
  lookup.check(@digest, shown, asked.path, listed.tree)
  Verified(Lookup { root: self, asked, records })
}

// Returns the record if it was verified against this root. Anyone can build a trie that has any
// record, so there's no way to read one without saying which root you trust.
pub fn Root.included(self, verified: Included<T>) -> read T? {
  if reveal verified.root == self { reveal verified.record } else { none }
}

// The same, for a record that was shown to be absent.
pub fn Root.excluded(self, verified: Excluded<T>) -> read T? {
  if reveal verified.root == self { reveal verified.record } else { none }
}

// Returns where the absent record's path leaves the trie, if it was verified against this root.
pub fn Root.gap(self, verified: Excluded<T>) -> Gap? {
  if reveal verified.root == self { reveal verified.gap } else { none }
}

// Returns the list if it was verified against this root and for this question. None says nothing
// about the question, where an empty list says that no record matches it.
pub fn Root.found(self, asked: Question<T>, verified: Found<T>) -> [T]? {
  if reveal verified.root == self and reveal verified.asked == asked {
    reveal verified.records
  } else {
    none
  }
}

internal spec fn Trie.holds(self, path: [Nibble]) -> Bool { tree.holds(@tree, path) }

// True of every trie that can be built, since `new` and `of` claim it, and every method keeps it.
internal spec fn Trie.has_only_keys(self) -> Bool { overlap.has_only_keys<T>(@tree) }
