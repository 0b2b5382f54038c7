// Builds a tree from a list of records, in time that's in proportion to their keys' total size.
//
// Adding a path copies the rest of the one that it parts from, so many short paths could each copy
// one long one. So a path only goes in at once if copying it for each of the list's paths would
// cost no more than a few times the paths so far. The others wait, and go in shortest first.

import ./keyed { Keyed }
import ./nibbles { Nibble }
import ./paths { has_no_repeats, path_of }
import ./proofs/counting { all_differ }
import ./proofs/overlap
import ./tree { Cursor, Query, Tree, holds, nest }

// The copying of paths that don't wait comes to at most this many times the list's total size. Any
// number keeps the time in proportion, but a smaller one makes more paths wait, and each of those
// is worked out twice. With 16, an everyday list whose paths are of one size does that for just its
// first sixteenth. It has nothing to do with a branch's 16 slots.
const copies_allowed = 16

// Returns the hashed tree of the records' paths, and how many different paths it has.
pub fn tree_of<T: Keyed>(records: [T]) -> (Tree, Size) {
  claim every query: Query {
    holds(result.0, query.path) == any record in records { path_of(record) == query.path }
  }

  claim tree.is_hashed(result.0) and result.1 == tree.leaf_count(result.0)
  claim result.1 <= records.size and (result.1 == records.size) == has_no_repeats(records)
  claim overlap.has_only_keys<T>(result.0)

  var batch = Batch(records.size)
  for at, record in records {
    invariant batch.list_size == records.size and has_paths_of(batch.offered, records[..at])
    invariant batch.lacks_only(batch.waiting)  // No path is lost.

    path = path_of(record)
    proof overlap.a_key_never_overlaps(record, path)
    batch.add_or_hold_back(at, path)
  }

  late = batch.take_waiting()
  spec offered = batch.offered
  for done, long in late {
    invariant batch.offered == offered and batch.lacks_only(late[done..])

    path = path_of(records[long.at])
    proof overlap.a_key_never_overlaps(records[long.at], path)
    batch.add(path)
  }

  batch.finish()
}

spec fn has_paths_of<T: Keyed>(paths: [List<Nibble>], records: [T]) -> Bool {
  paths.size == records.size and every at, path in paths {
    path_of(records[at]) returns _
      and path == path_of(records[at])
      and overlap.is_path_of(path, records[at])
  }
}

// A tree that's being built. It knows only paths, so its claims are proved once, where those of
// `tree_of` are proved again at each record type.
type Batch {
  list_size: Size,  // The whole list's paths, with any repeats.
  cursor: Cursor,
  added_count: Size = 0,  // The different paths that are in the tree so far.
  nibbles_offered: i128 = 0,
  waiting: List<Waiting> = [],
  offered: ProofOnly<List<List<Nibble>>> = proof_only([]),
  added: ProofOnly<List<List<Nibble>>> = proof_only([]),
}
  claim @added_count == @added.size and @added_count == @cursor.leaf_count() and all_differ(@added)
  claim @added_count <= @offered.size <= @list_size
  claim 0 <= @nibbles_offered <= @offered.size * (1 << 56)
  claim every query: Query { @cursor.holds(query.path) == @added.has(query.path) }
  claim every path in @added { @offered.has(path) }
  claim every long in @waiting { long.at < @offered.size }

// A path's position in the list. The path is worked out again, since keeping those that wait could
// take far more memory than the tree does.
data Waiting { at: Size, path_size: Size }

fn Batch.new(list_size: Size) -> Batch {
  claim result.list_size == list_size and result.offered.size == 0 and result.waiting.size == 0

  Batch { list_size, cursor: Cursor(none) }
}

spec fn Batch.is_apart(self, path: [Nibble]) -> Bool {
  every other in @offered { not nest(other, path) }
}

// Whether each path that has been offered is in the tree, or else is one of these.
spec fn Batch.lacks_only(self, late: [Waiting]) -> Bool {
  every at, path in @offered {
    @added.has(path) or any long in late { long.at == at }
  }
}

// Takes the list's next path, which is at `at`.
fn Batch.add_or_hold_back(edit self, at: Size, path: [Nibble]) {
  proved require at == @offered.size and at < @list_size
  proved require @lacks_only(@waiting)

  claim @list_size == old @list_size and @offered == old @offered + [path]
  claim @lacks_only(@waiting)
  claim if (old self).is_apart(path) { tree.paths_overlap never called }
  claim never panics except [tree.paths_overlap]

  @offered = proof_only(@offered + [path])
  @nibbles_offered += path.size
  if i128(path.size) * @list_size > copies_allowed * @nibbles_offered {
    @waiting.push(Waiting { at, path_size: path.size })
  } else {
    @add(path)
  }
}

// Hands over the paths that were held back, shortest first.
fn Batch.take_waiting(edit self) -> List<Waiting> {
  claim @offered == old @offered and every long in result { long.at < @offered.size }
  claim if (old self).lacks_only(old @waiting) { @lacks_only(result) }

  var late = replace(edit @waiting, [])
  late.sort_by_int(long => long.path_size)
  late
}

fn Batch.add(edit self, path: [Nibble]) {
  proved require @offered.has(path)

  claim @list_size == old @list_size and @offered == old @offered and @waiting == old @waiting
  claim @added == old @added or @added == old @added + [path]
  claim @added.has(path)
  claim if (old self).is_apart(path) { tree.paths_overlap never called }
  claim never panics except [tree.paths_overlap]

  if not @cursor.add(path) { return }
  @added = proof_only(@added + [path])
  proof counting.only_repeats_are_lost(@added, @offered)
  @added_count += 1
}

fn Batch.finish(take self) -> (Tree, Size) {
  proved require @lacks_only([])

  claim every query: Query {
    holds(result.0, query.path) == (old @offered).has(query.path)
  }

  claim tree.is_hashed(result.0) and result.1 == tree.leaf_count(result.0)
  claim result.1 <= (old @offered).size
  claim (result.1 == (old @offered).size) == all_differ(old @offered)

  proof counting.only_repeats_are_lost(@added, @offered)
  Batch { cursor, added_count, .. } = take self
  (cursor.into_hashed_tree(), added_count)
}
