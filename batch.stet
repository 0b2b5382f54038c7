// Builds a tree from a list of paths, in time that's in proportion to their total size.
//
// Adding a path copies the rest of the one that it parts from, so many short paths could each copy
// one long one. So a path only goes in at once if copying it for each of the list's paths would
// cost no more than a few times the paths so far. The others go in last, shortest first.

import ./nibbles { Nibble }
import ./proofs/counting { all_differ }
import ./tree { Cursor, Query, Tree, holds, nest }

// If all paths are of one size, one in this many waits.
const copies_allowed = 16

pub type Batch {
  pub readonly count: Size,
  cursor: Cursor,
  size: Size = 0,
  nibbles_offered: i128 = 0,
  waiting: List<Waiting> = [],
  pub readonly offered: ProofOnly<List<List<Nibble>>> = proof_only([]),
  added: ProofOnly<List<List<Nibble>>> = proof_only([]),
}
  claim @size == @added.size and @size == @cursor.leaf_count() and all_differ(@added)
  claim @size + @waiting.size <= @offered.size <= @count
  claim 0 <= @nibbles_offered <= @offered.size * (1 << 56)
  claim every query: Query { @cursor.holds(query.path) == @added.has(query.path) }
  claim every path in @added { @offered.has(path) }
  claim every long in @waiting { long.at < @offered.size }
  claim every at, path in @offered {
    @added.has(path) or any long in @waiting { long.at == at }
  }

// A path's position in the list. The caller works the path out again, since keeping those that wait
// could take far more memory than the tree does.
data Waiting { at: Size, path_size: Size }

// Starts a tree for a list of `count` paths.
pub fn Batch.new(count: Size) -> Batch {
  claim result.count == count and result.offered.size == 0

  Batch { count, cursor: Cursor(none) }
}

pub spec fn Batch.is_apart(self, path: [Nibble]) -> Bool {
  every other in @offered { not nest(other, path) }
}

// Takes the list's next path, which is at `at`, and adds it or has it wait.
pub fn Batch.offer(edit self, at: Size, path: [Nibble]) {
  proved require at == @offered.size and at < @count

  claim @count == old @count and @offered == old @offered + [path]
  claim if (old self).is_apart(path) { tree.paths_overlap never called }
  claim never panics except [tree.paths_overlap]

  @offered = proof_only(@offered + [path])
  @nibbles_offered += path.size
  if i128(path.size) * @count > copies_allowed * @nibbles_offered {
    @waiting.push(Waiting { at, path_size: path.size })
  } else if @cursor.add(path) {
    @added = proof_only(@added + [path])
    @size += 1
  }
}

// Puts the shortest path next. It's called once, after the last offer.
pub fn Batch.sort_waiting(edit self) {
  claim @offered == old @offered

  @waiting.sort_by_int(long => -long.path_size)
}

// The position of the path that `add_waiting` has to be given next, or none if all are in.
pub fn Batch.next_waiting(self) -> Size? { @waiting.last()?.at }

pub spec fn Batch.waiting_count(self) -> Int { @waiting.size }

pub fn Batch.add_waiting(edit self, path: [Nibble]) {
  proved require @next_waiting() is some(at) and path == @offered[at]

  claim @offered == old @offered and @waiting_count() < (old self).waiting_count()
  claim if (old self).is_apart(path) { tree.paths_overlap never called }
  claim never panics except [tree.paths_overlap]

  _ = @waiting.pop()
  if @cursor.add(path) {
    @added = proof_only(@added + [path])
    @size += 1
  }
}

// Returns the hashed tree, and how many different paths it has.
pub fn Batch.finish(take self) -> (Tree, Size) {
  proved require @next_waiting() is none

  claim every query: Query {
    holds(result.0, query.path) == (old @offered).has(query.path)
  }

  claim tree.is_hashed(result.0) and result.1 == tree.leaf_count(result.0)
  claim result.1 <= (old @offered).size
  claim (result.1 == (old @offered).size) == all_differ(old @offered)

  proof counting.only_repeats_are_lost(@added, @offered)
  Batch { cursor, size, .. } = take self
  (cursor.into_hashed_tree(), size)
}
