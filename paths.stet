// A record's path through a trie is the nibbles of its key.

import ./keyed { Keyed }
import ./nibbles { Nibble }
import ./proofs/overlap

pub fn path_of<T: Keyed>(record: T) -> List<Nibble> {
  claim overlap.is_path_of(result, record)

  nibbles.split(keyed.key(record))
}

// Whether no two of the records have the same key.
pub spec fn has_no_repeats<T: Keyed>(records: [T]) -> Bool {
  every j in 0..records.size {
    every i in 0..j { path_of(records[i]) != path_of(records[j]) }
  }
}
