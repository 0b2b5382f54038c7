// A list is as long as the list of its different paths exactly when none is repeated, whatever
// order either is in.

import ../nibbles { Nibble }

pub spec fn all_differ<T: Equal + Exact>(items: [T]) -> Bool {
  every j in 0..items.size {
    every i in 0..j { items[i] != items[j] }
  }
}

pub proof fn only_repeats_are_lost(kept: [List<Nibble>], paths: [List<Nibble>]) {
  require all_differ(kept)
  require every path in kept { paths.has(path) }

  claim kept.size <= paths.size
  claim if every path in paths { kept.has(path) } { (kept.size == paths.size) == all_differ(paths) }

  if paths.last() is some(last) {
    earlier = paths[..paths.size - 1]
    if not earlier.has(last) and kept.find(last) is some(at) {
      only_repeats_are_lost(kept[..at] + kept[at + 1..], earlier)
    } else {
      only_repeats_are_lost(kept, earlier)
    }
  }
}
