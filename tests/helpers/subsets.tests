// For the tests that try every set of a few records.

// Returns the items whose bits are set in `members`. The first item has the lowest bit.
pub fn subset_of<T: Copy>(items: [T], members: Int) -> List<T> {
  List.filled_by(items.size, at => at).filter(at => (members >> at) & 1 == 1).map(at => items[at])
}
