// Builds a bare tree, for the tests that go below the package's interface.

import ../nibbles { Nibble }
import ../tree { Cursor, Tree }

pub fn tree_of(paths: [List<Nibble>]) -> Tree {
  var cursor = Cursor(none)
  for path in paths { _ = cursor.add(path) }
  cursor.finish()
}
