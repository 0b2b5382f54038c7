// Makes paths and bare trees, for the tests that go below the package's interface.

import /nibbles { Nibble }
import /tree { Cursor, Tree }

// A path is written with one hex digit for each nibble.
pub fn hex_path(hex: Str) -> List<Nibble> {
  hex.bytes.map(digit => Nibble(digit.to_digit(16) else panic("{hex} isn't hex")))
}

pub fn tree_of(paths: [List<Nibble>]) -> Tree {
  var cursor = Cursor(none)
  for path in paths { _ = cursor.add(path) }
  cursor.into_hashed_tree()
}

pub fn hex_tree(hex_paths: [Str]) -> Tree { tree_of(hex_paths.map(hex_path)) }
