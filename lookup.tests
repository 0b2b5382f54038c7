import codec
import ./nibbles
import ./tests/trees { tree_of }

fn path_of(hex: Str) -> List<Nibble> {
  nibbles.split(codec.from_hex(hex.pad_end(4, '0')) else panic("not hex")).first_items(hex.size)
}

// An extension for a, a branch, and under its b an extension for c, a branch and two leaves.
fn sample() -> Tree { tree_of(["abcd", "abc1", "a012"].map(path_of)) }

fn proof_of(hex: Str) -> LookupProof { proof_along(sample(), path_of(hex)) }
fn steps_along(hex: Str) -> List<Step> { tree.steps_along(sample(), path_of(hex)) }

test "a proof stops above the first node whose paths all match" {
  (hex, count) = each(("", 0), ("a", 0), ("ab", 2), ("abc", 2), ("abcd", 4), ("a0", 2), ("a01", 2))
  expect proof_of(hex) == LookupProof { steps: steps_along(hex)[..count] }
}

test "a proof of no match ends at the extension or the branch that the path leaves" {
  hex = each("1", "a1", "ab0", "abc0")
  expect proof_of(hex) == LookupProof { steps: steps_along(hex) }
  expect proof_along(none, path_of(each("", "a"))) == LookupProof { steps: [:empty] }
}

test "a proof that ends at another path's leaf has the rest of that path" {
  hex = each("a00", "a013")
  expect proof_of(hex) == LookupProof { steps: steps_along(hex)[..2], other_leaf: [1, 2] }
}
