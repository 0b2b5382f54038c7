import ./tests/helpers/trees { hex_path, hex_tree }

// An extension for a, a branch, and under its b an extension for c, a branch and two leaves.
fn sample() -> Tree { hex_tree(["abcd", "abc1", "a012"]) }

fn proof_of(hex: Str) -> LookupProof { proof_along(sample(), hex_path(hex)) }
fn steps_along(hex: Str) -> List<Step> { tree.steps_along(sample(), hex_path(hex)) }

test "a proof stops above the first node whose paths all match" {
  (hex, count) = each(("", 0), ("a", 0), ("ab", 2), ("abc", 2), ("abcd", 4), ("a0", 2), ("a01", 2))
  expect proof_of(hex) == LookupProof { steps: steps_along(hex)[..count] }
}

test "a proof of no match ends at the extension or the branch that the path leaves" {
  hex = each("1", "a1", "ab0", "abc0")
  expect proof_of(hex) == LookupProof { steps: steps_along(hex) }
  expect proof_along(none, hex_path(each("", "a"))) == LookupProof { steps: [:empty] }
}

test "a proof that ends at another path's leaf has the rest of that path" {
  hex = each("a00", "a013")
  expect proof_of(hex) == LookupProof { steps: steps_along(hex)[..2], other_leaf: [1, 2] }
}
