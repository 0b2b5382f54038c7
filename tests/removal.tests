// Removal, as a program that imports the package does it.

import patricia { Gap, Trie }
import ./helpers/records { licence }
import ./helpers/titles { Title, ada, bob, grace, lot }
import ./helpers/verifying { confirm, confirm_included, verified_gap }

const seller = Title { lot: 19, owner: "Edsger" }
const root_of_three = "6384a6ad05daf67dedd256dbc6492573b8859d2ba5c7657184fbd1b9b598e519"

// Their lots differ only in the last nibble, so their leaves share a branch.
fn three_neighbors() -> Trie<Title> { Trie.of([ada, grace, seller]) }

test "a removed title leaves an empty slot, and the others are still included" {
  var trie = three_neighbors()
  expect trie.remove(seller)
  expect trie.size == 2
  expect "{trie.root()}" == "747088cf8f8d60d4dd579375901958ba6e356f1fbfca9f8c0137d1e66892a425"
  expect verified_gap(trie, seller) == Gap { obstacle: :empty_slot, depth: 7 }
  confirm_included(trie, ada)
  confirm_included(trie, grace)
  expect not trie.remove(seller)
}

test "removing a title that isn't there changes nothing" {
  stranger = each(Title { lot: 17, owner: "Bob" }, Title { lot: 4096, owner: "Ada" })
  var trie = three_neighbors()
  expect not trie.remove(stranger)
  expect trie.size == 3 and "{trie.root()}" == root_of_three
}

test "nothing is removed from an empty trie" (title: Title) {
  var trie = Trie<Title>.new()
  expect not trie.remove(title)
  expect trie.size == 0 and trie.root() == Trie<Title>.new().root()
}

test "a proof from before a removal verifies against its own root only, and the title can return" {
  var trie = three_neighbors()
  handed_out = trie.root()
  :inclusion(inclusion) = trie.proof_for(seller) else panic("it's registered")
  expect trie.remove(seller)
  expect handed_out.verify_inclusion(seller, inclusion) succeeds
  expect trie.root().verify_inclusion(seller, inclusion) fails :wrong_hash

  expect trie.insert(seller)
  expect trie.size == 3 and "{trie.root()}" == root_of_three
}

test "a lot that's sold has no holder, and then just its buyer" {
  var trie = three_neighbors()
  expect trie.remove(seller)
  confirm(trie, lot(19), [])

  alan = Title { lot: 19, owner: "Alan" }
  expect trie.insert(alan)
  expect "{trie.root()}" == "3da4742a2c79901f2dae4a82e4db92cf1a2979cf4610d8c8cbfbbe545f539bf4"
  confirm(trie, lot(19), [alan])
}

test "a shared lot keeps its other holders" {
  eve = Title { lot: 17, owner: "Eve" }
  var trie = Trie.of([ada, bob, eve, grace])
  expect trie.remove(bob)
  expect "{trie.root()}" == "99b0cf066b4f8bf96e190ac9e07a0174986efb956eea4801a282f8acd2510cd5"
  confirm(trie, lot(17), [ada, eve])
  expect confirm(trie, lot(17), [ada, bob, eve]) fails :wrong_list
}

test "a licence is removed by its handle in any case" {
  var trie = Trie.of([licence("Ada", 2025), licence("Ada", 2026), licence("Ada", 2027)])
  expect trie.remove(licence("ADA", 2026))
  expect trie.size == 2 and not trie.has(licence("Ada", 2026))
  expect trie.root() == Trie.of([licence("Ada", 2025), licence("Ada", 2027)]).root()
}

test "removing the only title leaves the empty trie" {
  var trie = Trie.of([ada])
  expect trie.remove(ada)
  expect trie.size == 0
  expect "{trie.root()}" == "df3f619804a92fdb4057192dc43dd748ea778adc52bc498ce80524c014b81119"
  expect verified_gap(trie, ada) == Gap { obstacle: :empty_trie, depth: 0 }
}

// If the branch stayed, with Ada's leaf as its one child, the verifier would reject all of these.
test "a title whose only neighbor is removed still has its root, its proof and its lookup" {
  var trie = Trie.of([ada, grace])
  expect trie.remove(grace)
  expect trie.root() == Trie.of([ada]).root()
  expect verified_gap(trie, grace) == Gap { obstacle: :other_leaf, depth: 0 }
  confirm_included(trie, ada)
  confirm(trie, lot(17), [ada])
  confirm(trie, lot(18), [])
}

data Unit {}

test "a record whose key is empty, or that isn't equal to itself, can be removed" {
  var units = Trie.of([Unit {}]), floats = Trie<F64>.of([0.0, 0.0 / 0.0])
  expect units.remove(Unit {}) and units.size == 0
  expect floats.remove(-0.0) and floats.remove(0.0 / 0.0) and floats.size == 0
}

test "a removal leaves a copy of the trie as it was" {
  before = three_neighbors()
  var after = copy before
  expect after.remove(seller)
  expect before.has(seller) and "{before.root()}" == root_of_three
}
