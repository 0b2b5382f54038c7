// Lookups by a field that has a condition of its own.

import patricia { Question, Trie }
import ./lookups { confirm }

data Title { lot: u32 where it > 0, owner: Text where not it.is_empty() }

const ada = Title { lot: 17, owner: "Ada" }
const bob = Title { lot: 17, owner: "Bob" }
const grace = Title { lot: 18, owner: "Grace" }

fn registry() -> Trie<Title> { Trie.of([ada, bob, grace]) }

test "a field takes a value of the type that its condition is written on" {
  expect "{registry().root()}" == "f9ae40d756194030bd56edc7a3238a8efc71ab4e737867658434b27b27bac68a"
  confirm(registry(), Question<Title>.of(u32(17)), [ada, bob])
  confirm(registry(), Question<Title>.of(u32(17), "Bob"), [bob])
}

test "a value that fails the condition matches nothing" {
  confirm(registry(), Question<Title>.of(u32(0)), [])
  confirm(registry(), Question<Title>.of(u32(17), ""), [])
}

test "a value from a record's field makes the same question as a plain one" {
  plain = Question<Title>.of(u32(17))
  root = registry().root()
  verified = root.verify_lookup(plain, [ada, bob], registry().lookup_proof(plain))
  expect root.found(Question<Title>.of(ada.lot), verified) == [ada, bob].list()
  confirm(registry(), Question<Title>.of(bob.lot, "Bob"), [bob])
  confirm(registry(), Question<Title>.of(u32(17), bob.owner), [bob])
}
