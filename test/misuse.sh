#!/bin/sh
# Checks what the compiler refuses of a program that imports the package. A Stet test can't, since
# it has to compile. Each misuse has to be refused for its own reason, and not for a typo.
set -eu

package=$(pwd)
project=$(mktemp -d)
trap 'rm -rf "$project"' EXIT
cd "$project"
stet new . tool empty > report 2>&1
stet add "$package" you/patricia > report 2>&1

# Succeeds if the program on standard input gets past the compiler and the prover.
passes() {
  { echo 'import you/patricia'; cat; } > src/main.stet
  stet prove > report 2>&1
}

complain() {
  echo "$1" >&2
  cat report >&2
  exit 1
}

accepted() {
  passes || complain "$1 was refused."
}

refused() {
  if passes; then complain "$1 was accepted."; fi
  grep -qF -- "$2" report || complain "$1 was refused, but not with: $2"
  if stet build > report 2>&1; then complain "$1 was built."; fi
}

# ## Keys

accepted 'A fair program' <<'END'
import json { Json }

type Account { id: Int }
Account is Equal
Account is patricia.Keyed { may read }

type Handle { text: Text }
Handle is Equal {
  fn equals(self, other: Self) -> Bool { @text.lower_ascii() == other.text.lower_ascii() }
}
Handle is patricia.Canonical {
  fn canonical(self) -> Text { @text.lower_ascii() }
}

type Outline = item(F64) | group(List<Outline>)
data Member { account: Account, handle: Handle, outline: Outline, roles: Set<Text> }
data Reply is Json { root: patricia.Root<Member>, answer: patricia.Proof }

fn main() {
  member = Member {
    account: Account { id: 1 },
    handle: Handle { text: "Ada" },
    outline: :item(0.5),
    roles: Set(),
  }

  var trie = patricia.Trie.of([member])
  _ = trie.insert(member)
  sent = json.encode(Reply { root: trie.root(), answer: trie.proof_for(member) })
  reply = json.decode<Reply>(sent)
  :inclusion(inclusion) = reply.answer else return
  _ = reply.root.included(reply.root.verify_inclusion(member, inclusion))
}
END

accepted 'A record that lends floats and collections' <<'END'
type Account { rate: F64, roles: Set<Text>, limits: Map<Text, Int>, notes: Deque<Text> }
Account is patricia.Keyed { may read }
fn main() {
  _ = patricia.Trie.of([Account { rate: 0.5, roles: Set(), limits: Map(), notes: Deque() }])
}
END

# Nothing can be proved of a Shelf's key, since the prover can't see that its recursion ends. So
# this fails if a line for Keyed leaves its program with any claim about keys to prove.
for children in 'List<Folder>' 'Box<Folder>?' 'Map<Text, Folder>' 'Deque<Folder>' Value Shelf Bag; do
  accepted "A record that holds itself through $children" <<END
pub type Value = number(F64) | folder(Box<Folder>) | object(Map<Text, Value>)

pub type Shelf { folders: List<Folder> }
pub Shelf is patricia.Canonical {
  fn canonical(self) -> List<Folder> { @folders.sorted_by(folder => folder.name[..]) }
}

pub type Bag { folders: List<Folder> }
pub Bag is patricia.Canonical {
  fn canonical(self) -> List<List<u8>> { @folders.map(folder => patricia.key(folder)).sorted() }
}

pub type Folder { name: Text, children: $children }
pub Folder is patricia.Keyed { may read }
fn main() { _ = patricia.Trie<Folder>.of([]) }
END
done

accepted "A claim of the program's own, at any record type" <<'END'
pub fn enroll<T: patricia.Keyed>(edit trie: patricia.Trie<T>, record: T) {
  claim trie.has(record)

  _ = trie.insert(record)
}
fn main() {}
END

refused 'A record that skips a field' 'Account skips a field' <<'END'
type Account { id: Int, balance: Int = 0 }
Account is patricia.Keyed { may read; skip balance }
fn main() { _ = patricia.key(Account { id: 1 }) }
END

refused 'A generic record that skips a field' 'Tagged skips a field' <<'END'
type Tagged<T> { value: T, tag: Int = 0 }
Tagged<T: patricia.Keyed> is patricia.Keyed { may read; skip tag }
fn main() { _ = patricia.key(Tagged<u8> { value: 1 }) }
END

refused 'A record with its own equals' 'Handle has its own `equals`' <<'END'
type Handle { text: Text }
Handle is Equal {
  fn equals(self, other: Self) -> Bool { @text.lower_ascii() == other.text.lower_ascii() }
}
Handle is patricia.Keyed { may read }
fn main() { _ = patricia.key(Handle { text: "Ada" }) }
END

refused 'Its own equals, deep inside a record' 'Pair has its own `equals`' <<'END'
type Pair<T> { value: T, hits: Int }
Pair<T: Equal> is Equal {
  fn equals(self, other: Self) -> Bool { @value == other.value }
}
Pair<T: patricia.Keyed> is patricia.Keyed { may read }
data Team { members: Map<Int, List<Pair<u8>?>> }
fn main() { _ = patricia.Trie<Team>.new().has(Team { members: Map() }) }
END

refused 'A key that is written by hand' 'error: not-public' <<'END'
data Account { id: Int }
Account is patricia.Keyed {
  spec fn encoding(self) -> List<u8> { [0] }
  fn put_key(self, edit out: List<u8>) { out.push(0) }
}
fn main() { _ = patricia.key(Account { id: 1 }) }
END

# ## Forms that never end

another_type='canonical form has to be of another type'

own_form='type Handle { text: Text }
Handle is Equal {
  fn equals(self, other: Self) -> Bool { @text.lower_ascii() == other.text.lower_ascii() }
}
Handle is patricia.Canonical {
  fn canonical(self) -> Handle { Handle { text: @text.lower_ascii() } }
}'

refused 'A form of its own type, in a field that is none' "Handle's $another_type" <<END
$own_form
data Title { lot: u32, agent: Handle? }
fn main() { _ = patricia.Trie.of([Title { lot: 17, agent: none }]) }
END

# ## Verified values

refused 'Sealing a value' 'error: not-yours' <<'END'
fn forge(take unchecked: patricia.Inclusion<u8>) -> patricia.Included<u8> {
  patricia.Verified(unchecked)
}
fn main() {}
END

refused 'Making what an Included holds' 'error: private-field' <<'END'
fn main() { _ = patricia.Inclusion<u8> { root: patricia.Trie<u8>.new().root(), record: 1 } }
END

refused 'Passing an unsealed value as an Included' 'error: type-mismatch' <<'END'
fn forge(take unchecked: patricia.Inclusion<u8>) -> patricia.Included<u8> { unchecked }
fn main() {}
END

refused 'Passing an unsealed value as an Excluded' 'error: type-mismatch' <<'END'
fn forge(take unchecked: patricia.Exclusion<u8>) -> patricia.Excluded<u8> { unchecked }
fn main() {}
END

refused 'Passing an Excluded as an Included' 'error: type-mismatch' <<'END'
fn forge(take absent: patricia.Excluded<u8>) -> patricia.Included<u8> { absent }
fn main() {}
END

for kind in Included Excluded; do
  refused "Reading an $kind without a root" 'error: private-field' <<END
fn peek(verified: patricia.$kind<u8>) -> u8 { reveal verified.record }
fn main() {}
END

  refused "Changing an $kind" 'error: unknown-member' <<END
fn forge(edit verified: patricia.$kind<u8>) { verified.record = 2 }
fn main() {}
END

  refused "Decoding an $kind from JSON" 'the trait `json.Json`' <<END
import json
fn main() { _ = json.try_decode<patricia.$kind<u8>>("null") }
END

  refused "Decoding an $kind from bytes" 'the trait `bytes.Bytes`' <<END
import bytes
fn main() { _ = bytes.try_decode<patricia.$kind<u8>>("") }
END

  refused "Getting an $kind from a host" 'error: not-yours' <<END
pub port Mint { forge() -> patricia.$kind<u8> }
fn main() {}
END
done

# ## Roots and tries

refused 'Checking a record of another type' 'error: type-mismatch' <<'END'
fn check(root: patricia.Root<u64>, record: Text, inclusion: patricia.InclusionProof) {
  _ = root.verify_inclusion(record, inclusion)
}
fn main() {}
END

refused "Reaching a trie's nodes" 'error: private-field' <<'END'
fn graft(edit trie: patricia.Trie<u8>, other: patricia.Trie<u16>) { trie.tree = other.tree }
fn main() {}
END
