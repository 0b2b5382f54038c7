#!/bin/sh
# Checks what the compiler refuses of a program that imports the package. A Stet test can't, since
# it has to compile. Each misuse has to be refused for its own reason, and not for a typo.
set -eu

package=$(pwd)
project=$(mktemp -d)
trap 'rm -rf "$project"' EXIT
cd "$project"
stet new . tool empty > report 2>&1
stet add "$package" you/patricia > report 2>&1

# Succeeds if the program on standard input gets past the compiler and the prover.
passes() {
  { echo 'import you/patricia'; cat; } > src/main.stet
  stet prove > report 2>&1
}

complain() {
  echo "$1" >&2
  cat report >&2
  exit 1
}

accepted() {
  passes || complain "$1 was refused."
}

refused() {
  if passes; then complain "$1 was accepted."; fi
  grep -qF -- "$2" report || complain "$1 was refused, but not with: $2"
  if stet build > report 2>&1; then complain "$1 was built."; fi
}

# ## Keys

accepted 'A fair program' <<'END'
import json { Json }

type Account { id: Int }
Account is Equal
Account is patricia.Keyed { may read }

type Handle { text: Text }
Handle is Equal {
  fn equals(self, other: Self) -> Bool { @text.lower_ascii() == other.text.lower_ascii() }
}
Handle is patricia.Canonical {
  fn canonical(self) -> Text { @text.lower_ascii() }
}

type Outline = item(F64) | group(List<Outline>)
data Member { account: Account, handle: Handle, outline: Outline, roles: Set<Text> }
data Reply is Json { root: patricia.Root<Member>, answer: patricia.Proof }

fn main() {
  member = Member {
    account: Account { id: 1 },
    handle: Handle { text: "Ada" },
    outline: :item(0.5),
    roles: Set(),
  }

  var trie = patricia.Trie.of([member])
  _ = trie.remove(member)
  _ = trie.insert(member)
  sent = json.encode(Reply { root: trie.root(), answer: trie.proof_for(member) })
  reply = json.decode<Reply>(sent)
  :inclusion(inclusion) = reply.answer else return
  _ = reply.root.included(reply.root.verify_inclusion(member, inclusion))
}
END

accepted 'A record that lends floats and collections' <<'END'
type Account { rate: F64, roles: Set<Text>, limits: Map<Text, Int>, notes: Deque<Text> }
Account is patricia.Keyed { may read }
fn main() {
  _ = patricia.Trie.of([Account { rate: 0.5, roles: Set(), limits: Map(), notes: Deque() }])
}
END

# Nothing can be proved of a Shelf's key, since the prover can't see that its recursion ends. So
# this fails if a line for Keyed leaves its program with any claim about keys to prove.
for children in 'List<Folder>' 'Box<Folder>?' 'Map<Text, Folder>' 'Deque<Folder>' Value Shelf Bag; do
  accepted "A record that holds itself through $children" <<END
pub type Value = number(F64) | folder(Box<Folder>) | object(Map<Text, Value>)

pub type Shelf { folders: List<Folder> }
pub Shelf is patricia.Canonical {
  fn canonical(self) -> List<Folder> { @folders.sorted_by(folder => folder.name[..]) }
}

pub type Bag { folders: List<Folder> }
pub Bag is patricia.Canonical {
  fn canonical(self) -> List<List<u8>> { @folders.map(folder => patricia.key(folder)).sorted() }
}

pub type Folder { name: Text, children: $children }
pub Folder is patricia.Keyed { may read }
fn main() {
  trie = patricia.Trie<Folder>.of([])
  asked = patricia.Question<Folder>.of("a")
  _ = trie.root().verify_lookup(asked, [], trie.lookup_proof(asked))
}
END
done

accepted "A claim of the program's own, at any record type" <<'END'
pub fn enroll<T: patricia.Keyed>(edit trie: patricia.Trie<T>, record: T) {
  claim trie.has(record)

  _ = trie.insert(record)
}
fn main() {}
END

refused 'A record that skips a field' 'Account skips a field' <<'END'
type Account { id: Int, balance: Int = 0 }
Account is patricia.Keyed { may read; skip balance }
fn main() { _ = patricia.key(Account { id: 1 }) }
END

refused 'A generic record that skips a field' 'Tagged skips a field' <<'END'
type Tagged<T> { value: T, tag: Int = 0 }
Tagged<T: patricia.Keyed> is patricia.Keyed { may read; skip tag }
fn main() { _ = patricia.key(Tagged<u8> { value: 1 }) }
END

refused 'A record with its own equals' 'Handle has its own `equals`' <<'END'
type Handle { text: Text }
Handle is Equal {
  fn equals(self, other: Self) -> Bool { @text.lower_ascii() == other.text.lower_ascii() }
}
Handle is patricia.Keyed { may read }
fn main() { _ = patricia.key(Handle { text: "Ada" }) }
END

refused 'Its own equals, deep inside a record' 'Pair has its own `equals`' <<'END'
type Pair<T> { value: T, hits: Int }
Pair<T: Equal> is Equal {
  fn equals(self, other: Self) -> Bool { @value == other.value }
}
Pair<T: patricia.Keyed> is patricia.Keyed { may read }
data Team { members: Map<Int, List<Pair<u8>?>> }
fn main() { _ = patricia.Trie<Team>.new().has(Team { members: Map() }) }
END

refused 'A key that is written by hand' 'error: not-public' <<'END'
data Account { id: Int }
Account is patricia.Keyed {
  spec fn encoding(self) -> List<u8> { [0] }
  fn put_key(self, edit out: List<u8>) { out.push(0) }
}
fn main() { _ = patricia.key(Account { id: 1 }) }
END

# ## Forms that never end

another_type='canonical form has to be of another type'

own_form='type Handle { text: Text }
Handle is Equal {
  fn equals(self, other: Self) -> Bool { @text.lower_ascii() == other.text.lower_ascii() }
}
Handle is patricia.Canonical {
  fn canonical(self) -> Handle { Handle { text: @text.lower_ascii() } }
}'

refused 'A form of its own type, in a field that is none' "Handle's $another_type" <<END
$own_form
data Title { lot: u32, agent: Handle? }
fn main() { _ = patricia.Trie.of([Title { lot: 17, agent: none }]) }
END

refused 'A form of its own type, in a program that only verifies' "Handle's $another_type" <<END
$own_form
type Party = nobody | agents(List<Handle>)
data Title { lot: u32, party: Party }
fn main() {
  root = patricia.Root<Title>.read("00".repeat(32)) else return
  _ = root.verify_exclusion(Title { lot: 17, party: :nobody }, patricia.ExclusionProof { steps: [] })
}
END

# There's a place here for each line for Keyed or Canonical that goes on to another type.
for place in Handle '(u8, Handle)' '[Handle; 2]' '[Handle]' 'List<Handle>' 'Box<Handle>' \
    'Deque<Handle>' 'Map<u8, Handle>' 'Set<Tag>' 'Map<Tag, u8>' Lent Alias; do
  refused "A form of its own type, within $place" "$another_type" <<END
$own_form
type Tag = red | blue
Tag is patricia.Canonical { fn canonical(self) -> Tag { :red } }

type Lent { handle: Handle }
Lent is patricia.Keyed { may read }

data Alias { text: Text }
Alias is patricia.Canonical { fn canonical(self) -> Handle { Handle { text: @text } } }

fn main() { _ = patricia.key<($place)?>(none) }
END
done

# Prints a program in which A's form is $1, B's is $2 and C's is $3, and which takes an A's key.
forms() {
  cat <<END
data A { n: u8 }
data B { n: u8 }
data C { n: u8 }
A is patricia.Canonical { fn canonical(self) -> $1 { $1 { n: @n } } }
B is patricia.Canonical { fn canonical(self) -> $2 { $2 { n: @n } } }
C is patricia.Canonical { fn canonical(self) -> $3 { $3 { n: @n } } }
data End { n: u8 }
fn main() { _ = patricia.key(A { n: 1 }) }
END
}

# These are all the ways that three forms can follow each other. A key has to be refused just when
# it comes back to a type, and a loop that no key reaches does no harm.
forms End B B | accepted 'One form, beside a loop'
forms B End C | accepted 'Two forms, beside a loop'
forms B C End | accepted 'Three forms'
forms A End End | refused 'A to A' "A's $another_type"
forms B A End | refused 'A to B to A' "$another_type"
forms B B End | refused 'A to B to B' "B's $another_type"
forms B C A | refused 'A to B to C to A' "$another_type"
forms B C B | refused 'A to B to C to B' "$another_type"
forms B C C | refused 'A to B to C to C' "C's $another_type"

# Prints a program that takes the key of a Handle whose form is the $1 that $2 makes.
wrapped_form() {
  cat <<END
data Handle { text: Text }
type Lower = Handle where it.text == it.text.lower_ascii()
type Marked = distinct Handle
data Just<T> { value: T }
Just<T: Copy> is patricia.Canonical { fn canonical(self) -> T { copy @value } }

Handle is patricia.Canonical {
  fn canonical(self) -> $1 {
    lower = Handle { text: @text.lower_ascii() }
    $2
  }
}
fn main() { _ = patricia.key(Handle { text: "Ada" }) }
END
}

# Each of these has the key of the Handle that's inside, so there's nothing between the forms.
while IFS='|' read -r form value; do
  wrapped_form "$form" "$value" | refused "The form $form" "Handle's $another_type"
done <<'END'
Lower|lower
Marked|Marked(lower)
Box<Handle>|Box.of(lower)
Frozen<Marked>|Frozen.of(Marked(lower))
Just<Handle>|Just { value: lower }
END

wrapped_form 'Just<Just<Text>>' 'Just { value: Just { value: lower.text } }' \
  | accepted 'A form that passes one generic type twice'

refused 'A form that grows for ever' 'ever larger types' <<'END'
data Just<T> { value: T }
Just<T: Copy> is patricia.Canonical {
  fn canonical(self) -> Just<Just<T>> { Just { value: copy self } }
}
fn main() { _ = patricia.key(Just<u8> { value: 1 }) }
END

# ## Questions

# Prints a program that asks for records of the type $1 by the values $2.
asking() {
  cat <<END
data Title { lot: u32, owner: Text }
type Status = vacant | leased(u32)
type Share = u8 where it <= 100
type LotId = distinct u32

type Account { id: Int, name: Text }
Account is patricia.Keyed { may read }

data Handle { text: Text }
Handle is patricia.Canonical { fn canonical(self) -> Text { @text.lower_ascii() } }

type Alias = distinct Title
Alias is patricia.Canonical { fn canonical(self) -> Text { @value.owner } }

data Entry { title: Title }
Entry is patricia.Canonical { fn canonical(self) -> Title { @title } }

type Lent { id: Int }
Lent is patricia.Keyed { may read }
Lent is patricia.Canonical { fn canonical(self) -> Bool { @id > 0 } }

// Each of these fields has a condition of its own, and so a type that has no name.
data Deed { lot: u32 where it > 0, owner: Text where not it.is_empty() }
data Lease { lot: u32 where it > 0 }
data Stake { share: Share where it > 0 }
data Plot { lot: LotId where it != LotId(0) }
const deed = Deed { lot: 17, owner: "Ada" }

type Lot = u32 where it > 0
data Parcel { lot: Lot }

// This has the name of one of the package's types.
data Gap { depth: u8 }

fn main() { _ = patricia.Question<$1>.of($2) }
END
}

while IFS='|' read -r record values; do
  asking "$record" "$values" | accepted "Asking for a $record by $values"
done <<'END'
Title|u32(17), "Ada"
Account|17
(Str, u8)|"Ada".lower_ascii()
(Status, Handle, u8)|Status.vacant, Handle { text: "Ada" }
(Share, LotId)|Share(1), LotId(17)
Deed|u32(17), "Ada"
Deed|deed.lot, deed.owner
Stake|Share(0)
Plot|LotId(17)
END

while IFS='|' read -r record values; do
  asking "$record" "$values" \
    | refused "Asking for a $record by $values" 'just the types of the leading fields'
done <<'END'
Title|u16(17)
Title|17
Title|LotId(17)
Title|"Ada"
Title|"Ada", u32(17)
Title|u32(17), "Ada", u8(1)
Title|(u32(17), "Ada")
Title|
Account|u64(17)
(Share, u8)|u8(1)
(Handle, u16)|"ada"
([u8; 2], u8)|[u8(1), 2, 3]
(List<u16>, u8)|[u8(1)].list()
(patricia.Gap, u8)|Gap { depth: 1 }
Box<Title>|u16(17)
Deed|u64(17)
Deed|17
Deed|Lot(17)
Deed|LotId(17)
Title|deed.lot
Lease|deed.lot
Parcel|u32(17)
Parcel|deed.lot
Stake|u8(1)
Plot|u32(17)
(LotId, u8)|u32(17)
(Box<u32>, u8)|u32(17)
END

# The condition is on the Deed's field, and not on the Slot's.
refused "Asking by a plain value for a field of another field's type" \
    'just the types of the leading fields' <<'END'
data Deed { lot: u32 where it > 0 }
data Slot<T> { lot: T }
fn ask<T: patricia.Keyed>(_lot: T) { _ = patricia.Question<Slot<T>>.of(u32(17)) }
fn main() { ask(Deed { lot: 17 }.lot) }
END

while IFS='|' read -r record values; do
  asking "$record" "$values" \
    | refused "Asking for a $record by $values" 'a record or a tuple that has no canonical form'
done <<'END'
Status|u32(1)
Title?|u32(17)
Handle|"ada"
Frozen<Handle>|"ada"
Alias|u32(17)
Lent|17
Entry|u32(17)
Entry|Title { lot: 17, owner: "Ada" }
u32|u32(17)
[u8; 2]|u8(1)
END

refused 'Making a question by hand' 'error: private-field' <<'END'
fn main() { _ = patricia.Question<(u32, u8)> { path: [0], count: 1 } }
END

# ## Verified values

refused 'Sealing a value' 'error: not-yours' <<'END'
fn forge(take unchecked: patricia.Inclusion<u8>) -> patricia.Included<u8> {
  patricia.Verified(unchecked)
}
fn main() {}
END

refused 'Making what an Included holds' 'error: private-field' <<'END'
fn main() { _ = patricia.Inclusion<u8> { root: patricia.Trie<u8>.new().root(), record: 1 } }
END

refused 'Passing an unsealed value as an Included' 'error: type-mismatch' <<'END'
fn forge(take unchecked: patricia.Inclusion<u8>) -> patricia.Included<u8> { unchecked }
fn main() {}
END

refused 'Passing an unsealed value as an Excluded' 'error: type-mismatch' <<'END'
fn forge(take unchecked: patricia.Exclusion<u8>) -> patricia.Excluded<u8> { unchecked }
fn main() {}
END

refused 'Passing an Excluded as an Included' 'error: type-mismatch' <<'END'
fn forge(take absent: patricia.Excluded<u8>) -> patricia.Included<u8> { absent }
fn main() {}
END

while IFS='|' read -r peek reason; do
  refused "Getting at a gap by $peek" "$reason" <<END
fn peek(verified: patricia.Excluded<u8>) { _ = $peek }
fn main() {}
END
done <<'END'
verified.gap|error: unknown-member
reveal verified.gap|error: private-field
reveal verified|error: not-yours
"{verified}"|error: not-printable
verified == verified|error: not-comparable
patricia.key(verified)|error: unmet-trait
END

for kind in Included Excluded; do
  refused "Reading an $kind without a root" 'error: private-field' <<END
fn peek(verified: patricia.$kind<u8>) -> u8 { reveal verified.record }
fn main() {}
END

  refused "Changing an $kind" 'error: unknown-member' <<END
fn forge(edit verified: patricia.$kind<u8>) { verified.record = 2 }
fn main() {}
END

  refused "Decoding an $kind from JSON" 'the trait `json.Json`' <<END
import json
fn main() { _ = json.try_decode<patricia.$kind<u8>>("null") }
END

  refused "Decoding an $kind from bytes" 'the trait `bytes.Bytes`' <<END
import bytes
fn main() { _ = bytes.try_decode<patricia.$kind<u8>>("") }
END

  refused "Getting an $kind from a host" 'error: not-yours' <<END
pub port Mint { forge() -> patricia.$kind<u8> }
fn main() {}
END
done

accepted 'A fair lookup' <<'END'
import json { Json }

data Title { lot: u32, owner: Text }
data Reply is Json { titles: List<Title>, shown: patricia.LookupProof }

fn main() {
  titles = [Title { lot: 17, owner: "Ada" }].list()
  trie = patricia.Trie.of(titles)
  asked = patricia.Question<Title>.of(u32(17))
  reply = json.decode<Reply>(json.encode(Reply { titles, shown: trie.lookup_proof(asked) }))
  _ = trie.root().found(asked, trie.root().verify_lookup(asked, reply.titles, reply.shown))
}
END

while IFS='|' read -r misuse reason; do
  refused "Misusing a Found by $misuse" "$reason" <<END
import bytes
import json

type Pair = (u8, u8)
type Found = patricia.Found<Pair>

fn misuse(
  edit verified: Found,
  take unchecked: patricia.Lookup<Pair>,
  take present: patricia.Included<Pair>,
  root: patricia.Root<Pair>,
  asked: patricia.Question<Pair>,
) {
  $misuse
}
fn main() {}
END
done <<'END'
verified = patricia.Verified(unchecked)|error: not-yours
verified = unchecked|error: type-mismatch
verified = present|error: type-mismatch
_ = patricia.Lookup<Pair> { root, asked, records: [] }|error: private-field
verified.records = []|error: unknown-member
if root.found(asked, verified) is some(list) { list[0] = (1, 1) }|error: immutable
_ = json.try_decode<Found>("null")|the trait `json.Json`
_ = bytes.try_decode<Found>("")|the trait `bytes.Bytes`
_ = json.encode(verified)|the trait `json.Json`
_ = verified.records|error: unknown-member
_ = reveal verified.records|error: private-field
_ = reveal verified|error: not-yours
_ = "{verified}"|error: not-printable
_ = verified == verified|error: not-comparable
_ = patricia.key(verified)|error: unmet-trait
END

refused 'Getting a Found from a host' 'error: not-yours' <<'END'
pub port Mint { forge() -> patricia.Found<(u8, u8)> }
fn main() {}
END

# ## Roots and tries

refused 'Checking a record of another type' 'error: type-mismatch' <<'END'
fn check(root: patricia.Root<u64>, record: Text, inclusion: patricia.InclusionProof) {
  _ = root.verify_inclusion(record, inclusion)
}
fn main() {}
END

refused 'Asking a question about another type' 'error: type-mismatch' <<'END'
fn ask(trie: patricia.Trie<(u32, u8)>) {
  _ = trie.lookup_proof(patricia.Question<(u16, u8)>.of(u16(17)))
}
fn main() {}
END

refused "Reaching a trie's nodes" 'error: private-field' <<'END'
fn graft(edit trie: patricia.Trie<u8>, other: patricia.Trie<u16>) { trie.tree = other.tree }
fn main() {}
END
