# patricia
A Merkle Patricia trie over records of your own types. Publish one hash, the root, and then show anyone that a record is in your set, or that it isn't, without handing over the set. You can also look records up by their leading fields, and show that none was left out.

Add it to your program with `stet add DIR you/patricia`, where DIR is this folder.

```stet
import json
import you/patricia { Included, Proof, Root, Trie }

data Title { lot: u32, owner: Text }

fn main() {
  // The publisher builds a trie, publishes its root, and answers a query.
  var registry = Trie.of([Title { lot: 17, owner: "Ada" }, Title { lot: 18, owner: "Grace" }])
  _ = registry.insert(Title { lot: 19, owner: "Edsger" })
  published = "{registry.root()}"
  title = Title { lot: 17, owner: "Ada" }
  reply = json.encode(registry.proof_for(title))

  // The verifier needs only the root, the record and the reply. A bad proof fails with a Rejection.
  root = Root<Title>.read(published) else panic("that isn't a root")
  match json.decode<Proof>(reply) {
    :inclusion(inclusion) => certify(root, root.verify_inclusion(title, inclusion))
    :exclusion(exclusion) => {
      absent = root.verify_exclusion(title, exclusion)
      gap = root.gap(absent) else panic("it was checked against this root")
      Console.print("It's absent: {gap}")
    }
  }
}

// Only a successful verification makes an Included, so this can't be given an unchecked title.
fn certify(root: Root<Title>, verified: Included<Title>) {
  title = root.included(verified) else panic("it was checked against another root")
  Console.print("{title.owner} owns lot {title.lot}.")
}
```

demo/main.stet is a longer example. Build it with `stet build demo/main.stet -o tmp/demo`.

| Call | What it does |
|-|-|
| `Trie<T>.new()`, `Trie.of(records)` | Makes a set. `of` is several times faster than inserting each record. |
| `trie.insert(record)` | Adds a record, and returns false if it was already there. |
| `trie.remove(record)` | Takes out the record that has the same key, and returns false if there's none. |
| `trie.has(record)`, `trie.size` | Look at the set. |
| `trie.root()` | Returns a `Root<T>`, which prints as 64 hex digits. `Root<T>.read(text)` reads one. |
| `trie.proof_for(record)` | Returns an inclusion proof or an exclusion proof. Send it as JSON or bytes. |
| `root.verify_inclusion(record, proof)` | Returns an `Included<T>`, or fails with a `Rejection`. |
| `root.verify_exclusion(record, proof)` | Returns an `Excluded<T>`, or fails with a `Rejection`. |
| `root.included(verified)`, `root.excluded(verified)` | Return the record, or none if it was verified against another root. |
| `root.gap(verified)` | Says where an absent record's path ends or diverges, and at what. Returns none if it was verified against another root. |
| `Question<T>.of(values…)` | Asks for the records whose leading fields have these values. `question.matches(record)` tests one. |
| `trie.lookup_proof(question)` | Returns a `LookupProof`. Send it as JSON or bytes, beside the matching records. |
| `root.verify_lookup(question, records, proof)` | Returns a `Found<T>`, or fails with a `LookupRejection`. |
| `root.found(question, verified)` | Returns the list in the order that it was checked, or none if it was verified against another root or for another question. |
| `key(record)` | Returns a record's canonical key. |

**Time and memory depend on the records' shape,** and not just on their number. A branch has 16 slots however few children it has, so records that part two at a time cost more. These figures are for `Trie.of` with a million records, in a native build on one machine. The memory is the process's peak, counting the input list.

| The million records | Time | Memory |
|-|-|-|
| Titles of `{ lot: u32, owner: Text }`, with consecutive lots and one short name | 0.4 s | 205 MB |
| Titles with scattered lots, and names such as "Owner 123456" | 1.5 s | 285 MB |
| Titles with consecutive lots, two to a lot | 0.7 s | 370 MB |
| Lists of 20 Bools | 6 s | 530 MB |

A proof from any of those three tries of titles is under 3 KB as bytes.

`Trie.of` and `verify_lookup` take time roughly in proportion to the keys' total size, whatever the records and their order. A record whose Sets, Maps or Deques hold each other has its key copied once for each level, which about doubled its time at 60 levels.

## Lookups
A proof that Ada holds lot 17 doesn't rule out a second holder. A lookup does, and it can show that a lot has no holder. A root that's already published serves for it.

```stet
import json { Json }
import you/patricia { LookupProof, Question, Trie }

data Title { lot: u32, owner: Text }
data Holders is Json { titles: List<Title>, shown: LookupProof }

fn main() {
  store = [Title { lot: 17, owner: "Ada" }, Title { lot: 17, owner: "Bob" }, Title { lot: 18, owner: "Grace" }]
  registry = Trie.of(store)
  root = registry.root()

  // A trie keeps no records, so the publisher takes the matching ones from its own store.
  asked = Question<Title>.of(u32(17))
  titles = store.filter(title => asked.matches(title))
  reply = json.encode(Holders { titles, shown: registry.lookup_proof(asked) })

  // The verifier needs only the root, its own question and the reply.
  holders = json.decode<Holders>(reply)
  verified = root.verify_lookup(asked, holders.titles, holders.shown)
  found = root.found(asked, verified) else panic("it was checked for this root and question")
  Console.print("Lot 17 has just these holders: {found.map(title => title.owner)}")
}
```

A question gives values for the first field of a record or a tuple, or the first two, and so on, as in `Question<Title>.of(u32(17), "Bob")`. A record matches if each of those fields has the same key as its value. So a text matches whole, and never by its start.

**The values need just the fields' types,** or the build is refused, since a question of another type would wrongly find nobody. So write `u32(17)`, as a bare `17` is an Int. A Str counts as a Text, but not inside a tuple or a list. A field with its own condition, such as `lot: u32 where it > 0`, takes the type that the condition is written on, or a value from that field of a record. A value that fails the condition is allowed, and matches nothing. A field of a named refined or distinct type needs that type. A lookup in a variant, or in a type that has a canonical form, is refused too, though a field may be either. A refined or distinct type, a Box or a Frozen is asked by the fields of the record inside.

The list may be empty, and in any order. One with a record that doesn't match is rejected as `record_doesnt_match`, and one with a repeat as `repeated_record`. One that leaves a match out, or adds one, is `wrong_list`.

Neither a proof's size nor the time to make it grows with the number of matches, and checking a list takes about as long as building a trie of it. Among a million records of a u8 and a u32, the proof for 100,000 matches is about 400 bytes, and they're checked in under a second. Every list gets its verdict, however deep a trie its keys make.

## Removing a record
When a lot is sold, take out the seller's title and insert the buyer's. The new root, proofs and lookups are ready as soon as each call returns.

```stet
import you/patricia { Question, Trie }

data Title { lot: u32, owner: Text }

fn main() {
  seller = Title { lot: 19, owner: "Edsger" }
  buyer = Title { lot: 19, owner: "Alan" }
  var registry = Trie.of([Title { lot: 17, owner: "Ada" }, Title { lot: 18, owner: "Grace" }, seller])

  if not registry.remove(seller) { panic("the seller doesn't hold that lot") }
  _ = registry.insert(buyer)

  // Under the new root, the buyer is the lot's only holder.
  root = registry.root()
  asked = Question<Title>.of(u32(19))
  verified = root.verify_lookup(asked, [buyer], registry.lookup_proof(asked))
  found = root.found(asked, verified) else panic("it was checked for this root and question")
  Console.print("Lot 19 has just these holders: {found.map(title => title.owner)}")
}
```

A removal leaves the root that the other records would have had without it. The record's proof becomes one of exclusion, whose gap is the empty slot where its leaf was, if that branch still has two children. A branch can't have just one, so otherwise it's merged into its last child, and the gap is `other_leaf` or `other_extension`. Removing the only record leaves the empty trie.

**A removal doesn't revoke a proof.** The seller's old one still verifies against the old root, so a verifier who wants today's holder needs today's root.

A removal takes about as long as an insert, which is 5 to 10 microseconds among the million titles with scattered lots. Either one copies and hashes a neighbor's key again if it moves that neighbor's leaf, so it's slower beside a very large record.

## Before you publish a root
- **Both sides need the same record type.** A key has no field names or type name. If you add, reorder or resize a field, or reorder a variant's cases, a present record can be shown absent from an older root. Publish the type with the root.
- **Whoever may ask for proofs can learn about other records.** Keys aren't hashed before they go in the trie, and an extension in a proof shows its whole run, which is a part that keys share. So two records that differ only in their last field give all their other fields away. A leaf in a proof has only the hash of the rest of its path, but a guess can be confirmed against it. So a set of short or guessable records can be listed, with about one and a half queries for each.
- **Whoever may ask for lookups can list the set.** They get every match without guessing its other fields, and a proof's branches and extensions show which other questions have matches. Of records that don't match, a lookup proof shows only hashes and extensions' runs, with one exception. **If nothing matches and the question's path ends at another record's leaf, the proof shows the rest of that key,** since a hash can't show that it doesn't match. That gives the whole record away, however hard it is to guess, and the proof is as long as that key.
- **A random first field hides records, but spoils proofs of absence.** A long one stops the listing by guesses, though not by lookups. But an exclusion proof then only shows that the record is absent with that random value, and it may be present with another.
- **Two different roots show that two sets differ only if both were built honestly.** A dishonest publisher can make several roots for one set, with an extension that doesn't lead to a branch, or a leaf that matches no record. The verifier accepts both.

## Keys
Variants, tuples and `data` records have keys with nothing to declare. Numbers are big-endian.

| Type | Its key |
|-|-|
| A record, a tuple or an array | Its parts, in order |
| An integer | Its type's width, in two's complement. An Int has 8 bytes |
| Bool, Char | 1 byte, and 4 bytes |
| F32, F64 | Its bits. -0.0 is written as 0.0, and every NaN as the positive quiet NaN |
| Text, Str | An 8-byte count of bytes, and then its UTF-8 |
| A List or a slice | An 8-byte count, and then its items |
| A variant | A 4-byte position of its case, and then the case's values. `none` is 0 and `some` is 1 |
| A Set, a Map or a Deque | A list of byte lists, one for each item's key, or for each entry's key and value. A Set's and a Map's are sorted |
| A refined or distinct type, a Box or a Frozen | What's inside |
| A Decimal, an index, Duration, Moment, `time.Date`, `time.TimeOfDay` | An Int: its units, its position, microseconds, microseconds since 1970, days since 1970, milliseconds |
| `time.Timestamp`, `uuid.Uuid` | Its seconds and nanoseconds as two Ints, and its 16 bytes |

All NaNs count as one value, so a record that holds one can be inserted and found, though `==` says that it isn't equal to itself. 0.0 and -0.0 share a key.

A record with private fields has to lend them, and can't skip any. One that has its own `equals` gives a canonical form instead. A type with no `equals` of its own may have a form too, which is how a distinct type over one that isn't in the table, such as a Url, gets a key.

Either way, you answer for the form: two values have to be equal exactly when their forms are. If a form leaves a field out, a record verifies as included whatever that field holds.

A form has to be of another type. If it isn't, a program that takes the type's key is refused when it's built, wherever in a record the type sits. So is one in which a type's form is a second type, and so on round to the first. A refined or distinct type, a Box or a Frozen counts as what's inside.

A form may hold its own type in a collection, a record, a tuple or a variant, as a folder's form holds a list of smaller folders. **The build doesn't check that such a form ends,** so see that it only holds smaller values. If it holds the value itself, or `canonical` takes the value's own key, the program builds, and then panics with "The recursion is too deep" when it meets one.

```stet
type Account { id: Int }
Account is patricia.Keyed { may read }

type Handle { text: Text }
Handle is Equal {
  fn equals(self, other: Self) -> Bool { @text.lower_ascii() == other.text.lower_ascii() }
}
Handle is patricia.Canonical {
  fn canonical(self) -> Text { @text.lower_ascii() }
}
```

## Hashes
A key's path is its hex digits, or nibbles. A node's digest is the SHA-256 of the key of its `Step`, and the root is the top node's digest. A proof is the steps along a path, from the top.

    type Step = empty | leaf(Digest) | extension(List<Nibble>, Digest) | branch(List<Digest?>)

A Digest is an array of 32 bytes, and a Nibble takes one byte. `empty` is the trie with no records. A leaf has the SHA-256 of the key of the `List<Nibble>` that's left of its path. An extension has its run and its child's digest, and a branch has 16 slots. This isn't Ethereum's format.

A question's path is the nibbles of its values' keys. A lookup proof's steps stop above the first node whose records all match, and the verifier works that node's digest out from the list. If nothing matches, they end at the empty trie, branch or extension that the path leaves, or else above a leaf, whose `List<Nibble>` is then in `other_leaf`.

## What's proved
The laws that mention records are in proved.stet. Those about a trie hold after any inserts and removals. Except for those on panics, they cover the calls that return. To "take a collision" means that whoever did it would have found two inputs with the same SHA-256.

**For any record type that can be copied.** These laws go by keys: two records count as one if they have the same key, and a record matches a question if `question.matches` says so. That those agree with `==` is proved only at the sample types below.
- Verifying a false inclusion or exclusion against a trie's root takes a collision, whatever the proof.
- The list of a trie's matching records, each once and in any order, verifies with that trie's lookup proof. Verifying a list that leaves a match out, or adds a record, takes a collision.
- A removal takes out that record and no other. If the record was there, it returns true and lowers the size by one, and otherwise it returns false and changes nothing. It leaves the root that any trie of the other records has.
- Two tries that have the same records have the same root.
- No extension has an empty path, and no branch has fewer than two children. The verifier accepts no proof that has such a step.
- An exclusion's gap can be read with the root that it was checked against, and with no other. It says `empty_trie` only if that's the root of the empty set.

The next three hold even under a made-up root, though under one a record may have no proof at all.
- Showing one record both present and absent takes a collision. So does verifying two different proofs of its inclusion, or of its exclusion.
- A verified list has only records that match, and none twice.
- Contradicting a verified list takes a collision. That covers showing a match included that isn't listed, showing a listed record excluded, and a second list that disagrees on a record which matches both questions.

**Two records have equal keys exactly when they're equal.** That's proved at sample types, which between them have every kind of part in the table of keys. It isn't proved again at your own type. It stops in two places:
- A float's key is shared only by equal floats, or by all NaNs. For a record that holds floats, the law leaves out one with a NaN in it.
- In the samples of a Set, a Map and a Deque, an item is a number or a text of up to 4 GiB.

**For one sample record type,** and not again for your own. Its ten fields have integers of up to 64 bits, Bool, Char, Text, a list, an array, a tuple, an optional, a variant and a refined type.
- A trie has just the records that it was given, and its root doesn't depend on their order or on repeats.
- A removal takes out just the record that's equal to the one it's given. That can be inserted again, which restores the root and the size.
- A present record gets an inclusion proof that verifies. An absent one gets an exclusion proof that verifies, unless its path collides with the leaf that it reaches.
- A verified value gives back the record that was checked, and only with the root that it was checked against.
- A question of the first field, the first two or all ten matches just the records whose fields equal its values.
- A verified lookup gives back the list that was checked, in its order, and only with its own root and question.
- A root is read back from the text that it prints as.
- Verifying a proof of inclusion or exclusion always ends, and never panics.
- Verifying a lookup always ends, and never panics. No list runs it out of stack by the way its keys branch.
- `Trie.of`, `insert`, `has`, `root` and `proof_for` never panic, short of a trie having 2^56 records. Nor does `lookup_proof` for a question of the first two fields. For other questions that's only tested.
- `remove` never panics, short of running out of stack. None of these laws covers running out of memory.

**Refused when your program is built.** These are tested, and not proved: test/misuse.sh tries each from a program that imports the package.
- Making, changing or decoding a verified value outside the package, or reading its record, its gap or its list without a root.
- A key that's written by hand, a skipped field or a record's own `equals`. A type with a canonical form is keyed by that form, whatever it says.
- The key of a type whose canonical forms lead straight back to it.
- A question that doesn't have the types of a record's leading fields, or those that their own conditions are written on.

**Only tested:**
- That the bytes of keys and the hashes are as described above, against known values and a plain model.
- Sending roots and proofs as JSON or bytes. tests/golden/ has a proof of each kind from the first version that had it, which still has to be read, to verify and to be written the same way.
- Which gap a removed record has, and how long a removal takes.
- The exact size of a trie from `Trie.of`, what a `Rejection`, a `LookupRejection` and the other gaps say, and which texts are refused as roots.
- That a lookup proof which is damaged, or has steps to spare, is rejected even with the true list.
- What a lookup proof shows of other records, its size, and the time to make it and to check it.
- That the time to build a trie or to check a list follows its keys' size. test/crafted.stet times lists that were made to be slow.
- That a Wasm build checks a list whose trie is 6,000 deep, in test/wasm.sh.
- That a plain value for a field with its own condition matches just the records whose field equals it.
- That a query doesn't hash a large record again, since digests are cached. That each node has one, and that it's right, is proved. A small query can still get a large proof: one that shows a long run which two records share, or a lookup proof that shows another record's key.
- Keys from a canonical form of your own, on a few examples. Nothing checks that your form agrees with your `equals`, or that one which holds its own type ends.

**Checked as it runs:**
- A call panics if it runs out of stack, and two things can go that deep. One is the key of a single deeply nested record, which includes a record in a lookup's list. The other is `remove`, which goes as deep as the record's leaf. A native program removes a record that's 60,000 nodes down, and a Wasm build under Node runs out at about 3,000.
- **A thread with a small stack reaches either limit much sooner.** In a Python thread with a 256 KB stack, `remove` ran out 2,000 nodes down, which takes 2 MB of keys that were chosen for it.
- At other types than the sample, an insert, or the check of a lookup's list, would panic if one key were the start of another. The key format rules that out.

**Assumed:** that nobody can find a SHA-256 collision, and that std's SHA-256 is right.
