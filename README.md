# patricia
This package lets you show someone that a record is in your set, or that it isn't, without handing over the set. The records are of your own type, and the package keeps them in a Merkle Patricia trie.

The **publisher** has the set, as a land registry has its titles. It publishes one hash of the whole set, which is called the **root**, and it answers each query with a proof. The **verifier** has only the root, as an auditor might. It checks each proof against that root, so it doesn't have to trust whoever sent the answer.

To add the package to your program, run `stet add DIR you/patricia`, where DIR is this folder.

## Publish a root, answer a query and check the answer
This program plays both parts. The root and the proofs pass between them as text.

```stet
import json
import you/patricia { Included, Proof, Root, Trie }

data Title { lot: u32, owner: Text }

fn main() {
  ada = Title { lot: 17, owner: "Ada" }
  mallory = Title { lot: 17, owner: "Mallory" }

  // The publisher builds a trie, publishes its root, and answers two queries.
  registry = Trie.of([ada, Title { lot: 18, owner: "Grace" }])
  published = "{registry.root()}"
  about_ada = json.encode(registry.proof_for(ada))
  about_mallory = json.encode(registry.proof_for(mallory))
  Console.print("The root is {published}.")

  // The verifier reads the root, and checks each answer against it.
  root = Root<Title>.read(published) else panic("that isn't a root")
  check(root, ada, about_ada)
  check(root, mallory, about_mallory)

  // Mallory tries to pass Ada's proof off as her own.
  check(root, mallory, about_ada)
}

fn check(root: Root<Title>, title: Title, reply: Str) {
  answer = json.try_decode<Proof>(reply) else return Console.print("That isn't a proof.")
  {
    match answer {
      :inclusion(inclusion) => certify(root, root.verify_inclusion(title, inclusion))
      :exclusion(exclusion) => {
        _ = root.verify_exclusion(title, exclusion)
        Console.print("{title.owner} doesn't own lot {title.lot}.")
      }
    }
  } catch rejection {
    Console.print("The proof for {title.owner} is rejected: {rejection}.")
  }
}

// Only a successful verification makes an Included, so this can't be given an unchecked title.
fn certify(root: Root<Title>, verified: Included<Title>) {
  title = root.included(verified) else panic("it was checked against another root")
  Console.print("{title.owner} owns lot {title.lot}.")
}
```

It prints this:

```text
The root is 747088cf8f8d60d4dd579375901958ba6e356f1fbfca9f8c0137d1e66892a425.
Ada owns lot 17.
Mallory doesn't own lot 17.
The proof for Mallory is rejected: the proof shows that the record isn't in the set.
```

An inclusion proof shows that a record is in the set, and an exclusion proof shows that it isn't. Any proof can be sent as JSON or as bytes. A rejection means that the proof is bad, so treat the query as unanswered.

The trie files each record under its **key**, which is bytes that the package derives from the record's fields. Most records need nothing declared for that, and [Keys](#keys) covers the others. [The calls](#the-calls) lists all that you can do. For a longer example, build the demo with `stet build demo/main.stet -o tmp/demo`.

## Look records up by their leading fields
A proof that Ada holds lot 17 doesn't rule out a second holder. A lookup does, because it shows that a list has every record that matches a question, and no others. It can also show that a lot has no holder. It uses the root that you've already published.

```stet
import json { Json }
import you/patricia { LookupProof, Question, Trie }

data Title { lot: u32, owner: Text }
data Holders is Json { titles: List<Title>, shown: LookupProof }

fn main() {
  store = [Title { lot: 17, owner: "Ada" }, Title { lot: 17, owner: "Bob" }, Title { lot: 18, owner: "Grace" }]
  registry = Trie.of(store)
  root = registry.root()

  // A trie keeps no records, so the publisher takes the matching ones from its own store.
  asked = Question<Title>.of(u32(17))
  titles = store.filter(title => asked.matches(title))
  reply = json.encode(Holders { titles, shown: registry.lookup_proof(asked) })

  // The verifier needs only the root, its own question and the reply.
  holders = json.decode<Holders>(reply)
  verified = root.verify_lookup(asked, holders.titles, holders.shown)
  found = root.found(asked, verified) else panic("it was checked for this root and question")
  Console.print("Lot 17 is held by just {found.map(title => title.owner).join(" and ")}.")
}
```

It prints this:

```text
Lot 17 is held by just Ada and Bob.
```

A question gives values for the first field of a record or a tuple, or the first two, and so on, as in `Question<Title>.of(u32(17), "Bob")`. A record matches if each of those fields has the same key as its value, so a text matches whole, and never by its start.

**The values need exactly the fields' types,** or the build is refused, since a question of another type would wrongly find nobody. So write `u32(17)`, because a bare `17` is an Int. [The types in a question](#the-types-in-a-question) has the details.

The list may be empty, and it may be in any order. A list with a repeat is rejected as `repeated_record`, and a list with a record that doesn't match is rejected as `record_doesnt_match`. A list that leaves a match out, or makes one up, is rejected as `wrong_list`.

## Remove a record
When a lot is sold, take out the seller's title and insert the buyer's. The new root, proofs and lookups are ready as soon as each call returns.

```stet
import you/patricia { Trie }

data Title { lot: u32, owner: Text }

fn main() {
  seller = Title { lot: 19, owner: "Edsger" }
  var registry = Trie.of([Title { lot: 17, owner: "Ada" }, Title { lot: 18, owner: "Grace" }, seller])

  if not registry.remove(seller) { panic("the seller doesn't hold that lot") }
  _ = registry.insert(Title { lot: 19, owner: "Alan" })
  Console.print("The new root is {registry.root()}.")
}
```

It prints this:

```text
The new root is 3da4742a2c79901f2dae4a82e4db92cf1a2979cf4610d8c8cbfbbe545f539bf4.
```

**A removal doesn't revoke a proof.** The seller's old proof still verifies against the old root, so a verifier who wants today's holder needs today's root.

## Before you publish a root
- **Both sides need the same record type.** A key has no field names or type name. If you add, reorder or resize a field, or reorder a variant's cases, a present record can be shown absent from an older root. Publish the type with the root.
- **Whoever may ask for proofs can learn about other records.** Keys aren't hashed before they go in the trie, and a proof shows in full any stretch that keys share along its way, which is called an extension's run. So two records that differ only in their last field give all their other fields away. A proof has only a hash of the part that belongs to one key alone, which is its leaf, but a guess can be confirmed against that. So a set of short or guessable records can be listed, with about one and a half queries for each.
- **Whoever may ask for lookups can list the set.** They get every match without guessing its other fields, and a proof shows which other questions have matches. Of records that don't match, it shows only hashes and extensions' runs, with one exception. **If nothing matches and the question leads to another record's leaf, the proof shows the rest of that key,** since a hash can't show that it doesn't match. That gives the whole record away, however hard it is to guess.
- **A small query can get a large proof.** A proof is at least as long as the runs that it shows, and as any other record's key that it shows.
- **A random first field hides records, but spoils proofs of absence.** A long one stops the listing by guesses, though not by lookups. But an exclusion proof then only shows that the record is absent with that random value, and it may be present with another.
- **Two different roots show that two sets differ only if both were built honestly.** A dishonest publisher can make several roots for one set, with an extension that doesn't lead to a branch, or a leaf that matches no record. The verifier accepts both.

## What's proved, and what's only tested
A test tries some inputs. A statement that's **proved** has been checked by Stet's prover against this package's code for every input, so no untried case can break it. Here, it's proved that an honest answer is accepted, that a false one is rejected, and that the root depends only on which records are in the set. Some of that is proved for any record type, and some only for sample types that stand in for yours. Speed and the exact bytes are only tested.

Two things are assumed: that std's SHA-256 is right, and that nobody can find a collision, which is two inputs with the same SHA-256. Below, to "take a collision" means that whoever did it would have found one.

The proved statements, or laws, that mention records are in proved.stet. Those about a trie hold after any inserts and removals. Except for those on panics, they cover the calls that return.

### Proved for any record type that can be copied
These laws go by keys: two records count as one if they have the same key, and a record matches a question if `question.matches` says so. That those agree with `==` is proved only at the sample types below.
- Verifying a false inclusion or exclusion against a trie's root takes a collision, whatever the proof.
- The list of a trie's matching records, each once and in any order, verifies with that trie's lookup proof. Verifying a list that leaves a match out, or adds a record, takes a collision.
- A removal takes out that record and no other. If the record was there, it returns true and lowers the size by one, and otherwise it returns false and changes nothing. It leaves the root that any trie of the other records has.
- Two tries that have the same records have the same root.
- No extension has an empty path, and no branch has fewer than two children. The verifier accepts no proof that has such a step.
- Every node of a trie has its digest cached, and that digest is right.
- An exclusion's gap can be read with the root that it was checked against, and with no other. It says `empty_trie` only if that's the root of the empty set.

The next three hold even under a made-up root, though under one a record may have no proof at all.
- Showing one record both present and absent takes a collision. So does verifying two different proofs of its inclusion, or of its exclusion.
- A verified list has only records that match, and none twice.
- Contradicting a verified list takes a collision. That covers showing a match included that isn't listed, showing a listed record excluded, and a second list that disagrees on a record which matches both questions.

### Proved at sample types, and not again at yours
Two records have equal keys exactly when they're equal. The samples for this law have, between them, every kind of part in the table of keys. It stops in two places:
- A float's key is shared only by equal floats, or by all NaNs. For a record that holds floats, the law leaves out one with a NaN in it.
- In the samples of a Set, a Map and a Deque, an item is a number or a text of up to 4 GiB.

The other laws are proved for one sample record. Its ten fields have integers of up to 64 bits, Bool, Char, Text, a list, an array, a tuple, an optional, a variant and a refined type.
- A trie has just the records that it was given, and its root doesn't depend on their order or on repeats.
- A removal takes out just the record that's equal to the one it's given. That can be inserted again, which restores the root and the size.
- A present record gets an inclusion proof that verifies. An absent one gets an exclusion proof that verifies, unless its path collides with the leaf that it reaches.
- A verified value gives back the record that was checked, and only with the root that it was checked against.
- A question of the first field, the first two or all ten matches just the records whose fields equal its values.
- A verified lookup gives back the list that was checked, in its order, and only with its own root and question.
- A root is read back from the text that it prints as.
- Verifying a proof of inclusion, a proof of exclusion or a lookup always ends, and never panics. No list runs it out of stack by the way its keys branch.
- `Trie.of`, `insert`, `has`, `root` and `proof_for` never panic, short of a trie having 2^56 records. Nor does `lookup_proof` for a question of the first two fields. For other questions that's only tested.
- `remove` never panics, short of running out of stack. None of these laws covers running out of memory.

### Only tested
- Each misuse that this page calls refused stops the build. So does writing a key by hand, making, changing or decoding a verified value outside the package, or reading its record, its gap or its list without a root. test/misuse.sh tries each.
- Keys and hashes have the bytes that this page describes. They're compared with known values and with a plain model.
- Roots and proofs survive JSON and bytes. tests/golden/ has a proof of each kind from the first version that had it, which still has to be read, to verify and to be written the same way.
- A trie from `Trie.of` has exactly the right size, and a text that isn't a root can't be read as one.
- Each rejection gives the right reason, and each gap, including a removed record's, is in the right place.
- A lookup proof that's damaged, or has steps to spare, is rejected even with the true list. A true one shows no more of other records than this page says.
- A plain value for a field with its own condition matches just the records whose field equals it.
- A canonical form of your own gives the right key, on a few examples.
- Times and proofs' sizes grow as [Time and memory](#time-and-memory) says. test/crafted.stet times lists that were made to be slow.
- A Wasm build checks a list, inserts a record and checks its proof in a trie that's 6,000 deep.

At other types than the sample, one rule is checked as the program runs. An insert, or the check of a lookup's list, would panic if one key were the start of another. The key format rules that out.

## The calls
| Call | What it does |
|-|-|
| `Trie<T>.new()`, `Trie.of(records)` | Makes a set. `of` is several times faster than inserting each record. |
| `trie.insert(record)` | Adds a record, and returns false if it was already there. |
| `trie.remove(record)` | Takes out the record that has the same key, and returns false if there's none. |
| `trie.has(record)`, `trie.size` | Say whether a record is in the set, and how many are. |
| `trie.root()` | Returns a `Root<T>`, which prints as 64 hex digits. `Root<T>.read(text)` reads one. |
| `trie.proof_for(record)` | Returns an inclusion proof or an exclusion proof. |
| `root.verify_inclusion(record, proof)` | Returns an `Included<T>`, or fails with a `Rejection`. |
| `root.verify_exclusion(record, proof)` | Returns an `Excluded<T>`, or fails with a `Rejection`. |
| `root.included(verified)`, `root.excluded(verified)` | Return the record, or none if it was verified against another root. |
| `root.gap(verified)` | Returns an absent record's gap, which says where its path leaves the trie, and at what. Returns none if it was verified against another root. |
| `Question<T>.of(values…)` | Asks for the records whose leading fields have these values. `question.matches(record)` tests one. |
| `trie.lookup_proof(question)` | Returns a `LookupProof`, to be sent beside the matching records. |
| `root.verify_lookup(question, records, proof)` | Returns a `Found<T>`, or fails with a `LookupRejection`. |
| `root.found(question, verified)` | Returns the list in the order that it was checked, or none if it was verified against another root or for another question. |
| `key(record)` | Returns a record's key. |

## Keys
Variants, tuples and `data` records have keys with nothing to declare. Numbers are big-endian.

| Type | Its key |
|-|-|
| A record, a tuple or an array | Its parts, in order |
| An integer | Its type's width, in two's complement. An Int has 8 bytes |
| Bool, Char | 1 byte, and 4 bytes |
| F32, F64 | Its bits. -0.0 is written as 0.0, and every NaN as the positive quiet NaN |
| Text, Str | An 8-byte count of bytes, and then its UTF-8 |
| A List or a slice | An 8-byte count, and then its items |
| A variant | A 4-byte position of its case, and then the case's values. `none` is 0 and `some` is 1 |
| A Set, a Map or a Deque | A list of byte lists, one for each item's key, or for each entry's key and value. A Set's and a Map's are sorted |
| A refined or distinct type, a Box or a Frozen | What's inside |
| A Decimal, an index, Duration, Moment, `time.Date`, `time.TimeOfDay` | An Int: its units, its position, microseconds, microseconds since 1970, days since 1970, milliseconds |
| `time.Timestamp`, `uuid.Uuid` | Its seconds and nanoseconds as two Ints, and its 16 bytes |

So a record that holds a NaN can be inserted and found, though `==` says that it isn't equal to itself.

### Private fields and canonical forms
A record with private fields has to lend them, as Account does here, and it's refused if it skips any. A record that has its own `equals` is refused unless it gives a canonical form, as Handle does, and it's then keyed by that form alone.

```stet
type Account { id: Int }
Account is patricia.Keyed { may read }

type Handle { text: Text }
Handle is Equal {
  fn equals(self, other: Self) -> Bool { @text.lower_ascii() == other.text.lower_ascii() }
}
Handle is patricia.Canonical {
  fn canonical(self) -> Text { @text.lower_ascii() }
}
```

A type with no `equals` of its own may have a form too. That's how a distinct type over one that isn't in the table, such as a Url, gets a key.

**Nothing checks that your form is right.** Two values have to be equal exactly when their forms are. If a form leaves a field out, a record verifies as included whatever that field holds.

A form has to be of another type. If it isn't, a program that takes the type's key is refused when it's built, wherever in a record the type sits. So is one in which a type's form is a second type, and so on round to the first. A refined or distinct type, a Box or a Frozen counts as what's inside, so `Box<Handle>` can't be Handle's form.

A form may hold its own type in a collection, an array, a record, a tuple or a variant, as a folder's form holds a list of smaller folders. **The build doesn't check that such a form ends,** so see that it only holds smaller values. If it holds the value itself, as `(u8, Handle)` must, or if `canonical` takes the value's own key, the program builds, and then panics with "The recursion is too deep" when it meets one.

### The types in a question
- A Str counts as a Text, but not inside a tuple or a list.
- A field with its own condition, such as `lot: u32 where it > 0`, takes the type that the condition is written on, or a value from that field of a record. A value that fails the condition is allowed, and matches nothing.
- A field of a named refined or distinct type needs that type.
- A lookup in a variant, or in a type that has a canonical form, is refused, though a field may be either.
- Otherwise a refined or distinct type, a Box or a Frozen is asked by the fields of the record inside.

## Time and memory
**Time and memory depend on the records' shape,** and not just on their number. A branch has 16 slots however few children it has, so records that part two at a time cost more. These figures are for `Trie.of` with a million records, in a native build on one machine. The memory is the process's peak, counting the input list.

| The million records | Time | Memory |
|-|-|-|
| Titles of `{ lot: u32, owner: Text }`, with consecutive lots and one short name | 0.4 s | 205 MB |
| Titles with scattered lots, and names such as "Owner 123456" | 1.5 s | 285 MB |
| Titles with consecutive lots, two to a lot | 0.7 s | 370 MB |
| Lists of 20 Bools | 6 s | 530 MB |

A proof from any of those three tries of titles is under 3 KB as bytes. A query doesn't hash a large record again.

`Trie.of` and `verify_lookup` take time roughly in proportion to the keys' total size, whatever the records and their order. The exception is a record whose Sets, Maps or Deques hold each other. Its key is copied once for each level, which about doubled its time at 60 levels.

Neither a lookup proof's size nor the time to make it grows with the number of matches, and checking a list takes about as long as building a trie of it. Among a million records of a u8 and a u32, the proof for 100,000 matches is about 400 bytes, and they're checked in under a second.

A removal takes about as long as an insert, which is 5 to 10 microseconds among the million titles with scattered lots. Either one copies and hashes a neighbor's key again if it moves that neighbor's leaf, so it's slower beside a very large record.

### The stack
Every list gets its verdict, however deep a trie its keys make. But a call panics if it runs out of stack, and two things can go that deep. One is the key of a single deeply nested record, which includes a record in a lookup's list. The other is `remove`, which goes as deep as the record's leaf. A native program removes a record that's 60,000 nodes down, and a Wasm build under Node runs out at about 3,000.

**A thread with a small stack reaches either limit much sooner.** In a Python thread with a 256 KB stack, `remove` ran out 2,000 nodes down, which takes 2 MB of keys that were chosen for it.

## The format
With the table of keys, this is enough to write a verifier from. It isn't Ethereum's format.

A key's **path** is its hex digits, or nibbles, with the high half of each byte first. A node's digest is the SHA-256 of the key of its `Step`, and the root is the top node's digest.

    type Step = empty | leaf(Digest) | extension(List<Nibble>, Digest) | branch(List<Digest?>)

A Digest is an array of 32 bytes, and a Nibble takes one byte.
- `empty` is the trie with no records.
- A leaf stands for one path. It has the SHA-256 of the key of the `List<Nibble>` that's left of that path.
- An extension has the whole run of nibbles that the paths below it share, and the digest of the branch where they part.
- A branch has 16 slots, one for each next nibble, and each has a child's digest or none.

**A proof of inclusion or exclusion** is the steps along a record's path, from the top. The first step has to hash to the root, and each other to the digest that the path leads to in the step before it. The record is included if the last step is a leaf with the hash of the rest of its path. Otherwise its gap is at the last step, and is `empty_trie`, `empty_slot`, `other_extension` or `other_leaf`. The verifier rejects a proof that stops while the path leads on, or that has a step after the path has ended or left the trie.

**A lookup proof** follows the question's path, which is the nibbles of its values' keys. Its steps stop above the first node whose records all match, and the verifier works that node's digest out from the list. If nothing matches, they end at the empty trie, branch or extension that the path leaves, or else above a leaf, whose `List<Nibble>` is then in `other_leaf`. The verifier rejects a proof that goes further, that has a leaf as a step, or that has an `other_leaf` which it doesn't need.

In any proof, the verifier rejects an `empty` below the top, an extension with no run, and a branch that doesn't have 16 slots and at least two children, even if the hashes match the root.

A removed record's gap is the empty slot where its leaf was, if that branch still has two children. Otherwise the branch, and any extension above it, is merged into its last child, and the gap is `other_leaf` or `other_extension`. Removing the only record leaves the empty trie.
