# patricia
A Merkle Patricia trie over records of your own types. Publish one hash, the root, and then show anyone that a record is in your set, or that it isn't, without handing over the set.

Add it to your program with `stet add DIR you/patricia`, where DIR is this folder.

```stet
import json
import you/patricia { Included, Proof, Root, Trie }

data Title { lot: u32, owner: Text }

fn main() {
  // The publisher builds a trie, publishes its root, and answers a query.
  var registry = Trie.of([Title { lot: 17, owner: "Ada" }, Title { lot: 18, owner: "Grace" }])
  _ = registry.insert(Title { lot: 19, owner: "Edsger" })
  published = "{registry.root()}"
  title = Title { lot: 17, owner: "Ada" }
  reply = json.encode(registry.proof_for(title))

  // The verifier needs only the root, the record and the reply. A bad proof fails with a Rejection.
  root = Root<Title>.read(published) else panic("that isn't a root")
  match json.decode<Proof>(reply) {
    :inclusion(inclusion) => certify(root, root.verify_inclusion(title, inclusion))
    :exclusion(exclusion) => {
      absent = root.verify_exclusion(title, exclusion)
      Console.print("It's absent: {patricia.gap_of(absent)}")
    }
  }
}

// Only a successful verification makes an Included, so this can't be given an unchecked title.
fn certify(root: Root<Title>, verified: Included<Title>) {
  title = root.included(verified) else panic("it was checked against another root")
  Console.print("{title.owner} owns lot {title.lot}.")
}
```

demo/main.stet is a longer example. Build it with `stet build demo/main.stet -o tmp/demo`.

| Call | What it does |
|-|-|
| `Trie<T>.new()`, `Trie.of(records)` | Makes a set. `of` is several times faster than inserting each record. |
| `trie.insert(record)` | Adds a record, and returns false if it was already there. |
| `trie.has(record)`, `trie.size` | Look at the set. |
| `trie.root()` | Returns a `Root<T>`, which prints as 64 hex digits. `Root<T>.read(text)` reads one. |
| `trie.proof_for(record)` | Returns an inclusion proof or an exclusion proof. Send it as JSON or bytes. |
| `root.verify_inclusion(record, proof)` | Returns an `Included<T>`, or fails with a `Rejection`. |
| `root.verify_exclusion(record, proof)` | Returns an `Excluded<T>`, or fails with a `Rejection`. |
| `root.included(verified)`, `root.excluded(verified)` | Return the record, or none if it was verified against another root. |
| `gap_of(excluded)` | Says where the absent record's path ends or diverges, and at what. |
| `key(record)` | Returns a record's canonical key. |

A trie of a million short records takes about 2 seconds and under 300 MB to build, and a proof from it is under 3 KB as bytes.

## Before you publish a root
- **Both sides need the same record type.** A key has no field names or type name. If you add, reorder or resize a field, or reorder a variant's cases, a present record can be shown absent from an older root. Publish the type with the root.
- **A proof isn't zero-knowledge.** It shows the prefixes that keys share along its path, and which children each branch has. The rest of another record is only there as a hash, but whoever can guess that record can confirm the guess. If records are secret and easy to guess, give each a long random first field.

## Keys
Variants, tuples and `data` records have keys with nothing to declare. Numbers are big-endian.

| Type | Its key |
|-|-|
| A record, a tuple or an array | Its parts, in order |
| An integer | Its type's width, in two's complement. An Int has 8 bytes |
| Bool, Char | 1 byte, and 4 bytes |
| F32, F64 | Its bits. -0.0 is written as 0.0, and every NaN as the positive quiet NaN |
| Text, Str | An 8-byte count of bytes, and then its UTF-8 |
| A List or a slice | An 8-byte count, and then its items |
| A variant | A 4-byte position of its case, and then the case's values. `none` is 0 and `some` is 1 |
| A Set, a Map or a Deque | A list of byte lists, one for each item's key, or for each entry's key and value. A Set's and a Map's are sorted |
| A refined or distinct type, a Box or a Frozen | What's inside |
| A Decimal, an index, Duration, Moment, `time.Date`, `time.TimeOfDay` | An Int: its units, its position, microseconds, microseconds since 1970, days since 1970, milliseconds |
| `time.Timestamp`, `uuid.Uuid` | Its seconds and nanoseconds as two Ints, and its 16 bytes |

A record with private fields has to lend them, and can't skip any. One that has its own `equals` gives a canonical form instead, and it's up to you that two values are equal exactly when their forms are.

```stet
type Account { id: Int }
Account is patricia.Keyed { may read }

type Handle { text: Text }
Handle is Equal {
  fn equals(self, other: Self) -> Bool { @text.lower_ascii() == other.text.lower_ascii() }
}
Handle is patricia.Canonical {
  fn canonical(self) -> Text { @text.lower_ascii() }
}
```

## Hashes
A key's path is its hex digits, or nibbles. A node's digest is the SHA-256 of the key of its `Step`, and the root is the top node's digest. A proof is the steps along a path, from the top.

    type Step = empty | leaf(Digest) | extension(List<Nibble>, Digest) | branch(List<Digest?>)

A Digest is an array of 32 bytes, and a Nibble takes one byte. `empty` is the trie with no records. A leaf has the SHA-256 of the key of the `List<Nibble>` that's left of its path. An extension has its run and its child's digest, and a branch has 16 slots. This isn't Ethereum's format.

## What's proved
The laws that mention records are in proved.stet. They're proved for one sample record type, with integers of up to 64 bits, Bool, Char, Text, a list, an array, a tuple, an optional, a variant and a refined type in it. They cover the calls that return.
- Two records have equal keys exactly when they're equal.
- A trie has just the records that it was given.
- The root depends only on the set of records, and not on their order or on repeats.
- A present record gets an inclusion proof that verifies. An absent one gets an exclusion proof that verifies, unless its path has the same SHA-256 as the leaf that it reaches.
- If any proof at all verifies a false answer against a trie's root, then that proof and the trie give a SHA-256 collision.
- No extension has an empty path, and no branch has fewer than two children.
- A verified value gives back the record that was checked, and only with the root that it was checked against.
- Following a proof's steps always ends, and never panics.

The compiler ensures that no other module can make, change or decode a verified value.

**Only tested:** the keys of other types (floats, i128, Decimals, indexes, times, ids, Sets, Maps, Deques, borrows, Box, Frozen, recursive types and your own canonical forms), that the bytes and hashes are as described above, the size of a trie from `Trie.of`, what a `Gap` and a `Rejection` say, and sending roots and proofs as text, JSON or bytes.

**Checked as it runs:** an insert panics if one key is the start of another, which the key format rules out, or if it runs out of stack. A trie 60,000 nodes deep, made from 900 MB of keys that were chosen for it, fits in a native program's stack.

**Assumed:** that nobody can find a SHA-256 collision, and that std's SHA-256 is right.
