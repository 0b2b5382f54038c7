# patricia
A Merkle Patricia trie over records of your own types. Publish one hash, the root, and then show anyone that a record is in your set, or that it isn't, without handing over the set.

Add it to your program with `stet add DIR you/patricia`, where DIR is this folder.

```stet
import json
import you/patricia { Included, Proof, Root, Trie }

data Title { lot: u32, owner: Text }

fn main() {
  // The publisher builds a trie, publishes its root, and answers a query.
  var registry = Trie.of([Title { lot: 17, owner: "Ada" }, Title { lot: 18, owner: "Grace" }])
  _ = registry.insert(Title { lot: 19, owner: "Edsger" })
  published = "{registry.root()}"
  title = Title { lot: 17, owner: "Ada" }
  reply = json.encode(registry.proof_for(title))

  // The verifier needs only the root, the record and the reply. A bad proof fails with a Rejection.
  root = Root<Title>.read(published) else panic("that isn't a root")
  match json.decode<Proof>(reply) {
    :inclusion(inclusion) => certify(root, root.verify_inclusion(title, inclusion))
    :exclusion(exclusion) => {
      absent = root.verify_exclusion(title, exclusion)
      gap = root.gap(absent) else panic("it was checked against this root")
      Console.print("It's absent: {gap}")
    }
  }
}

// Only a successful verification makes an Included, so this can't be given an unchecked title.
fn certify(root: Root<Title>, verified: Included<Title>) {
  title = root.included(verified) else panic("it was checked against another root")
  Console.print("{title.owner} owns lot {title.lot}.")
}
```

demo/main.stet is a longer example. Build it with `stet build demo/main.stet -o tmp/demo`.

| Call | What it does |
|-|-|
| `Trie<T>.new()`, `Trie.of(records)` | Makes a set. `of` is several times faster than inserting each record. |
| `trie.insert(record)` | Adds a record, and returns false if it was already there. |
| `trie.has(record)`, `trie.size` | Look at the set. |
| `trie.root()` | Returns a `Root<T>`, which prints as 64 hex digits. `Root<T>.read(text)` reads one. |
| `trie.proof_for(record)` | Returns an inclusion proof or an exclusion proof. Send it as JSON or bytes. |
| `root.verify_inclusion(record, proof)` | Returns an `Included<T>`, or fails with a `Rejection`. |
| `root.verify_exclusion(record, proof)` | Returns an `Excluded<T>`, or fails with a `Rejection`. |
| `root.included(verified)`, `root.excluded(verified)` | Return the record, or none if it was verified against another root. |
| `root.gap(verified)` | Says where an absent record's path ends or diverges, and at what. Returns none if it was verified against another root. |
| `key(record)` | Returns a record's canonical key. |

A trie of a million short records takes about 2 seconds and under 300 MB to build, and a proof from it is under 3 KB as bytes.

## Before you publish a root
- **Both sides need the same record type.** A key has no field names or type name. If you add, reorder or resize a field, or reorder a variant's cases, a present record can be shown absent from an older root. Publish the type with the root.
- **Whoever may ask for proofs can learn about other records.** Keys aren't hashed before they go in the trie, and an extension in a proof shows its whole run, which is a part that keys share. So two records that differ only in their last field give all their other fields away. A leaf in a proof has only the hash of the rest of its path, but a guess can be confirmed against it. So a set of short or guessable records can be listed, with about one and a half queries for each.
- **A random first field hides records, but spoils proofs of absence.** A long one stops that listing. But an exclusion proof then only shows that the record is absent with that random value, and it may be present with another.
- **Two different roots show that two sets differ only if both were built honestly.** A dishonest publisher can make several roots for one set, with an extension that doesn't lead to a branch, or a leaf that matches no record. The verifier accepts both.

## Keys
Variants, tuples and `data` records have keys with nothing to declare. Numbers are big-endian.

| Type | Its key |
|-|-|
| A record, a tuple or an array | Its parts, in order |
| An integer | Its type's width, in two's complement. An Int has 8 bytes |
| Bool, Char | 1 byte, and 4 bytes |
| F32, F64 | Its bits. -0.0 is written as 0.0, and every NaN as the positive quiet NaN |
| Text, Str | An 8-byte count of bytes, and then its UTF-8 |
| A List or a slice | An 8-byte count, and then its items |
| A variant | A 4-byte position of its case, and then the case's values. `none` is 0 and `some` is 1 |
| A Set, a Map or a Deque | A list of byte lists, one for each item's key, or for each entry's key and value. A Set's and a Map's are sorted |
| A refined or distinct type, a Box or a Frozen | What's inside |
| A Decimal, an index, Duration, Moment, `time.Date`, `time.TimeOfDay` | An Int: its units, its position, microseconds, microseconds since 1970, days since 1970, milliseconds |
| `time.Timestamp`, `uuid.Uuid` | Its seconds and nanoseconds as two Ints, and its 16 bytes |

All NaNs count as one value, so a record that holds one can be inserted and found, though `==` says that it isn't equal to itself. 0.0 and -0.0 share a key.

A record with private fields has to lend them, and can't skip any. One that has its own `equals` gives a canonical form instead. A type with no `equals` of its own may have a form too, which is how a distinct type over one that isn't in the table, such as a Url, gets a key.

Either way, you answer for the form: two values have to be equal exactly when their forms are. If a form leaves a field out, a record verifies as included whatever that field holds.

A form has to be of another type. If it isn't, a program that takes the type's key is refused when it's built, wherever in a record the type sits. So is one in which a type's form is a second type, and so on round to the first. A refined or distinct type, a Box or a Frozen counts as what's inside.

A form may hold its own type in a collection, a record, a tuple or a variant, as a folder's form holds a list of smaller folders. **The build doesn't check that such a form ends,** so see that it only holds smaller values. If it holds the value itself, or `canonical` takes the value's own key, the program builds, and then panics with "The recursion is too deep" when it meets one.

```stet
type Account { id: Int }
Account is patricia.Keyed { may read }

type Handle { text: Text }
Handle is Equal {
  fn equals(self, other: Self) -> Bool { @text.lower_ascii() == other.text.lower_ascii() }
}
Handle is patricia.Canonical {
  fn canonical(self) -> Text { @text.lower_ascii() }
}
```

## Hashes
A key's path is its hex digits, or nibbles. A node's digest is the SHA-256 of the key of its `Step`, and the root is the top node's digest. A proof is the steps along a path, from the top.

    type Step = empty | leaf(Digest) | extension(List<Nibble>, Digest) | branch(List<Digest?>)

A Digest is an array of 32 bytes, and a Nibble takes one byte. `empty` is the trie with no records. A leaf has the SHA-256 of the key of the `List<Nibble>` that's left of its path. An extension has its run and its child's digest, and a branch has 16 slots. This isn't Ethereum's format.

## What's proved
The laws that mention records are in proved.stet. Except for those on panics, they cover the calls that return.

**For any record type that can be copied,** with two records counting as one if they have the same key:
- If any proof at all verifies a false answer against a trie's root, then that proof and the trie give a SHA-256 collision.
- Under any root, even one that no trie has, an inclusion proof and an exclusion proof of one record can't both verify, unless the two give a collision. Nor can two different proofs of the same answer. That doesn't show that a root is a trie's, so under a made-up one a record may have no proof at all.
- An exclusion's gap is given by the root that it was checked against, and by no other. It says `empty_trie` only if that's the root of the empty set.
- Two tries that have the same records have the same root.
- No extension has an empty path, and no branch has fewer than two children. The verifier accepts no proof that has such a step.

**Two records have equal keys exactly when they're equal.** That's proved at sample types, which between them have every kind of part in the table of keys. It isn't proved again at your own type. It stops in two places:
- A float's key is shared only by equal floats, or by all NaNs. For a record that holds floats, the law leaves out one with a NaN in it.
- In the samples of a Set, a Map and a Deque, an item is a number or a text of up to 4 GiB.

**For one sample record type,** with integers of up to 64 bits, Bool, Char, Text, a list, an array, a tuple, an optional, a variant and a refined type in it:
- A trie has just the records that it was given, and its root doesn't depend on their order or on repeats.
- A present record gets an inclusion proof that verifies. An absent one gets an exclusion proof that verifies, unless its path has the same SHA-256 as the leaf that it reaches.
- A verified value gives back the record that was checked, and only with the root that it was checked against.
- A root is read back from the text that it prints as.
- Verifying a proof always ends, and never panics.
- No key is the start of another, so building a trie and inserting into it never panic over that. Nor do they, `has`, `root` or `proof_for` panic in any other way, short of running out of stack or memory, or of a trie having 2^56 records.

**Refused by the compiler:** making, changing or decoding a verified value outside the package, and reading its record or its gap without a root. So are a key that's written by hand, a skipped field and a record's own `equals`, except that a type with a canonical form is keyed by that form, whatever it says. So is the key of a type whose forms go round with nothing between them. test/misuse.sh tries each from a program that imports the package.

**Only tested:**
- That the bytes of keys and the hashes are as described above, against known values and a plain model.
- Sending roots and proofs as JSON or bytes. tests/golden/ has a proof of each kind from the first version, which still has to be read, to verify and to be written the same way.
- The size of a trie from `Trie.of`, what a `Rejection` and the other gaps say, and which texts are refused as roots.
- That digests are cached after each call, so that a query's time doesn't depend on the size of the record where it ends. That a cached one is right is proved.
- Keys from a canonical form of your own, on a few examples. Nothing checks that your form agrees with your `equals`, or that one which holds its own type ends.

**Checked as it runs:** a call panics if it runs out of stack. A trie 60,000 nodes deep, made from 900 MB of keys that were chosen for it, fits in a native program's stack. At other types than the sample, an insert would also panic if one key were the start of another, which the key format rules out.

**Assumed:** that nobody can find a SHA-256 collision, and that std's SHA-256 is right.
