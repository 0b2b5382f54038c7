# Reviews

## 2027-01-07, at 615c232
**No bug found.**

### What I tried
All of it was from a separate program that imports the package.
- 90,000 random inserts and removals of records that share long prefixes, against a plain list, and each root against a Python model written for this review. After each step, proofs and lookups went through JSON and verified, and lists with a record more or less were rejected.
- Every change of one byte to an inclusion proof and an exclusion proof. None verified.
- Ways to give unequal records one key, or equal ones two: an own `equals` or a skipped field on each kind of type, and forms on refined types. Each was refused or keyed rightly. So were recursive records, `()`, and a root inside a record.
- Questions of a type that only looks like the field's: another Decimal, the same name from another module, and another field's `where`. Each was refused.
- A million records that were random, in order, in pairs or all the same, built and then all removed. Each set ended at the empty root, in seconds.
- README.md's three programs, odd texts as roots, an importer's `stet prove` and `stet release`, and JavaScript and Wasm builds, which give the native roots.

### For the owner to decide
These are limits that README.md or NOTES.md names, and that could hurt a user. I saw each one. The worst are first.
1. **Proofs give the set away,** though SPEC.md says "without handing over the set".
   - In a set of lot 17 for "Ada" and lot 4096 for "Secret Holdings Ltd", the proof for a lookup of lot 4097 spells out "Secret Holdings Ltd".
   - With `("Secret Holdings Ltd", 1)` and `("Secret Holdings Ltd", 2)`, so does the exclusion proof of `("", 0)`.
   - I listed all 989 records of a set of u16s with 1,244 calls of `proof_for`.
2. **A verifier with another record type gets a wrong answer, and no warning.** Read the first set's root with `lot: u64` in place of `lot: u32`, and Ada's title verifies as absent, by an honest proof.
3. **Nothing checks a canonical form.** If the form of `Pay { who, cents }` is just `who`, then ("Ada", 999) verifies as included in a set that has only ("Ada", 1). A form of `(u8, Self)` builds, and panics on its first value.
4. **A small query can get a huge proof.** Take two records `{ id: 1, body, version }` that share a 2 MB body. The exclusion proof of `{ id: 999, body: "", version: 0 }` is 8 MB of JSON, where it's 81 bytes with only one of them. A lookup of id 999 is 8 MB with either set.
5. **Whoever sends a lookup's list can make a Wasm verifier panic,** with no valid proof. The list was 2,600 records of type `(u8, List<u8>)`, 3.4 MB in all, each with 1,300 bytes that are zero but for a different nibble. Under Node, `verify_lookup` ran out of stack. With 2,400 it rejected the list, as a native build did with 30,000.
6. **A leading field that has its own `where` is awkward to look up.** For `data Title { lot: u32 where it > 0, owner: Text }`, `Question<Title>.of(u32(17))` is refused, and that field's type has no name to convert to. The caller has to build a whole record and pass its field, or give the type a name.
7. **A dishonest publisher can make two roots for one set.** For the set of the byte 0xab, an extension of `[10]` over the leaf of `[11]` verifies, under another root than the trie's.
8. **A removal doesn't always leave an empty slot,** which is the open question in NOTES.md. Remove lot 18 from lots 17 and 18, and its gap is `other_leaf` at depth 0. I agree with the code: the ticket's wording would need a branch of one child, which SPEC.md forbids.

## 2027-01-07, at f88e55b
**One bug: a crafted list keeps `verify_lookup` busy for minutes.** I found no wrong answer.

### The bug
**Input.** The record type is `data Report { station: u32, limits: List<Int>, readings: List<Int> }`, and the question is for station 17. This list has 8,001 records, and is 16 MB as JSON:

```stet
zeros = List.filled(500, 0)
var reports: List<Report> = [Report { station: 17, limits: zeros, readings: List.filled(4_000_000, 0) }]
for at in 0..500 {
  for digit in reverse 0..16 {
    var limits = copy zeros
    limits[at] = 1 << (4 * digit)
    reports.push(Report { station: 17, limits, readings: [] })
  }
}
```

**The right answer** is a verdict within seconds. README.md lets the list be in any order, and the same list reversed takes under a second. A verifier gets its list from someone that it doesn't trust, and neither README.md nor NOTES.md warns that the sender can choose how long it takes.

**What the program did,** in a native `stet build`. Each verdict was right.

| Call | As given | Reversed |
|-|-|-|
| `verify_lookup` with the list's own root and true proof | 142 s | 0.22 s |
| `verify_lookup` with the empty set's root and `LookupProof { steps: [] }` | 166 s | 0.28 s |

So the sender needs no valid proof. A 4 MB list of the same kind, with 250 limits and a million readings, took 8 s against 0.06 s. Text does it too: a 38 MB list, of one 20 MB body and then 6,000 titles that each differ from its title in one letter, took 59 s against 0.11 s. I made these lists on purpose, and found no everyday data that's slow.

### What else I tried
All of it was from separate programs that import the package, in places that the last review didn't name.
- About 40 kinds of leading field, each through an insert, a lookup, a removal, both proofs and the importer's `stet prove`. They included borrows, empty and huge arrays, vectors, generic and mutually recursive types, and an own `equals` inside a Map. Each was keyed rightly. A `read T`, a Literal and a `json.Value` are refused, and README.md doesn't offer them.
- Questions of a type that has the field's name but comes from another package, or has other type arguments, and a form whose line is private to another module. Each was refused.
- Forging a verified value or a question with a trait that builds by parts, passing one at a refined type's parent, and editing a `shared` record through one. Each was refused.
- The golden proofs, read under another package name, and proofs of up to 160 MB or 8,000 branches through JSON and bytes. Each came back the same.
- Eight tasks inserting and removing in one shared trie, and checking proofs from copies of it. A trie 30,000 deep, built, copied and dropped in tasks. Five million inserts and removals, which stayed at 13 MB.
- A Python build, which gives the ticket's root, the demo, and `stet release` in a fresh clone.

### For the owner to decide
The last review's eight limits still stand. These two are where README.md's figures stop holding.
1. **The depth of 60,000 needs a large stack.** A library built for Python ran out of stack on a trie 1,000 deep, which takes 500 KB of keys, in a thread with a 256 KB stack. It handled 20,000 in Python's default threads.
2. **"About 2 seconds and under 300 MB" depends on the records' shape.** A process with a million titles, two to a lot, peaked at 361 MB. With a million lists of 20 Bools it took 8 s and 526 MB. Both figures include the list of records.
