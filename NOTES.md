# Notes

## Open questions about the spec
- **Is a Box something between two forms?** A form that only holds its own type is allowed, and one that comes back with nothing between is refused. Here a Box, a Frozen and a refined or distinct type count as nothing, since each has the key of what's inside, so `Box<Handle>` is refused as Handle's form. A record, a tuple or an array counts as holding, so `(u8, Handle)` builds, though no such form can end.
- **What is the key of a record that holds a NaN?** It isn't equal to itself, so no key can make "equal keys exactly when equal" true of it. Here every NaN counts as one value, so such a record can be inserted and found like any other. 0.0 and -0.0 are equal, and share a key.
- **How much may an exclusion proof show of another record?** The spec wants it to show where the path diverges, and also not to hand over the set. If a query ends at another record's leaf, the proof has a hash of that leaf's path, and not the path, which would spell the record out. So it shows the leaf at which the paths part, but not the nibble within that leaf. An extension's run is shown whole, though, so whoever may ask freely can read what records share, and can list a set of short ones. Hiding that would take a new format, with new roots, such as one over hashed keys.
- **Should a canonical form be allowed on a type that has no `equals` of its own?** It is, since that's the only way to key a type from another package. But nothing checks a form, so one that drops a field lets an absent record verify as included.
- **Should the verifier refuse an extension that doesn't lead to a branch?** No trie has one, but it's accepted, since the answers under such a root agree with each other. So a dishonest publisher can make several roots for one set, and different roots don't show that two sets differ.
- **Should `gap_of` ask for a root, as `excluded` does?** It doesn't, so code that only reads the gap can be handed one from someone else's trie.

## Rules that must always hold
1. Two records have the same key exactly when they're equal.
2. The same records give the same root, in whatever order and however often they were inserted.
3. I can always get a proof that verifies: of inclusion if the record is in the set, and of exclusion if it isn't.
4. Nobody can convince me that an absent record is in the set, or that a present one isn't, short of finding a SHA-256 collision.
5. No extension node has an empty path, and no branch node has fewer than two children.
6. If I'm handed a verified value, the package checked a proof of that record against that root.
7. Whatever root I'm given, nobody can show me one record both present and absent under it, short of finding a SHA-256 collision.
8. No record makes an insert panic, and no proof makes the verifier panic, short of running out of stack or memory.
9. A root or a proof that has been handed out is still read, and still verifies, in later versions.
10. If my program builds, no record's key goes round from form to form for ever with nothing between them.

## Other rules
- Records can't be removed from a trie. To publish a smaller set, build a new one.
- The verifier rejects a proof that has steps after the path's end, an empty node below the top, an extension with an empty path, or a branch that doesn't have 16 slots and at least two children, even if its hashes match the root.
- A root is read in upper or lower case, and printed in lower case.
- Text is keyed by its bytes, as `==` compares it, so two Unicode spellings of one name are two records.
- If a record's path runs out at a branch, which takes a made-up root or another type's, its gap is an empty slot.
- A gap's depth counts the nibbles that the proof shows to match. At an extension that includes the matching part of its run, and at a leaf it stops where the leaf starts.
