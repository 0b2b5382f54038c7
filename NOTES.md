# Notes

## Open questions about the spec
- **Is a Box something between two forms?** A form that only holds its own type is allowed, and one that comes back with nothing between is refused. Here a Box, a Frozen and a refined or distinct type count as nothing, since each has the key of what's inside, so `Box<Handle>` is refused as Handle's form. A record, a tuple or an array counts as holding, so `(u8, Handle)` builds, though no such form can end.

## Rules that must always hold
1. Two records have the same key exactly when they're equal, with all NaNs counting as one value.
2. The same records give the same root, in whatever order and however often they were inserted.
3. I can always get a proof that verifies: of inclusion if the record is in the set, and of exclusion if it isn't.
4. Nobody can convince me that an absent record is in the set, or that a present one isn't, short of finding a SHA-256 collision.
5. No extension node has an empty path, and no branch node has fewer than two children.
6. If I'm handed a verified value, the package checked a proof of that record against that root.
7. Whatever root I'm given, nobody can show me one record both present and absent under it, short of finding a SHA-256 collision.
8. No record makes an insert panic, and no proof makes the verifier panic, short of running out of stack or memory.
9. A root or a proof that has been handed out is still read, and still verifies, in later versions.
10. If my program builds, no record's key goes round from form to form for ever with nothing between them.
11. I can read nothing out of a verified value, neither its record nor its gap, except with the root that it was checked against.
12. Every key, root and proof is byte for byte as in earlier versions.

## Other rules
- All NaNs count as one value, and 0.0 and -0.0 share a key.
- A leaf in a proof has only its path's hash, and an extension shows its whole run. Keys aren't to be hashed to hide more.
- A type with no `equals` of its own may have a canonical form, and its author answers for that form.
- The verifier accepts an extension that doesn't lead to a branch. Refusing it wouldn't stop a dishonest publisher from making two roots for one set, since a leaf that matches no record does that too. So two different roots show that two sets differ only if both were built honestly.
- Records can't be removed from a trie. To publish a smaller set, build a new one.
- The verifier rejects a proof that has steps after the path's end, an empty node below the top, an extension with an empty path, or a branch that doesn't have 16 slots and at least two children, even if its hashes match the root.
- A root is read in upper or lower case, and printed in lower case.
- Text is keyed by its bytes, as `==` compares it, so two Unicode spellings of one name are two records.
- If a record's path runs out at a branch, which takes a made-up root or another type's, its gap is an empty slot.
- A gap's depth counts the nibbles that the proof shows to match. At an extension that includes the matching part of its run, and at a leaf it stops where the leaf starts.
