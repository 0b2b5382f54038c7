# Notes

## Open questions about the spec
- **What is the key of a record that holds a NaN?** It isn't equal to itself, so no key can make "equal keys exactly when equal" true of it. Here every NaN counts as one value, so such a record can be inserted and found like any other. 0.0 and -0.0 are equal, and share a key.
- **How much may an exclusion proof show of another record?** The spec wants it to show where the path diverges, and also not to hand over the set. If a query ends at another record's leaf, the proof has a hash of that leaf's path, and not the path, which would spell the record out. So it shows the leaf at which the paths part, but not the nibble within that leaf.

## Rules that must always hold
1. Two records have the same key exactly when they're equal.
2. The same records give the same root, in whatever order and however often they were inserted.
3. I can always get a proof that verifies: of inclusion if the record is in the set, and of exclusion if it isn't.
4. Nobody can convince me that an absent record is in the set, or that a present one isn't, short of finding a SHA-256 collision.
5. No extension node has an empty path, and no branch node has fewer than two children.
6. If I'm handed a verified value, the package checked a proof of that record against that root.
7. Whatever root I'm given, nobody can show me one record both present and absent under it, short of finding a SHA-256 collision.
8. No record makes an insert panic, and no proof makes the verifier panic, short of running out of stack or memory.
9. A root or a proof that has been handed out is still read, and still verifies, in later versions.

## Other rules
- Records can't be removed from a trie. To publish a smaller set, build a new one.
- The verifier rejects a proof that has steps after the path's end, an empty node below the top, an extension with an empty path, or a branch that doesn't have 16 slots and at least two children, even if its hashes match the root.
- A root is read in upper or lower case, and printed in lower case.
- Text is keyed by its bytes, as `==` compares it, so two Unicode spellings of one name are two records.
- A gap's depth counts the nibbles that the proof shows to match. At an extension that includes the matching part of its run, and at a leaf it stops where the leaf starts.
