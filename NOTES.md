# Notes

## Open questions about the spec
None.

## Rules that must always hold
1. Two records have the same key exactly when they're equal, with all NaNs counting as one value.
2. The same records give the same root, in whatever order and however often they were inserted, and whatever others were removed.
3. I can always get a proof that verifies: of inclusion if the record is in the set, and of exclusion if it isn't.
4. Nobody can convince me that an absent record is in the set, or that a present one isn't, short of finding a SHA-256 collision.
5. No extension node has an empty path, and no branch node has fewer than two children.
6. If I'm handed a verified value, the package checked a proof of that record, or of that question and list, against that root.
7. Whatever root I'm given, nobody can show me one record both present and absent under it, short of finding a SHA-256 collision.
8. No record makes an insert or a removal panic, and no proof makes the verifier panic, short of running out of memory. Only a removal, or the key of one deeply nested record, may run out of stack.
9. A root or a proof that has been handed out is still read, and still verifies, in later versions.
10. If my program builds, no record's key goes round from form to form for ever with nothing between them.
11. I can read nothing out of a verified value, neither its record, its gap nor its list, except with the root that it was checked against. A lookup's list takes its question too.
12. Every key, root and proof is byte for byte as in earlier versions.
13. A lookup verifies against my set's root exactly when its list is the set's matching records, each once. The true list always does with my trie's proof, and no other does with any proof, short of finding a SHA-256 collision.
14. Whatever root I'm given, a verified lookup never contradicts another, or a verified inclusion or exclusion, short of finding a SHA-256 collision.
15. If my program builds, each of its questions has just the types of a record's or a tuple's leading fields, in order, and finds just the records whose leading fields equal its values. For a field with its own condition, the type that the condition is written on counts too.
16. Of records that don't match, a lookup proof shows only hashes and extensions' runs, and the rest of one key if nothing matches and the question's path ends at that key's leaf.
17. A removal takes out that record and no other.
18. No list runs my verifier out of stack by the way its keys branch, and none is refused for its depth.
19. Whatever list I'm sent, in whatever order, I get the right verdict in time roughly in proportion to its keys' size. `Trie.of` takes such a time too, but a single insert or removal may be slow beside a very large record.

## Other rules
- All NaNs count as one value, and 0.0 and -0.0 share a key.
- A leaf in a proof has only its path's hash, and an extension shows its whole run. Keys aren't to be hashed to hide more.
- A type with no `equals` of its own may have a canonical form, and its author answers for that form.
- A Box, a Frozen and a refined or distinct type put nothing between two forms, since each has the key of what's inside, so `Box<Handle>` is refused as Handle's form. A record, a tuple or an array counts as holding, so `(u8, Handle)` builds, though no such form can end.
- The verifier accepts an extension that doesn't lead to a branch. Refusing it wouldn't stop a dishonest publisher from making two roots for one set, since a leaf that matches no record does that too. So two different roots show that two sets differ only if both were built honestly.
- A removal finds its record by key. It returns true and lowers the size by one, or returns false and changes nothing.
- A removed record's gap is the empty slot where its leaf was, if that branch still has two children. If it's left with one, the branch and any extension above it are merged into that child, and the gap is at the leaf or the extension that results.
- The verifier rejects a proof that has steps after the path's end, an empty node below the top, an extension with an empty path, or a branch that doesn't have 16 slots and at least two children, even if its hashes match the root.
- A root is read in upper or lower case, and printed in lower case.
- Text is keyed by its bytes, as `==` compares it, so two Unicode spellings of one name are two records.
- If a record's path runs out at a branch, which takes a made-up root or another type's, its gap is an empty slot.
- A gap's depth counts the nibbles that the proof shows to match. At an extension that includes the matching part of its run, and at a leaf it stops where the leaf starts.
- A question has at least one value. A Str counts as a Text, so that a literal can be given, but a named refined or distinct type doesn't count as the type beneath it.
- A field with its own condition takes a value of the type that the condition is written on, or one from that same field of a record. The two make the same question. A value from another field that has its own condition is refused, even if the conditions are alike.
- A Box, a Frozen or a refined or distinct type is looked up by the fields of the record inside, unless it has a canonical form. A number, a text or a collection has no fields to look up.
- Two questions are the same if they have as many values, and those have the same keys. So a list that was verified for the handle "ADA" can be read with "ada".
- A lookup proof stops above the first node whose records all match, and shows no leaf as a step. The verifier rejects one that goes further, or that has the rest of a key that it doesn't need.
