# Notes

## Open questions about the spec
None.

## Rules that must always hold
1. Two records have the same key exactly when they're equal, with all NaNs counting as one value.
2. The same records give the same root, in whatever order and however often they were inserted, and whatever others were removed. A removal takes out that record and no other.
3. I can always get a proof that verifies: of inclusion if the record is in the set, of exclusion if it isn't, and of a lookup with the list of the set's matching records, each once.
4. Nobody can convince me that an absent record is in the set, that a present one isn't, or that any other list answers a lookup, short of finding a SHA-256 collision.
5. Whatever root I'm given, no two verified answers under it contradict each other, be they inclusions, exclusions or lookups, short of finding a SHA-256 collision.
6. No extension node has an empty path, and no branch node has fewer than two children.
7. If I'm handed a verified value, the package checked a proof of that record, or of that question and list, against that root. I can read nothing out of it, neither its record, its gap nor its list, except with that root. A lookup's list takes its question too.
8. No record makes an insert or a removal panic, and no proof or list makes the verifier panic, short of running out of memory. No list is refused for its depth. Only a removal, or the key of one deeply nested record, may run out of stack.
9. Every key, root and proof is byte for byte the same in every version, so one that has been handed out is still read, and still verifies.
10. If my program builds, no record's key goes round from form to form for ever with nothing between them.
11. If my program builds, each of its questions has just the types of a record's or a tuple's leading fields, in order, and finds just the records whose leading fields equal its values. For a field with its own condition, the type that the condition is written on counts too.
12. Of records that don't match, a lookup proof shows only hashes and extensions' runs, and the rest of one key if nothing matches and the question's path ends at that key's leaf.
13. Whatever list I'm sent, in whatever order, I get the right verdict in time roughly in proportion to its keys' size, except that a record whose Sets, Maps or Deques hold each other has its key copied once for each level. `Trie.of` takes such a time too, but a single insert or removal may be slow beside a very large record.

## Other rules
- A lookup with several faults is rejected for a repeated record first, then for a record that doesn't match, and only then for its proof.
- A root is read from just its 64 digits, each in upper or lower case, and printed in lower case.
- Text is keyed by its bytes, as `==` compares it, so two Unicode spellings of one name are two records.
- If a record's path runs out at a branch, which takes a made-up root or another type's, its gap is an empty slot.
- A gap's depth counts the nibbles that the proof shows to match. At an extension that includes the matching part of its run, and at a leaf it stops where the leaf starts.
- A question with no values is refused, and so is one about a number, a text or a collection, which has no fields to look up.
- For a field with its own condition, a plain value and one from that field of a record make the same question. A value from another field that has its own condition is refused, even if the conditions are alike.
- Two questions are the same if they have as many values, and those have the same keys. So a list that was verified for the handle "ADA" can be read with "ada".
