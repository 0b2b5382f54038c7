# patricia

A Merkle Patricia trie keyed by records of any type, with inclusion and exclusion proofs.
