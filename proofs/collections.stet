// Two Sets, two Maps or two Deques are equal exactly when their canonical forms are.
//
// A Set's or a Map's keys have no repeats, so once they're sorted they say just which are there.
// The samples' items are simple enough to need fewer steps, but these say why it holds for any.

import ../canonical { Canonical }
import ../keyed { Keyed, key }
import ./counting { all_differ }
import ./key_laws { Lawful, same_key }

pub spec fn entry_encodings<K: Keyed + Key, V: Keyed>(map: Map<K, V>) -> List<List<u8>> {
  map.entry_list().map(entry => entry_encoding(entry.key, entry.value))
}

spec fn entry_encoding<K: Keyed, V: Keyed>(name: K, value: V) -> List<u8> {
  name.encoding() + value.encoding()
}

pub spec fn is_sorting(form: [List<u8>], keys: [List<u8>]) -> Bool {
  is_permutation(form, keys) and every i in 1..form.size { form[i - 1] <= form[i] }
}

spec fn is_within(a: [List<u8>], b: [List<u8>]) -> Bool {
  every one in a { b.has(one) }
}

proof fn same_members_are_a_permutation(a: [List<u8>], b: [List<u8>]) {
  require all_differ(a), all_differ(b)

  claim is_permutation(a, b) == (is_within(a, b) and is_within(b, a))

  prove every one in a + b {
    (a.count_of(one) == b.count_of(one)) == (a.has(one) == b.has(one))
  }
}

proof fn sorted_is_a_sorting(keys: [List<u8>]) { claim is_sorting(keys.sorted(), keys) }

proof fn sorting_forgets_only_the_order(
  a: [List<u8>],
  b: [List<u8>],
  first: [List<u8>],
  second: [List<u8>],
) {
  require is_sorting(first, a), is_sorting(second, b)

  claim (first == second) == is_permutation(a, b)

  if is_permutation(a, b) { permutation_sorted(first, second, (x, y) => x < y) }
}

pub proof fn sets_keep_equality<T: Lawful + Key>(a: Set<T>, b: Set<T>) {
  spec ours = a.map(item => key(item))
  spec theirs = b.map(item => key(item))

  claim (ours.sorted() == theirs.sorted()) == (a == b)

  prove every x in a {
    every y in a { same_key(x, y) == (x == y) }
  } by {
    key_laws.keys_follow_equality(x, y)
  }

  prove every x in b {
    every y in b { same_key(x, y) == (x == y) }
  } by {
    key_laws.keys_follow_equality(x, y)
  }

  prove every x in a {
    every y in b { same_key(x, y) == (x == y) }
  } by {
    key_laws.keys_follow_equality(x, y)
  }

  prove is_within(ours, theirs) == every x in a { b.has(x) }
  prove is_within(theirs, ours) == every x in b { a.has(x) }
  same_members_are_a_permutation(ours, theirs)
  sorted_is_a_sorting(ours)    // One form is its keys in order,
  sorted_is_a_sorting(theirs)  // and so is the other.
  sorting_forgets_only_the_order(ours, theirs, ours.sorted(), theirs.sorted())
}

proof fn entries_follow_equality<K: Lawful + Key, V: Lawful>(a: K, x: V, b: K, y: V) {
  spec is_same = entry_encoding(a, x) == entry_encoding(b, y)

  claim if is_same { a == b }
  claim if x == x { is_same == (a == b and x == y) }

  _ = a.shows_its_end(b, entry_encoding(a, x))
  key_laws.keys_follow_equality(a, b)
  key_laws.keys_follow_equality(x, y)
}

pub proof fn maps_keep_equality<K: Lawful + Key, V: Lawful>(
  a: Map<K, V>,
  b: Map<K, V>,
  first: [List<u8>],
  second: [List<u8>],
) {
  spec ours = entry_encodings(a)
  spec theirs = entry_encodings(b)

  require is_sorting(first, ours), is_sorting(second, theirs)

  claim if a == a { (first == second) == (a == b) }

  prove every k, x in a {
    every l, y in a {
      if entry_encoding(k, x) == entry_encoding(l, y) { k == l }
    }
  } by {
    entries_follow_equality(k, x, l, y)
  }

  prove every k, x in b {
    every l, y in b {
      if entry_encoding(k, x) == entry_encoding(l, y) { k == l }
    }
  } by {
    entries_follow_equality(k, x, l, y)
  }

  prove every k, x in a {
    every l, y in b {
      if x == x {
        (entry_encoding(k, x) == entry_encoding(l, y)) == (k == l and x == y)
      }
    }
  } by {
    entries_follow_equality(k, x, l, y)
  }

  prove all_differ(ours) and all_differ(theirs)  // No two entries have the same name.
  if a == a {
    prove is_within(ours, theirs) == every k, x in a { b.get(k) is some(y) and x == y }

    prove if a == b {
      every k, y in b { a.get(k) is some(x) and x == y }
    }

    prove every k, y in b {
      if a == b { ours.has(entry_encoding(k, y)) }
    } by {
      if a.get(k) is some(x) { entries_follow_equality(k, x, k, y) }
    }
  }

  same_members_are_a_permutation(ours, theirs)
  sorting_forgets_only_the_order(ours, theirs, first, second)
}

pub proof fn deques_keep_equality<T: Lawful>(a: Deque<T>, b: Deque<T>) {
  claim if a == a { (a.canonical() == b.canonical()) == (a == b) }

  prove every at in 0..min(a.size, b.size) {
    if a[at] == a[at] { same_key(a[at], b[at]) == (a[at] == b[at]) }
  } by {
    key_laws.keys_follow_equality(a[at], b[at])
  }
}
