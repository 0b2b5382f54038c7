// Why no key is the start of another, and why only equal values share one.
//
// These lemmas are proved at each type that a law uses. So the claims are on each line, and not on
// the trait, where they'd have to hold for an unknown type, whose `put_key` claims nothing.

import type_parts { Array }
import ../canonical { Canonical }
import ../keyed { Keyed, items_encoding }
import ./collections
import ./overlap { keys_nest, stands_apart }

// Only the lemmas' claims matter. The first holds whatever a type's canonical form is, and the
// second leaves out a value that isn't equal to itself, as with a NaN.
pub trait Lawful: Keyed reads {
  spec shows_its_end(self, other: Self, bytes: [u8]) -> Bool
  spec follows_equality(self, other: Self) -> Bool
}

pub spec fn same_key<T: Keyed>(a: T, b: T) -> Bool { a.encoding() == b.encoding() }

spec fn both_start<T: Keyed>(a: T, b: T, bytes: [u8]) -> Bool {
  a.encoding().is_prefix_of(bytes) and b.encoding().is_prefix_of(bytes)
}

spec fn after(bytes: [u8], count: Int) -> [u8] {
  if 0 <= count <= bytes.size { bytes[count..] } else { [] }
}

pub proof fn no_key_starts_another<T: Lawful>(record: T) {
  claim stands_apart(record)

  prove every other: T { not keys_nest(record, other) } by {
    _ = record.shows_its_end(other, record.encoding())
    _ = record.shows_its_end(other, other.encoding())
  }
}

pub proof fn keys_follow_equality<T: Lawful>(a: T, b: T) {
  claim if a == a { same_key(a, b) == (a == b) }

  _ = a.follows_equality(b)
}

// ## Lists and arrays

List<T: Lawful> is Lawful {
  spec fn shows_its_end(self, other: Self, bytes: [u8]) -> Bool {
    claim if both_start(self, other, bytes) { same_key(self, other) }

    proof number_comes_first(@size, 8, items_encoding(self), bytes)
    proof number_comes_first(other.size, 8, items_encoding(other), bytes)
    proof items_show_their_end(self, other, after(bytes, 8))

    true
  }

  spec fn follows_equality(self, other: Self) -> Bool {
    claim if self == self { same_key(self, other) == (self == other) }

    proof number_comes_first(@size, 8, items_encoding(self), @encoding())
    proof number_comes_first(other.size, 8, items_encoding(other), @encoding())
    proof items_follow_equality(self, other)

    true
  }
}

Array<T: Lawful, n> is Lawful {
  spec fn shows_its_end(self, other: Self, bytes: [u8]) -> Bool {
    claim if both_start(self, other, bytes) { same_key(self, other) }

    proof items_show_their_end(self, other, bytes)

    true
  }

  spec fn follows_equality(self, other: Self) -> Bool {
    claim if self == self { same_key(self, other) == (self == other) }

    proof items_follow_equality(self, other)

    true
  }
}

proof fn items_show_their_end<T: Lawful>(a: [T], b: [T], bytes: [u8]) {
  spec both_fit = items_encoding(a).is_prefix_of(bytes) and items_encoding(b).is_prefix_of(bytes)

  claim if a.size == b.size and both_fit { items_encoding(a) == items_encoding(b) }

  if a.size == b.size and a.size > 0 and both_fit {
    first_item_comes_first(a)  // The bytes start with one list's first item,
    first_item_comes_first(b)  // and also with the other's.
    _ = a[0].shows_its_end(b[0], bytes)
    items_show_their_end(a[1..], b[1..], after(bytes, a[0].encoding().size))
  }
}

proof fn items_follow_equality<T: Lawful>(a: [T], b: [T]) {
  claim if a.size == b.size and a == a { (items_encoding(a) == items_encoding(b)) == (a == b) }

  if a.size == b.size and a.size > 0 {
    first_item_comes_first(a)  // Each side's bytes split after its first item,
    first_item_comes_first(b)  // and the next line shows that they split at the same place.
    _ = a[0].shows_its_end(b[0], items_encoding(a))
    _ = a[0].follows_equality(b[0])
    items_follow_equality(a[1..], b[1..])
  }
}

proof fn first_item_comes_first<T: Keyed>(items: [T]) {
  require items.size > 0

  claim items_encoding(items) == items[0].encoding() + items_encoding(items[1..])
}

proof fn number_comes_first(number: Int, width: Int, rest: [u8], bytes: [u8]) {
  require 0 <= width, 0 <= number < pow256(width)

  claim if (big_endian_bytes(number, width) + rest).is_prefix_of(bytes) {
    big_endian(bytes[..width]) == number and rest.is_prefix_of(bytes[width..])
  }
}

// ## Types that have a canonical form

every Canonical of Lawful is Lawful {
  spec fn shows_its_end(self, other: Self, bytes: [u8]) -> Bool {
    claim if both_start(self, other, bytes) { same_key(self, other) }

    @canonical().shows_its_end(other.canonical(), bytes)
  }

  spec fn follows_equality(self, other: Self) -> Bool {
    claim if self == self { same_key(self, other) == (self == other) }

    @canonical().follows_equality(other.canonical())
  }
}

Set<T: Lawful> is Lawful {
  spec fn shows_its_end(self, other: Self, bytes: [u8]) -> Bool {
    claim if both_start(self, other, bytes) { same_key(self, other) }

    @canonical().shows_its_end(other.canonical(), bytes)
  }

  spec fn follows_equality(self, other: Self) -> Bool {
    claim if self == self { same_key(self, other) == (self == other) }

    proof collections.sets_keep_equality(self, other)

    @canonical().follows_equality(other.canonical())
  }
}

Map<K: Lawful, V: Lawful> is Lawful {
  spec fn shows_its_end(self, other: Self, bytes: [u8]) -> Bool {
    claim if both_start(self, other, bytes) { same_key(self, other) }

    @canonical().shows_its_end(other.canonical(), bytes)
  }

  spec fn follows_equality(self, other: Self) -> Bool {
    claim if self == self { same_key(self, other) == (self == other) }

    proof collections.maps_keep_equality(self, other, @canonical(), other.canonical())

    @canonical().follows_equality(other.canonical())
  }
}

Deque<T: Lawful> is Lawful {
  spec fn shows_its_end(self, other: Self, bytes: [u8]) -> Bool {
    claim if both_start(self, other, bytes) { same_key(self, other) }

    @canonical().shows_its_end(other.canonical(), bytes)
  }

  spec fn follows_equality(self, other: Self) -> Bool {
    claim if self == self { same_key(self, other) == (self == other) }

    proof collections.deques_keep_equality(self, other)

    @canonical().follows_equality(other.canonical())
  }
}

// ## Types that are made of parts

every record of Lawful is Lawful {
  spec fn shows_its_end(self, other: Self, bytes: [u8]) -> Bool {
    claim if both_start(self, other, bytes) { same_key(self, other) }

    var at = 0
    for part in Self {
      _ = self[part].shows_its_end(other[part], after(bytes, at))
      at += self[part].encoding().size
    }

    true
  }

  spec fn follows_equality(self, other: Self) -> Bool {
    claim if self == self { same_key(self, other) == (self == other) }

    var at = 0
    for part in Self {
      _ = self[part].shows_its_end(other[part], after(@encoding(), at))
      _ = self[part].follows_equality(other[part])
      at += self[part].encoding().size
    }

    true
  }
}

every variant of Lawful is Lawful {
  spec fn shows_its_end(self, other: Self, bytes: [u8]) -> Bool {
    claim if both_start(self, other, bytes) { same_key(self, other) }

    match self {
      for case(values) => if other is case(others) {
        var at = 4
        for part in case {
          _ = values[part].shows_its_end(others[part], after(bytes, at))
          at += values[part].encoding().size
        }
      }
    }

    true
  }

  spec fn follows_equality(self, other: Self) -> Bool {
    claim if self == self { same_key(self, other) == (self == other) }

    match self {
      for case(values) => if other is case(others) {
        var at = 4
        for part in case {
          _ = values[part].shows_its_end(others[part], after(@encoding(), at))
          _ = values[part].follows_equality(others[part])
          at += values[part].encoding().size
        }
      }
    }

    true
  }
}

every wrapper of Lawful is Lawful {
  spec fn shows_its_end(self, other: Self, bytes: [u8]) -> Bool {
    claim if both_start(self, other, bytes) { same_key(self, other) }

    for part in Self { _ = self[part].shows_its_end(other[part], bytes) }
    true
  }

  spec fn follows_equality(self, other: Self) -> Bool {
    claim if self == self { same_key(self, other) == (self == other) }

    for part in Self { _ = self[part].follows_equality(other[part]) }
    true
  }
}

// ## Fixed widths and text

// What's left is u8, u16, u32, u64 and Text, whose keys hold no other type's, and need no steps.
every other Keyed is Lawful {
  spec fn shows_its_end(self, other: Self, bytes: [u8]) -> Bool {
    claim if both_start(self, other, bytes) { same_key(self, other) }

    true
  }

  spec fn follows_equality(self, other: Self) -> Bool {
    claim if self == self { same_key(self, other) == (self == other) }

    true
  }
}
