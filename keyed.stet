// Derives a canonical key from a record's parts.
//
// Each line for Keyed says four things: what a value's bytes are, how to write them, why they can't
// be the start of another value's, and why only an equal value has them too. README.md describes
// the same format in words.

import type_parts { Array, Refused }
import ./canonical { Canonical }

// The members are internal, since a key that was written by hand could give two records one key.
pub trait Keyed reads {
  internal spec encoding(self) -> List<u8>

  internal put_key(self, edit out: List<u8>) uses nothing
    claim out == old out + @encoding()

  // These two are lemmas, so only their claims matter. The first holds whatever a type's canonical
  // form is, and the second leaves out a value that isn't equal to itself, as with a NaN.
  internal spec shows_its_end(self, other: Self, bytes: [u8]) -> Bool
    claim if both_start(self, other, bytes) { same_key(self, other) }

  internal spec follows_equality(self, other: Self) -> Bool
    claim if self == self { same_key(self, other) == (self == other) }
}

pub fn key<T: Keyed>(record: T) -> List<u8> {
  claim result == record.encoding()

  var out = List<u8>()
  record.put_key(edit out)
  out
}

// Returns one key followed by another, for an entry of a Map.
pub fn entry_key<K: Keyed, V: Keyed>(name: K, value: V) -> List<u8> {
  claim result == name.encoding() + value.encoding()

  var out = key(name)
  value.put_key(edit out)
  out
}

pub proof fn no_key_starts_another<T: Keyed>(a: T, b: T) {
  claim if a.encoding().is_prefix_of(b.encoding()) { same_key(a, b) }

  _ = a.shows_its_end(b, b.encoding())
}

pub proof fn keys_follow_equality<T: Keyed>(a: T, b: T) {
  claim if a == a { same_key(a, b) == (a == b) }

  _ = a.follows_equality(b)
}

// ## Fixed widths

u8 is Keyed {
  spec fn encoding(self) -> List<u8> { [self] }
  fn put_key(self, edit out: List<u8>) { out.push(self) }
  spec fn shows_its_end(self, other: Self, bytes: [u8]) -> Bool { true }
  spec fn follows_equality(self, other: Self) -> Bool { true }
}

u16 is Keyed {
  spec fn encoding(self) -> List<u8> { big_endian_bytes(Int(self), 2) }
  fn put_key(self, edit out: List<u8>) { out.put_be16(self) }
  spec fn shows_its_end(self, other: Self, bytes: [u8]) -> Bool { true }
  spec fn follows_equality(self, other: Self) -> Bool { true }
}

u32 is Keyed {
  spec fn encoding(self) -> List<u8> { big_endian_bytes(Int(self), 4) }
  fn put_key(self, edit out: List<u8>) { out.put_be32(self) }
  spec fn shows_its_end(self, other: Self, bytes: [u8]) -> Bool { true }
  spec fn follows_equality(self, other: Self) -> Bool { true }
}

u64 is Keyed {
  spec fn encoding(self) -> List<u8> { big_endian_bytes(Int(self), 8) }
  fn put_key(self, edit out: List<u8>) { out.put_be64(self) }
  spec fn shows_its_end(self, other: Self, bytes: [u8]) -> Bool { true }
  spec fn follows_equality(self, other: Self) -> Bool { true }
}

// ## Text and lists

Text is Keyed {
  spec fn encoding(self) -> List<u8> { big_endian_bytes(@size, 8) + @bytes }

  fn put_key(self, edit out: List<u8>) {
    out.put_be64(u64(@size))
    out.extend(self)
  }

  spec fn shows_its_end(self, other: Self, bytes: [u8]) -> Bool { true }
  spec fn follows_equality(self, other: Self) -> Bool { true }
}

List<T: Keyed> is Keyed {
  spec fn encoding(self) -> List<u8> { big_endian_bytes(@size, 8) + items_encoding(self) }

  fn put_key(self, edit out: List<u8>) {
    out.put_be64(u64(@size))
    put_items(self, edit out)
  }

  spec fn shows_its_end(self, other: Self, bytes: [u8]) -> Bool {
    claim if both_start(self, other, bytes) { same_key(self, other) }

    proof number_comes_first(@size, 8, items_encoding(self), bytes)
    proof number_comes_first(other.size, 8, items_encoding(other), bytes)
    proof items_show_their_end(self, other, after(bytes, 8))

    true
  }

  spec fn follows_equality(self, other: Self) -> Bool {
    claim if self == self { same_key(self, other) == (self == other) }

    proof number_comes_first(@size, 8, items_encoding(self), @encoding())
    proof number_comes_first(other.size, 8, items_encoding(other), @encoding())
    proof items_follow_equality(self, other)

    true
  }
}

// An array's size is part of its type, so it isn't written.
Array<T: Keyed, n> is Keyed {
  spec fn encoding(self) -> List<u8> { items_encoding(self) }
  fn put_key(self, edit out: List<u8>) { put_items(self, edit out) }

  spec fn shows_its_end(self, other: Self, bytes: [u8]) -> Bool {
    claim if both_start(self, other, bytes) { same_key(self, other) }

    proof items_show_their_end(self, other, bytes)

    true
  }

  spec fn follows_equality(self, other: Self) -> Bool {
    claim if self == self { same_key(self, other) == (self == other) }

    proof items_follow_equality(self, other)

    true
  }
}

spec fn items_encoding<T: Keyed>(items: [T]) -> List<u8> { items.flat_map(item => item.encoding()) }

fn put_items<T: Keyed>(items: [T], edit out: List<u8>) {
  claim out == old out + items_encoding(items)

  for item in items { item.put_key(edit out) }
}

proof fn items_show_their_end<T: Keyed>(a: [T], b: [T], bytes: [u8]) {
  spec both_fit = items_encoding(a).is_prefix_of(bytes) and items_encoding(b).is_prefix_of(bytes)

  claim if a.size == b.size and both_fit { items_encoding(a) == items_encoding(b) }

  if a.size == b.size and a.size > 0 and both_fit {
    first_item_comes_first(a)
    first_item_comes_first(b)
    _ = a[0].shows_its_end(b[0], bytes)
    items_show_their_end(a[1..], b[1..], after(bytes, a[0].encoding().size))
  }
}

proof fn items_follow_equality<T: Keyed>(a: [T], b: [T]) {
  claim if a.size == b.size and a == a { (items_encoding(a) == items_encoding(b)) == (a == b) }

  if a.size == b.size and a.size > 0 {
    _ = a[0].shows_its_end(b[0], items_encoding(a))
    _ = a[0].follows_equality(b[0])
    items_follow_equality(a[1..], b[1..])
  }
}

proof fn first_item_comes_first<T: Keyed>(items: [T]) {
  require items.size > 0

  claim items_encoding(items) == items[0].encoding() + items_encoding(items[1..])
}

proof fn number_comes_first(number: Int, width: Int, rest: [u8], bytes: [u8]) {
  require 0 <= width, 0 <= number < pow256(width)

  claim if (big_endian_bytes(number, width) + rest).is_prefix_of(bytes) {
    big_endian(bytes[..width]) == number and rest.is_prefix_of(bytes[width..])
  }
}

pub spec fn same_key<T: Keyed>(a: T, b: T) -> Bool { a.encoding() == b.encoding() }

spec fn both_start<T: Keyed>(a: T, b: T, bytes: [u8]) -> Bool {
  a.encoding().is_prefix_of(bytes) and b.encoding().is_prefix_of(bytes)
}

spec fn after(bytes: [u8], count: Int) -> [u8] {
  if 0 <= count <= bytes.size { bytes[count..] } else { [] }
}

// ## Types that have a canonical form

// This comes before the blocks for parts, so that a record's own form is used if it has one.
every Canonical of Keyed is Keyed {
  spec fn encoding(self) -> List<u8> { @canonical().encoding() }
  fn put_key(self, edit out: List<u8>) { @canonical().put_key(edit out) }

  spec fn shows_its_end(self, other: Self, bytes: [u8]) -> Bool {
    claim if both_start(self, other, bytes) { same_key(self, other) }

    @canonical().shows_its_end(other.canonical(), bytes)
  }

  spec fn follows_equality(self, other: Self) -> Bool {
    claim if self == self { same_key(self, other) == (self == other) }

    _ = @keeps_equality(other)
    @canonical().follows_equality(other.canonical())
  }
}

// ## Types that are made of parts

every record of Keyed is Keyed {
  const is_whole: Bool = check_record<Self>()

  spec fn encoding(self) -> List<u8> {
    var bytes = List<u8>()
    for part in Self { bytes += self[part].encoding() }
    bytes
  }

  fn put_key(self, edit out: List<u8>) {
    _ = is_whole  // Naming the constant has the build work it out.
    for part in Self { self[part].put_key(edit out) }
  }

  spec fn shows_its_end(self, other: Self, bytes: [u8]) -> Bool {
    claim if both_start(self, other, bytes) { same_key(self, other) }

    var at = 0
    for part in Self {
      _ = self[part].shows_its_end(other[part], after(bytes, at))
      at += self[part].encoding().size
    }

    true
  }

  spec fn follows_equality(self, other: Self) -> Bool {
    claim if self == self { same_key(self, other) == (self == other) }

    var at = 0
    for part in Self {
      _ = self[part].shows_its_end(other[part], after(@encoding(), at))
      _ = self[part].follows_equality(other[part])
      at += self[part].encoding().size
    }

    true
  }
}

// Stops the build if the fields that a key is made of aren't the ones that `==` compares.
fn check_record<R: record of Keyed>() -> Bool {
  if not R.facts.skipped.is_empty() {
    fail Refused { message: "{R.facts.name} skips a field, so unequal records would share a key." }
  }

  if R.facts.has_line<Equal>() {
    fail Refused {
      message: "{R.facts.name} has its own `equals`, so it needs a line for Canonical.",
    }
  }

  true
}

every variant of Keyed is Keyed {
  spec fn encoding(self) -> List<u8> {
    match self {
      for case(values) => {
        var bytes = big_endian_bytes(case.index, 4)
        for part in case { bytes += values[part].encoding() }
        bytes
      }
    }
  }

  fn put_key(self, edit out: List<u8>) {
    match self {
      for case(values) => {
        out.put_be32(u32(case.index))
        for part in case { values[part].put_key(edit out) }
      }
    }
  }

  spec fn shows_its_end(self, other: Self, bytes: [u8]) -> Bool {
    claim if both_start(self, other, bytes) { same_key(self, other) }

    match self {
      for case(values) => if other is case(others) {
        var at = 4
        for part in case {
          _ = values[part].shows_its_end(others[part], after(bytes, at))
          at += values[part].encoding().size
        }
      }
    }

    true
  }

  spec fn follows_equality(self, other: Self) -> Bool {
    claim if self == self { same_key(self, other) == (self == other) }

    match self {
      for case(values) => if other is case(others) {
        var at = 4
        for part in case {
          _ = values[part].shows_its_end(others[part], after(@encoding(), at))
          _ = values[part].follows_equality(others[part])
          at += values[part].encoding().size
        }
      }
    }

    true
  }
}

every wrapper of Keyed is Keyed {
  spec fn encoding(self) -> List<u8> {
    var bytes = List<u8>()
    for part in Self { bytes += self[part].encoding() }
    bytes
  }

  fn put_key(self, edit out: List<u8>) {
    for part in Self { self[part].put_key(edit out) }
  }

  spec fn shows_its_end(self, other: Self, bytes: [u8]) -> Bool {
    claim if both_start(self, other, bytes) { same_key(self, other) }

    for part in Self { _ = self[part].shows_its_end(other[part], bytes) }
    true
  }

  spec fn follows_equality(self, other: Self) -> Bool {
    claim if self == self { same_key(self, other) == (self == other) }

    for part in Self { _ = self[part].follows_equality(other[part]) }
    true
  }
}
