// Derives a canonical key from a record's parts.
//
// Each line for Keyed says three things: what a value's bytes are, how to write them, and why they
// can't be taken for another value's. README.md describes the same format in words.

import type_parts { Array, Refused }
import ./canonical { Canonical }

// The members are internal, since a key that was written by hand could give two records one key.
pub trait Keyed reads {
  internal spec encoding(self) -> List<u8>

  internal put_key(self, edit out: List<u8>) uses nothing
    claim out == old out + @encoding()

  // This is a lemma, so only its claim matters: a key shows both its value and where it ends.
  internal spec is_unambiguous(self, other: Self, bytes: [u8]) -> Bool
    claim if @encoding().is_prefix_of(bytes) and other.encoding().is_prefix_of(bytes) {
      identical(self, other)
    }
}

pub fn key<T: Keyed>(record: T) -> List<u8> {
  claim result == record.encoding()

  var out = List<u8>()
  record.put_key(edit out)
  out
}

// Only equal records have equal keys, and no key is the start of another.
pub proof fn keys_diverge<T: Keyed>(a: T, b: T) {
  claim if a.encoding().is_prefix_of(b.encoding()) { identical(a, b) }

  _ = a.is_unambiguous(b, b.encoding())
}

// ## Fixed widths

u8 is Keyed {
  spec fn encoding(self) -> List<u8> { [self] }
  fn put_key(self, edit out: List<u8>) { out.push(self) }
  spec fn is_unambiguous(self, other: Self, bytes: [u8]) -> Bool { true }
}

u16 is Keyed {
  spec fn encoding(self) -> List<u8> { big_endian_bytes(Int(self), 2) }
  fn put_key(self, edit out: List<u8>) { out.put_be16(self) }
  spec fn is_unambiguous(self, other: Self, bytes: [u8]) -> Bool { true }
}

u32 is Keyed {
  spec fn encoding(self) -> List<u8> { big_endian_bytes(Int(self), 4) }
  fn put_key(self, edit out: List<u8>) { out.put_be32(self) }
  spec fn is_unambiguous(self, other: Self, bytes: [u8]) -> Bool { true }
}

u64 is Keyed {
  spec fn encoding(self) -> List<u8> { big_endian_bytes(Int(self), 8) }
  fn put_key(self, edit out: List<u8>) { out.put_be64(self) }
  spec fn is_unambiguous(self, other: Self, bytes: [u8]) -> Bool { true }
}

// ## Text and lists

Text is Keyed {
  spec fn encoding(self) -> List<u8> { big_endian_bytes(@size, 8) + @bytes }

  fn put_key(self, edit out: List<u8>) {
    out.put_be64(u64(@size))
    out.extend(self)
  }

  spec fn is_unambiguous(self, other: Self, bytes: [u8]) -> Bool { true }
}

List<T: Keyed> is Keyed {
  spec fn encoding(self) -> List<u8> { big_endian_bytes(@size, 8) + items_encoding(self) }

  fn put_key(self, edit out: List<u8>) {
    out.put_be64(u64(@size))
    put_items(self, edit out)
  }

  spec fn is_unambiguous(self, other: Self, bytes: [u8]) -> Bool {
    claim if both_start(self, other, bytes) { identical(self, other) }

    proof number_comes_first(@size, 8, items_encoding(self), bytes)
    proof number_comes_first(other.size, 8, items_encoding(other), bytes)
    proof items_are_unambiguous(self, other, after(bytes, 8))

    true
  }
}

// An array's size is part of its type, so it isn't written.
Array<T: Keyed, n> is Keyed {
  spec fn encoding(self) -> List<u8> { items_encoding(self) }
  fn put_key(self, edit out: List<u8>) { put_items(self, edit out) }

  spec fn is_unambiguous(self, other: Self, bytes: [u8]) -> Bool {
    claim if both_start(self, other, bytes) { identical(self, other) }

    proof items_are_unambiguous(self, other, bytes)

    true
  }
}

spec fn items_encoding<T: Keyed>(items: [T]) -> List<u8> { items.flat_map(item => item.encoding()) }

fn put_items<T: Keyed>(items: [T], edit out: List<u8>) {
  claim out == old out + items_encoding(items)

  for item in items { item.put_key(edit out) }
}

proof fn items_are_unambiguous<T: Keyed>(a: [T], b: [T], bytes: [u8]) {
  spec both_fit = items_encoding(a).is_prefix_of(bytes) and items_encoding(b).is_prefix_of(bytes)

  claim if a.size == b.size and both_fit { identical(a, b) }

  if a.size == b.size and a.size > 0 and both_fit {
    prove items_encoding(a) == a[0].encoding() + items_encoding(a[1..])
    prove items_encoding(b) == b[0].encoding() + items_encoding(b[1..])
    _ = a[0].is_unambiguous(b[0], bytes)
    items_are_unambiguous(a[1..], b[1..], after(bytes, a[0].encoding().size))
  }
}

proof fn number_comes_first(number: Int, width: Int, rest: [u8], bytes: [u8]) {
  require 0 <= width, 0 <= number < pow256(width)

  claim if (big_endian_bytes(number, width) + rest).is_prefix_of(bytes) {
    big_endian(bytes[..width]) == number and rest.is_prefix_of(bytes[width..])
  }
}

spec fn both_start<T: Keyed>(a: T, b: T, bytes: [u8]) -> Bool {
  a.encoding().is_prefix_of(bytes) and b.encoding().is_prefix_of(bytes)
}

spec fn after(bytes: [u8], count: Int) -> [u8] {
  if 0 <= count <= bytes.size { bytes[count..] } else { [] }
}

// ## Types that have a canonical form

// This comes before the blocks for parts, so that a record's own form is used if it has one.
every Canonical of Keyed is Keyed {
  spec fn encoding(self) -> List<u8> { @canonical().encoding() }
  fn put_key(self, edit out: List<u8>) { @canonical().put_key(edit out) }

  spec fn is_unambiguous(self, other: Self, bytes: [u8]) -> Bool {
    claim if both_start(self, other, bytes) { identical(self, other) }

    @canonical().is_unambiguous(other.canonical(), bytes)
  }
}

// ## Types that are made of parts

every record of Keyed is Keyed {
  const is_whole: Bool = check_record<Self>()

  spec fn encoding(self) -> List<u8> {
    var bytes = List<u8>()
    for part in Self { bytes += self[part].encoding() }
    bytes
  }

  fn put_key(self, edit out: List<u8>) {
    _ = is_whole  // Naming the constant has the build work it out.
    for part in Self { self[part].put_key(edit out) }
  }

  spec fn is_unambiguous(self, other: Self, bytes: [u8]) -> Bool {
    claim if both_start(self, other, bytes) { identical(self, other) }

    var at = 0
    for part in Self {
      prove if both_start(self, other, bytes) {
        both_start(self[part], other[part], after(bytes, at))
      }

      _ = self[part].is_unambiguous(other[part], after(bytes, at))
      prove if both_start(self, other, bytes) { identical(self[part], other[part]) }
      at += self[part].encoding().size
    }

    true
  }
}

// Stops the build if the fields that a key is made of aren't the ones that `==` compares.
fn check_record<R: record of Keyed>() -> Bool {
  if not R.facts.skipped.is_empty() {
    fail Refused { message: "{R.facts.name} skips a field, so unequal records would share a key." }
  }

  if R.facts.has_line<Equal>() {
    fail Refused {
      message: "{R.facts.name} has its own `equals`, so it needs a line for Canonical.",
    }
  }

  true
}

every variant of Keyed is Keyed {
  spec fn encoding(self) -> List<u8> {
    match self {
      for case(values) => {
        var bytes = big_endian_bytes(case.index, 4)
        for part in case { bytes += values[part].encoding() }
        bytes
      }
    }
  }

  fn put_key(self, edit out: List<u8>) {
    match self {
      for case(values) => {
        out.put_be32(u32(case.index))
        for part in case { values[part].put_key(edit out) }
      }
    }
  }

  spec fn is_unambiguous(self, other: Self, bytes: [u8]) -> Bool {
    claim if both_start(self, other, bytes) { identical(self, other) }

    match self {
      for case(values) => if other is case(others) {
        var at = 4
        for part in case {
          _ = values[part].is_unambiguous(others[part], after(bytes, at))
          at += values[part].encoding().size
        }
      }
    }

    true
  }
}

every wrapper of Keyed is Keyed {
  spec fn encoding(self) -> List<u8> {
    var bytes = List<u8>()
    for part in Self { bytes += self[part].encoding() }
    bytes
  }

  fn put_key(self, edit out: List<u8>) {
    for part in Self { self[part].put_key(edit out) }
  }

  spec fn is_unambiguous(self, other: Self, bytes: [u8]) -> Bool {
    claim if both_start(self, other, bytes) { identical(self, other) }

    var at = 0
    for part in Self {
      prove if both_start(self, other, bytes) {
        both_start(self[part], other[part], after(bytes, at))
      }

      _ = self[part].is_unambiguous(other[part], after(bytes, at))
      prove if both_start(self, other, bytes) { identical(self[part], other[part]) }
      at += self[part].encoding().size
    }

    true
  }
}
