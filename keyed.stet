// Derives a canonical key from a record's parts.
//
// Each line for Keyed says what a value's bytes are, and how to write them. proofs/key_laws.stet
// says why they can't be taken for another value's, and README.md describes the format in words.
//
// Two other jobs have to walk a type in the same way as its key does, and each has a part in
// keyed/: refusing a type whose key would be unsound, and naming types so that a question can be
// checked.

part keyed/refusals, keyed/type_names

import type_parts { Array }
import ./canonical { Canonical }

// The members are internal, since a key that was written by hand could give two records one key.
//
// Each `put_key` claims that it adds the encoding, and so is proved at the types that a law uses.
// The trait mustn't claim that itself. An importer would have to prove it at each of its lines for
// Keyed, and its program would be refused where that's too hard.
pub trait Keyed reads {
  internal spec encoding(self) -> List<u8>

  internal put_key(self, edit out: List<u8>) uses nothing

  // ## For keyed/refusals.stet

  // Follows the type from form to form, and returns the name of the first one that comes round
  // again. `passed` has the full names of those so far. It stops at a type that only holds others,
  // such as a List, since only a value can say whether that ends.
  internal repeated_form(edit _passed: Set<Text>) -> Str? uses nothing { none }

  // ## For keyed/type_names.stet

  // The fields' types, if a key is just those fields' keys in order.
  internal field_types() -> List<FieldType>? uses nothing { none }

  // The full name of the type that a wrapper has the key of.
  internal type_beneath() -> Text? uses nothing { none }
}

pub fn key<T: Keyed>(record: T) -> List<u8> {
  var out = List<u8>()
  record.put_key(edit out)
  out
}

// Returns one key followed by another, for an entry of a Map.
pub fn entry_key<K: Keyed, V: Keyed>(name: K, value: V) -> List<u8> {
  var out = key(name)
  value.put_key(edit out)
  out
}

// ## Fixed widths

u8 is Keyed {
  spec fn encoding(self) -> List<u8> { [self] }
  fn put_key(self, edit out: List<u8>) {
    claim out == old out + @encoding()

    out.push(self)
  }
}

u16 is Keyed {
  spec fn encoding(self) -> List<u8> { big_endian_bytes(Int(self), 2) }
  fn put_key(self, edit out: List<u8>) {
    claim out == old out + @encoding()

    out.put_be16(self)
  }
}

u32 is Keyed {
  spec fn encoding(self) -> List<u8> { big_endian_bytes(Int(self), 4) }
  fn put_key(self, edit out: List<u8>) {
    claim out == old out + @encoding()

    out.put_be32(self)
  }
}

u64 is Keyed {
  spec fn encoding(self) -> List<u8> { big_endian_bytes(Int(self), 8) }
  fn put_key(self, edit out: List<u8>) {
    claim out == old out + @encoding()

    out.put_be64(self)
  }
}

// ## Text and lists

Text is Keyed {
  spec fn encoding(self) -> List<u8> { big_endian_bytes(@size, 8) + @bytes }

  fn put_key(self, edit out: List<u8>) {
    claim out == old out + @encoding()

    out.put_be64(u64(@size))
    out.extend(self)
  }
}

List<T: Keyed> is Keyed {
  spec fn encoding(self) -> List<u8> { big_endian_bytes(@size, 8) + items_encoding(self) }

  fn put_key(self, edit out: List<u8>) {
    claim out == old out + @encoding()

    out.put_be64(u64(@size))
    put_items(self, edit out)
  }
}

// An array's size is part of its type, so it isn't written.
Array<T: Keyed, n> is Keyed {
  spec fn encoding(self) -> List<u8> { items_encoding(self) }
  fn put_key(self, edit out: List<u8>) {
    claim out == old out + @encoding()

    put_items(self, edit out)
  }
}

pub spec fn items_encoding<T: Keyed>(items: [T]) -> List<u8> {
  items.flat_map(item => item.encoding())
}

fn put_items<T: Keyed>(items: [T], edit out: List<u8>) {
  claim out == old out + items_encoding(items)

  for item in items { item.put_key(edit out) }
}

// ## Types that have a canonical form

// This comes before the blocks for parts, so that a record's own form is used if it has one.
every Canonical of Keyed is Keyed {
  const has_last_form: Bool = check_forms<Self>()

  spec fn encoding(self) -> List<u8> { @canonical().encoding() }

  fn put_key(self, edit out: List<u8>) {
    claim out == old out + @encoding()

    _ = has_last_form  // Naming the constant has the build work it out.
    @canonical().put_key(edit out)
  }

  fn repeated_form(edit passed: Set<Text>) -> Str? {
    if passed.has(Self.facts.full_name) { return Self.facts.name }
    passed.add(Self.facts.full_name)
    Self.Form.repeated_form(edit passed)
  }
}

// ## Types that are made of parts

every record of Keyed is Keyed {
  const is_whole: Bool = check_record<Self>()

  spec fn encoding(self) -> List<u8> {
    var bytes = List<u8>()
    for part in Self { bytes += self[part].encoding() }
    bytes
  }

  fn put_key(self, edit out: List<u8>) {
    claim out == old out + @encoding()

    _ = is_whole  // Naming the constant has the build work it out.
    for part in Self { self[part].put_key(edit out) }
  }

  fn field_types() -> List<FieldType>? { field_types_of<Self>() }
}

every variant of Keyed is Keyed {
  spec fn encoding(self) -> List<u8> {
    match self {
      for case(values) => {
        var bytes = big_endian_bytes(case.index, 4)
        for part in case { bytes += values[part].encoding() }
        bytes
      }
    }
  }

  fn put_key(self, edit out: List<u8>) {
    claim out == old out + @encoding()

    match self {
      for case(values) => {
        out.put_be32(u32(case.index))
        for part in case { values[part].put_key(edit out) }
      }
    }
  }
}

every wrapper of Keyed is Keyed {
  spec fn encoding(self) -> List<u8> {
    var bytes = List<u8>()
    for part in Self { bytes += self[part].encoding() }
    bytes
  }

  fn put_key(self, edit out: List<u8>) {
    claim out == old out + @encoding()

    for part in Self { self[part].put_key(edit out) }
  }

  // A wrapper has the key of its one part, so it puts nothing between two forms.
  fn repeated_form(edit passed: Set<Text>) -> Str? {
    for part<F> in Self { return F.repeated_form(edit passed) }
    none
  }

  fn field_types() -> List<FieldType>? {
    for _<F> in Self { return F.field_types() }
    none
  }

  fn type_beneath() -> Text? {
    for _<F> in Self { return name_of<F>() }
    none
  }
}
