// Derives a canonical key from a record's parts.
//
// Each line for Keyed says what a value's bytes are, and how to write them. proofs/key_laws.stet
// says why they can't be taken for another value's, and README.md describes the format in words.

import type_parts { Array, Refused }
import ./canonical { Canonical }

// The members are internal, since a key that was written by hand could give two records one key.
//
// Each `put_key` claims that it adds the encoding, and so is proved at the types that a law uses.
// The trait mustn't claim that itself. An importer would have to prove it at each of its lines for
// Keyed, and its program would be refused where that's too hard.
pub trait Keyed reads {
  internal spec encoding(self) -> List<u8>

  internal put_key(self, edit out: List<u8>) uses nothing

  // Follows the type from form to form, and returns the name of the first one that comes round
  // again. `passed` has the full names of those so far. It stops at a type that only holds others,
  // such as a List, since only a value can say whether that ends.
  internal repeated_form(edit _passed: Set<Text>) -> Str? uses nothing { none }

  // The fields' types, if a key is just those fields' keys in order.
  internal field_types() -> List<FieldType>? uses nothing { none }

  // The full name of the type that a wrapper has the key of.
  internal type_beneath() -> Text? uses nothing { none }
}

// The full names of a field's type, and of the one that its declaration gives. They differ if the
// field has its own `where`, which makes it a refined type that no code can name.
pub data FieldType { exact: Text, written: Text }

pub fn key<T: Keyed>(record: T) -> List<u8> {
  var out = List<u8>()
  record.put_key(edit out)
  out
}

// Returns one key followed by another, for an entry of a Map.
pub fn entry_key<K: Keyed, V: Keyed>(name: K, value: V) -> List<u8> {
  var out = key(name)
  value.put_key(edit out)
  out
}

// ## Fixed widths

u8 is Keyed {
  spec fn encoding(self) -> List<u8> { [self] }
  fn put_key(self, edit out: List<u8>) {
    claim out == old out + @encoding()

    out.push(self)
  }
}

u16 is Keyed {
  spec fn encoding(self) -> List<u8> { big_endian_bytes(Int(self), 2) }
  fn put_key(self, edit out: List<u8>) {
    claim out == old out + @encoding()

    out.put_be16(self)
  }
}

u32 is Keyed {
  spec fn encoding(self) -> List<u8> { big_endian_bytes(Int(self), 4) }
  fn put_key(self, edit out: List<u8>) {
    claim out == old out + @encoding()

    out.put_be32(self)
  }
}

u64 is Keyed {
  spec fn encoding(self) -> List<u8> { big_endian_bytes(Int(self), 8) }
  fn put_key(self, edit out: List<u8>) {
    claim out == old out + @encoding()

    out.put_be64(self)
  }
}

// ## Text and lists

Text is Keyed {
  spec fn encoding(self) -> List<u8> { big_endian_bytes(@size, 8) + @bytes }

  fn put_key(self, edit out: List<u8>) {
    claim out == old out + @encoding()

    out.put_be64(u64(@size))
    out.extend(self)
  }
}

List<T: Keyed> is Keyed {
  spec fn encoding(self) -> List<u8> { big_endian_bytes(@size, 8) + items_encoding(self) }

  fn put_key(self, edit out: List<u8>) {
    claim out == old out + @encoding()

    out.put_be64(u64(@size))
    put_items(self, edit out)
  }
}

// An array's size is part of its type, so it isn't written.
Array<T: Keyed, n> is Keyed {
  spec fn encoding(self) -> List<u8> { items_encoding(self) }
  fn put_key(self, edit out: List<u8>) {
    claim out == old out + @encoding()

    put_items(self, edit out)
  }
}

pub spec fn items_encoding<T: Keyed>(items: [T]) -> List<u8> {
  items.flat_map(item => item.encoding())
}

fn put_items<T: Keyed>(items: [T], edit out: List<u8>) {
  claim out == old out + items_encoding(items)

  for item in items { item.put_key(edit out) }
}

// ## Types that have a canonical form

// This comes before the blocks for parts, so that a record's own form is used if it has one.
every Canonical of Keyed is Keyed {
  const has_last_form: Bool = check_forms<Self>()

  spec fn encoding(self) -> List<u8> { @canonical().encoding() }

  fn put_key(self, edit out: List<u8>) {
    claim out == old out + @encoding()

    _ = has_last_form  // Naming the constant has the build work it out.
    @canonical().put_key(edit out)
  }

  fn repeated_form(edit passed: Set<Text>) -> Str? {
    if passed.has(Self.facts.full_name) { return Self.facts.name }
    passed.add(Self.facts.full_name)
    Self.Form.repeated_form(edit passed)
  }
}

// Stops the build if a key would go round from form to form for ever.
fn check_forms<T: Keyed>() -> Bool {
  var passed = Set<Text>()
  if T.repeated_form(edit passed) is some(name) {
    fail Refused {
      message: "{name}'s canonical form has to be of another type, which doesn't lead back to it.",
    }
  }

  true
}

// ## Types that are made of parts

every record of Keyed is Keyed {
  const is_whole: Bool = check_record<Self>()

  spec fn encoding(self) -> List<u8> {
    var bytes = List<u8>()
    for part in Self { bytes += self[part].encoding() }
    bytes
  }

  fn put_key(self, edit out: List<u8>) {
    claim out == old out + @encoding()

    _ = is_whole  // Naming the constant has the build work it out.
    for part in Self { self[part].put_key(edit out) }
  }

  fn field_types() -> List<FieldType>? {
    (record_name, _) = Self.facts.full_name.cut('<')
    var fields = List<FieldType>()
    for part<F> in Self {
      // A field's own refined type is named as in "Title~lot", before any arguments.
      exact = name_of<F>()
      is_its_own = exact.cut('<').0 == "{record_name}~{part.name}"
      beneath = if is_its_own { F.type_beneath() } else { none }
      fields.push(FieldType { exact, written: beneath else exact })
    }

    fields
  }
}

pub fn part_types<R: record of Keyed>() -> List<Text> {
  var names = List<Text>()
  for _<F> in R { names.push(name_of<F>()) }
  names
}

// A Str is named as a Text, since that's how a literal is passed, and the two have the same keys.
fn name_of<T: Keyed>() -> Text {
  name = name_in<Named<T>>()
  if name == name_in<Named<Str>>() { name_in<Named<Text>>() } else { name }
}

// Only a type with a shape can be asked its full name, but that includes its arguments' names.
data Named<T> {}

fn name_in<R: record of Keyed>() -> Text {
  (_, argument) = R.facts.full_name.cut('<')
  argument?.strip_suffix(">") else panic("a Named's full name ends with its argument's")
}

// Stops the build if the fields that a key is made of aren't the ones that `==` compares.
fn check_record<R: record of Keyed>() -> Bool {
  if not R.facts.skipped.is_empty() {
    fail Refused { message: "{R.facts.name} skips a field, so unequal records would share a key." }
  }

  if R.facts.has_line<Equal>() {
    fail Refused {
      message: "{R.facts.name} has its own `equals`, so it needs a line for Canonical.",
    }
  }

  true
}

every variant of Keyed is Keyed {
  spec fn encoding(self) -> List<u8> {
    match self {
      for case(values) => {
        var bytes = big_endian_bytes(case.index, 4)
        for part in case { bytes += values[part].encoding() }
        bytes
      }
    }
  }

  fn put_key(self, edit out: List<u8>) {
    claim out == old out + @encoding()

    match self {
      for case(values) => {
        out.put_be32(u32(case.index))
        for part in case { values[part].put_key(edit out) }
      }
    }
  }
}

every wrapper of Keyed is Keyed {
  spec fn encoding(self) -> List<u8> {
    var bytes = List<u8>()
    for part in Self { bytes += self[part].encoding() }
    bytes
  }

  fn put_key(self, edit out: List<u8>) {
    claim out == old out + @encoding()

    for part in Self { self[part].put_key(edit out) }
  }

  // A wrapper has the key of its one part, so it puts nothing between two forms.
  fn repeated_form(edit passed: Set<Text>) -> Str? {
    for part<F> in Self { return F.repeated_form(edit passed) }
    none
  }

  fn field_types() -> List<FieldType>? {
    for _<F> in Self { return F.field_types() }
    none
  }

  fn type_beneath() -> Text? {
    for _<F> in Self { return name_of<F>() }
    none
  }
}
