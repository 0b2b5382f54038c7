// Gives keys to the types that aren't keyed by their parts, by turning each into a type that is.

import time
import type_parts { Slice }
import uuid
import ./keyed { Keyed }

// A type that has the key of another value. Two of its values must be equal exactly when their
// canonical forms are. keyed.stet refuses the key of a type whose forms lead back to it.
pub trait Canonical {
  type Form
  canonical(self) -> Self.Form uses nothing
}

// ## Numbers

// Signed integers are in two's complement.
i8 is Canonical {
  fn canonical(self) -> u8 { u8.wrap(self) }
}

i16 is Canonical {
  fn canonical(self) -> u16 { u16.wrap(self) }
}

i32 is Canonical {
  fn canonical(self) -> u32 { u32.wrap(self) }
}

Int is Canonical {
  fn canonical(self) -> u64 { u64.wrap(self) }
}

i128 is Canonical {
  fn canonical(self) -> (u64, u64) { (u64.wrap(self >> 64), u64.wrap(self)) }
}

Bool is Canonical {
  fn canonical(self) -> u8 {
    if self { 1 } else { 0 }
  }
}

Char is Canonical {
  fn canonical(self) -> u32 { u32(Int(self)) }
}

// The two zeros are equal, and a NaN's bits vary between machines, so neither's bits can be used.
F32 is Canonical {
  fn canonical(self) -> u32 {
    if @is_nan() { 0x7fc0_0000 } else if self == 0.0 { 0 } else { @bits() }
  }
}

F64 is Canonical {
  fn canonical(self) -> u64 {
    if @is_nan() { 0x7ff8_0000_0000_0000 } else if self == 0.0 { 0 } else { @bits() }
  }
}

every Decimal is Canonical {
  Form = Int
  fn canonical(self) -> Int { @units }
}

every Index is Canonical {
  Form = Int
  fn canonical(self) -> Int { Int(self) }
}

// ## Times and ids

Duration is Canonical {
  fn canonical(self) -> Int { @micros() }
}

Moment is Canonical {
  fn canonical(self) -> Int { @micros() }
}

time.Date is Canonical {
  fn canonical(self) -> Int { @stand_in() }
}

time.TimeOfDay is Canonical {
  fn canonical(self) -> Int { @stand_in() }
}

time.Timestamp is Canonical {
  fn canonical(self) -> (Int, Int) { @stand_in() }
}

uuid.Uuid is Canonical {
  fn canonical(self) -> (u64, u64) { @stand_in() }
}

// ## Collections

// A borrow has the key of its owner.
Str is Canonical {
  fn canonical(self) -> Text { copy self }
}

Slice<T: Copy> is Canonical {
  fn canonical(self) -> List<T> { copy self }
}

// `==` ignores the order of a Set's items and of a Map's entries, so their keys are sorted.
Set<T: Keyed> is Canonical {
  fn canonical(self) -> List<List<u8>> { @map(item => keyed.key(item)).sorted() }
}

Map<K: Keyed, V: Keyed> is Canonical {
  fn canonical(self) -> List<List<u8>> {
    @map((name, value) => keyed.entry_key(name, value)).sorted()
  }
}

Deque<T: Keyed> is Canonical {
  fn canonical(self) -> List<List<u8>> { @map(item => keyed.key(item)) }
}
