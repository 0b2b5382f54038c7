// Record types, other than titles, that several files of tests use.

import patricia { Canonical }

// With so few values, random entries often share their leading fields, or are equal.
pub type Small = u8 where it <= 1 or it == 16 or it == 17
pub data Entry { shelf: Small, labels: List<Bool>, slot: Small }

// A type with its own equality, which ignores case.
pub type Handle { text: Text }

pub fn Handle.new(text: Str) -> Handle { Handle { text } }

Handle is Equal {
  fn equals(self, other: Self) -> Bool { @text.lower_ascii() == other.text.lower_ascii() }
}

pub Handle is Canonical {
  fn canonical(self) -> Text { @text.lower_ascii() }
}

pub data Licence { handle: Handle, year: u16 }

pub fn licence(text: Str, year: u16) -> Licence { Licence { handle: Handle(text), year } }
