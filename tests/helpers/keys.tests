// Shows and compares records' keys.

import codec
import patricia { Keyed, key }

pub fn hex_key<T: Keyed>(record: T) -> Text { codec.hex(key(record)) }

// Whether the keys are equal if the records are, and otherwise a's doesn't even start with b's.
pub fn keys_agree<T: Keyed + Equal>(a: T, b: T) -> Bool {
  if a == b { key(a) == key(b) } else { not key(a).starts_with(key(b)) }
}
