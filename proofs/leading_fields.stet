// A question's path starts a record's path exactly when its values are the record's leading fields.

import ../keyed { Keyed }
import ../nibbles { Nibble, spell }
import ./key_laws { Lawful }

proof fn paths_start_alike(a: [Nibble], a_bytes: [u8], b: [Nibble], b_bytes: [u8]) {
  require spell(a, a_bytes), spell(b, b_bytes)

  claim a.is_prefix_of(b) == a_bytes.is_prefix_of(b_bytes)

  if a_bytes.is_prefix_of(b_bytes) {
    prove every at in 0..a.size { a[at] == b[at] } by { prove a_bytes[at / 2] == b_bytes[at / 2] }
  }

  if a.is_prefix_of(b) {
    prove every at in 0..a_bytes.size { a_bytes[at] == b_bytes[at] } by {
      prove a[2 * at] == b[2 * at] and a[2 * at + 1] == b[2 * at + 1]
    }
  }
}

// `leading` is the record's first fields, and `prefix` is the path of a question of `values`.
pub proof fn only_its_own_fields_match<A: Lawful, T: Keyed>(
  values: A,
  prefix: [Nibble],
  leading: A,
  record: T,
  path: [Nibble],
) {
  require spell(prefix, values.encoding()), spell(path, record.encoding())
  require leading.encoding().is_prefix_of(record.encoding())

  claim if values == values { prefix.is_prefix_of(path) == (values == leading) }

  paths_start_alike(prefix, values.encoding(), path, record.encoding())
  _ = values.shows_its_end(leading, record.encoding())
  key_laws.keys_follow_equality(values, leading)
}
