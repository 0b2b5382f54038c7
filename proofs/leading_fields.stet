// A question's path starts a record's path exactly when its values are the record's leading fields.

import ../keyed { Keyed }
import ../nibbles { Nibble, spell }
import ./key_laws { Lawful }

proof fn paths_start_alike(a: [Nibble], a_bytes: [u8], b: [Nibble], b_bytes: [u8]) {
  require spell(a, a_bytes), spell(b, b_bytes)

  claim a.is_prefix_of(b) == a_bytes.is_prefix_of(b_bytes)
}

// `leading` is the record's first fields, and `prefix` is the path of a question of `values`.
pub proof fn only_its_own_fields_match<A: Lawful, T: Keyed>(
  values: A,
  prefix: [Nibble],
  leading: A,
  record: T,
  path: [Nibble],
) {
  require spell(prefix, values.encoding()), spell(path, record.encoding())
  require leading.encoding().is_prefix_of(record.encoding())

  claim if values == values { prefix.is_prefix_of(path) == (values == leading) }

  paths_start_alike(prefix, values.encoding(), path, record.encoding())
  _ = values.shows_its_end(leading, record.encoding())
  key_laws.keys_follow_equality(values, leading)
}
