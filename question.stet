// A question gives values for a record's leading fields. A record's key is its fields' keys in
// order, so the records that match are those whose keys start with the values' keys.

import type_parts { Refused }
import ./keyed { Keyed }
import ./nibbles { Nibble }

// `count` tells two questions apart where one has a further value whose key is empty.
pub type Question<T: Keyed> { internal readonly path: List<Nibble>, count: Size }

Question is Equal

// Asks for the records whose first fields have these values. The build is refused unless the values
// have just those fields' types. A field with its own `where` also takes the type that it's written
// on, whether or not the value meets it.
pub fn Question.of<T: Keyed, A: record of Keyed>(..values: A) -> Question<T> {
  _ = is_askable<T, A>  // Naming the constant has the build work it out.
  var bytes = List<u8>()
  for part in A { values[part].put_key(edit bytes) }
  Question { path: nibbles.split(bytes), count: A.facts.size }
}

// Whether each of the record's leading fields has the same key as the question's value for it.
pub fn Question.matches(self, record: T) -> Bool {
  nibbles.split(keyed.key(record)).starts_with(@path)
}

const is_askable<T: Keyed, A: record of Keyed>: Bool = check_question<T, A>()

// Stops the build for a question of the wrong type, which would wrongly find nobody.
fn check_question<T: Keyed, A: record of Keyed>() -> Bool {
  fields = T.field_types() else fail Refused {
    message: "A lookup has to be in a record or a tuple that has no canonical form.",
  }

  values = keyed.value_types<A>()
  if not keyed.are_leading(values, fields) {
    written = fields.map(field => field.written)
    fail Refused {
      message: "A question's values have to have just the types of the leading fields, in order. "
        + "The values are ({values.join(", ")}), and the fields are ({written.join(", ")}).",
    }
  }

  true
}
