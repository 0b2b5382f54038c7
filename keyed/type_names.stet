// Says whether a question's values have the types of a record's leading fields. It all runs as a
// program is built.
//
// Generic code can't ask whether two types are the same, so this compares the compiler's full names
// for them. That rests on two things about those names:
//
// 1. Only a type that's made of parts can be asked its name, which leaves out a u32 or a List. But
//    a name includes its arguments' names. So T's is what's between the first `<` and the last `>`
//    in the name of `Named<T>`, which is a record.
// 2. A field with its own `where` has a refined type that no code can name. The compiler calls it
//    after the record and the field, as in `Title~lot`, and then adds any arguments of the record's
//    after a `<`. That tells it from a named refined type, and from another field's.
//
// If a later Stet changes the second, a plain value for such a field is refused, and
// tests/conditions.tests fails.

part of keyed

// The names of a field's type, and of the one that its declaration gives. They differ only if the
// field has its own `where`.
pub data FieldType { exact: Text, written: Text }

// Whether there's at least one value, and each has one of its field's two types.
pub fn are_leading(values: [Text], fields: [FieldType]) -> Bool {
  if not 1 <= values.size <= fields.size { return false }
  for at, value in values {
    if value != fields[at].exact and value != fields[at].written { return false }
  }

  true
}

pub fn value_types<A: record of Keyed>() -> List<Text> {
  var names = List<Text>()
  for _<F> in A { names.push(name_of<F>()) }
  names
}

fn field_types_of<R: record of Keyed>() -> List<FieldType> {
  var fields = List<FieldType>()
  for part<F> in R {
    exact = name_of<F>()
    has_own_where = without_arguments(exact) == "{without_arguments(R.facts.full_name)}~{part.name}"
    beneath = if has_own_where { F.type_beneath() } else { none }
    fields.push(FieldType { exact, written: beneath else exact })
  }

  fields
}

fn without_arguments(name: Str) -> Str { name.cut('<').0 }

// A Str is named as a Text, since that's how a literal is passed, and the two have the same keys.
fn name_of<T: Keyed>() -> Text {
  name = argument_of<Named<T>>()
  if name == argument_of<Named<Str>>() { argument_of<Named<Text>>() } else { name }
}

data Named<T> {}

fn argument_of<R: record of Keyed>() -> Text {
  (_, argument) = R.facts.full_name.cut('<')
  argument?.strip_suffix(">") else panic("a Named's full name ends with its argument's")
}
