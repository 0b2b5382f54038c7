// Refuses the types that can't have a sound key. keyed.stet calls each check from a constant, so it
// runs as a program is built.

part of keyed

import type_parts { Refused }

// Stops the build if the fields that a key is made of aren't the ones that `==` compares.
fn check_record<R: record of Keyed>() -> Bool {
  if not R.facts.skipped.is_empty() {
    fail Refused { message: "{R.facts.name} skips a field, so unequal records would share a key." }
  }

  if R.facts.has_line<Equal>() {
    fail Refused {
      message: "{R.facts.name} has its own `equals`, so it needs a line for Canonical.",
    }
  }

  true
}

// Stops the build if a key would go round from form to form for ever.
fn check_forms<T: Keyed>() -> Bool {
  var passed = Set<Text>()
  if T.repeated_form(edit passed) is some(name) {
    fail Refused {
      message: "{name}'s canonical form has to be of another type, which doesn't lead back to it.",
    }
  }

  true
}
