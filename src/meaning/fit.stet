// What a field has to have room for.
part of meaning

// Each value in its example is one that a field of that length could hold.
spec fn holds_its_example(field: Definition) -> Bool {
  if field.kind.fixed_length is none and field.length is some(length) {
    every value in specimen.example_values(field) { value.char_count() <= length }
  }
}

// A field that an earlier release saved is left alone until it's edited.
pub spec fn saves_only_examples_that_fit(before: State, after: State) -> Bool {
  every id: Text {
    if after.fields.row(id) is some(field) and before.fields.row(id) != field {
      holds_its_example(field.definition)
    }
  }
}

spec fn holds_its_terms(field: Field) -> Bool {
  if field.definition.length is some(length) {
    every term in field.list.terms { term.spelling.char_count() <= length }
  }
}

pub spec fn saves_only_terms_that_fit(before: State, after: State) -> Bool {
  every id: Text {
    if after.fields.row(id) is some(field) and before.fields.row(id) != field {
      holds_its_terms(field)
    }
  }
}
