// What makes a field fit to save. Its form, its list's form and an import all ask `find`, so a new
// check only has to be added here.
import ./definition { Definition }
import ./specimen
import ./term_list { TermList, quoted }

// `input` is where the field's form shows the message.
pub table Check   | input: Str      | is_about_terms: Bool {
  default_length  | "default_value" | false
  term_length     | "length"        | true
  example_on_list | "example"       | true
  example_length  | "example"       | false
}

pub data Misfit { check: Check, message: Text }

// Gives one for each check that fails, in the table's order.
pub fn find(field: Definition, list: TermList) -> List<Misfit> {
  Check.all.filter_map(check => {
    message = try check.complaint(field, list)
    Misfit { check, message }
  })
}

fn Check.complaint(self, field: Definition, list: TermList) -> Text? {
  match self {
    :default_length => long_default(field, list)
    :term_length => long_term(field, list)
    :example_on_list => unlisted_example(field, list)
    :example_length => long_example(field)
  }
}

// Only a default that counts has to fit. A type whose length is fixed goes by its forms alone.
fn long_default(field: Definition, list: TermList) -> Text? {
  if not field.has_default(list) or field.kind.fixed_length is not none { return none }
  longest = try field.length
  if field.default_value.char_count() <= longest { return none }
  "The default value has to fit in {longest.with_noun("character", "characters")}."
}

fn long_term(field: Definition, list: TermList) -> Text? {
  length = try field.length
  long = (try list.terms.first_where(term => term.spelling.char_count() > length)).spelling
  "The term {quoted(long)} has {long.char_count()} characters, but the length is {length}."
}

fn unlisted_example(field: Definition, list: TermList) -> Text? {
  if list.is_empty() { return none }
  values = specimen.example_values(field)
  missing = try values.first_where(value => not list.has(value))
  "The example has {quoted(missing)}, which isn't on the list."
}

// The field's own example shows that its length is too small.
fn long_example(field: Definition) -> Text? {
  if field.kind.fixed_length is not none { return none }
  length = try field.length
  longest = try specimen.example_values(field).map(value => value.char_count()).max()
  if longest <= length { return none }
  "A line of the example has {longest.with_commas()} characters, but the length is {length.with_commas()}."
}

test "an example that's too long is reported by its longest line, wherever that is" {
  makers = Definition { name: "Makers", length: 6, example: "Roy\nGauthier\nTremblay-Roy\nCôté" }
  expect long_example(makers) == "A line of the example has 12 characters, but the length is 6."
}

test "a field's misfits come in the order that its form reports them" {
  field = Definition { name: "State", length: 4, example: "Ruined", default_value: "Unknown" }
  expect find(field, term_list.read("Good\nUnknown")).map(it => it.check)
    == [:default_length, :term_length, :example_on_list, :example_length]
}
