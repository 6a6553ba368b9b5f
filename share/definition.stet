// What a field of either catalog is: its type, its length, and how many values it holds.
import unicode
import ./default_forms
import ./term_list { TermList }

pub type Side = old | new

// `fixed_length` is how many characters a value takes when it's written out, for the types whose
// length can't be chosen.
pub table Kind | label: Str         | fixed_length: Int? {
  text         | "Text"             | none
  bilingual    | "Bilingual text"   | none
  term         | "Term from a list" | none
  whole_number | "Whole number"     | none
  decimal      | "Decimal number"   | none
  date         | "Date"             | 10
  date_time    | "Date and time"    | 19
  yes_no       | "Yes or no"        | 3
}

// A form shows the message that follows each `where`.
pub type FieldName = Text
  where not unicode.trim(it).is_empty() and it.char_count() <= 120,
    "Enter a name of up to 120 characters."

pub type Length = Int where it >= 1, "Enter a length of 1 or more, or leave it blank for no limit."
pub type Note = Text where it.char_count() <= 2_000, "Keep this to 2,000 characters."

pub data Definition {
  name: FieldName,
  kind: Kind = :text,
  length: Length? = none,  // The most characters in one value, or none for no limit.
  is_repeating: Bool = false,
  is_required: Bool = false,
  description: Note = "",
  example: Note = "",        // An old field's values in one real record, a line for each.
  default_value: Note = "",  // What a new field is given when nothing else fills it.
}

// The most characters that one value can take, or none if there's no limit.
pub fn Definition.longest(self) -> Int? {
  if @kind.fixed_length is some(fixed) { return fixed }
  try @length
}

// Drops stray spaces, and whatever a form still held that doesn't apply to this type or side.
pub fn Definition.tidied(self, side: Side) -> Definition {
  Definition {
    ..self,
    name: FieldName.of(unicode.trim(@name)) else @name,
    length: if @kind.fixed_length is none { @length } else { none },
    example: if side is :old { @example } else { "" },
    default_value: if side is :new { @default_value } else { "" },
  }
}

// A database lists a column that has no default as NULL, which fills nothing.
pub fn Definition.gives_default(self) -> Bool {
  word = unicode.trim(@default_value).upper_ascii()
  not @default_value.is_blank() and word[..] is not "NULL" | "(NULL)" | `\N`
}

// Nor does a default that doesn't suit the field's type, or isn't on its list.
pub fn Definition.has_default(self, list: TermList) -> Bool {
  claim if @default_value.is_blank() { not result }

  @gives_default()
    and default_forms.suits(@default_value, @kind)
    and (list.is_empty() or list.has(@default_value))
}

// As in "Text, up to 80 characters, several values".
pub fn Definition.shape(self) -> Text {
  var shape = Text(@kind.label)
  if @kind.fixed_length is none {
    shape.add(
      if @length is some(length) {
        ", up to {length.with_noun("character", "characters")}"
      } else {
        ", any length"
      }
    )
  }

  if @is_repeating { shape.add(", several values") }
  shape
}

expect Definition { name: "Maker", length: 1_200, is_repeating: true }.shape()
  == "Text, up to 1,200 characters, several values"

expect Definition { name: "Notes" }.shape() == "Text, any length"
expect Definition { name: "Made", kind: :date }.shape() == "Date"
