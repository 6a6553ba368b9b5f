// Reads a list of fields that was copied from a spreadsheet, or exported as CSV.
import csv
import unicode
import ./definition { Definition, FieldName, Kind, Length, Note, Side }
import ./misfits
import ./stray_quotes
import ./term_list { no_list }

pub data Problem { line: Int, message: Text }

// If one of these were misspelled and taken to be blank, a loss could be missed or invented.
pub const needed_columns: List<Text> = ["name", "type", "length", "several values", "required"]

pub fn read(text: Str, side: Side) -> List<Definition> fails Problem {
  read_rows(text, side) catch csv.ParseError(error) {
    fail Problem { line: error.line, message: "This can't be read, since {error.kind.message()}." }
  }
}

fn read_rows(text: Str, side: Side) -> List<Definition> {
  separator = csv.guess_separator(text)
  stray_quotes.refuse_ditto_marks(text, separator)

  repaired = csv.repair(text, separator, csv.Leniency { quotes: :allow_bare })
  var rows = csv.named_reader(repaired, separator)
  rows.rename_columns(name => unicode.name_key(name))
  for column in needed_columns {
    if not rows.names.has(column) {
      fail Problem { line: 1, message: "There's no column called “{column}”." }
    }
  }

  var definitions = List<Definition>(), names = Set<Text>()
  while rows.next() {
    if rows.row.all(cell => cell.is_blank()) { continue }
    stray_quotes.refuse_joined_rows(rows, separator)

    definition = read_row(rows).tidied(side)
    if misfits.find(definition, no_list).first() is some(misfit) {
      fail problem(rows, misfit.message)
    }

    if not names.add(unicode.name_key(definition.name)) {
      fail problem(rows, "“{definition.name}” is in this list twice.")
    }

    definitions.push(definition)
  }

  definitions
}

fn read_row(rows: csv.Reader) -> Definition {
  name =
    FieldName.of(cell(rows, "name")) else fail problem(rows, "A name takes 1 to 120 characters.")
  type_name = cell(rows, "type")
  kind =
    kind_named(type_name.lower_ascii()) else fail problem(rows, "“{type_name}” isn't a known type.")

  Definition {
    name,
    kind,
    length: read_length(rows),
    is_repeating: read_flag(rows, "several values"),
    is_required: read_flag(rows, "required"),
    description: read_note(rows, "description"),
    example: read_note(rows, "example"),
    default_value: read_note(rows, "default"),
  }
}

pub table kind_named(name: Str) -> Kind? {
  "text" or "string" or "varchar" or "char" or "memo" => :text
  "bilingual text" or "bilingual"              => :bilingual
  "term from a list" or "term" or "list"       => :term
  "whole number" or "integer" or "int"         => :whole_number
  "decimal number" or "decimal" or "numeric"   => :decimal
  "date"                                       => :date
  "date and time" or "datetime" or "timestamp" => :date_time
  "yes or no" or "boolean" or "bool"           => :yes_no
  else                                         => none
}

fn read_length(rows: csv.Reader) -> Length? {
  typed = cell(rows, "length")
  if typed.is_empty() { return none }
  if typed.to_int() is some(number) and Length.of(number) is some(length) { return length }
  fail problem(
    rows,
    "“{typed}” isn't a length. Give a whole number from 1 up, or a blank for no limit.",
  )
}

fn read_flag(rows: csv.Reader, column: Str) -> Bool {
  typed = cell(rows, column)
  match typed.lower_ascii()[..] {
    "yes" | "y" | "oui" | "true" | "1" | "x" => true
    "no" | "n" | "non" | "false" | "0" | "" => false
    else => fail problem(rows, "Under “{column}”, “{typed}” should be yes or no.")
  }
}

fn read_note(rows: csv.Reader, column: Str) -> Note {
  Note.of(cell(rows, column)) else fail problem(rows, "The {column} is over 2,000 characters.")
}

fn cell(rows: csv.Reader, column: Str) -> Text { unicode.trim(rows.get(column) else "") }

fn problem(rows: csv.Reader, message: Str) -> Problem { Problem { line: rows.line, message } }
