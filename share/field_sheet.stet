// Reads a list of fields that was copied from a spreadsheet, or exported as CSV.
import csv
import unicode
import ./definition { Definition, FieldName, Kind, Length, Note, Side }
import ./misfits
import ./term_list { no_list }

pub data Problem { line: Int, message: Text }

// If one of these were misspelled and taken to be blank, a loss could be missed or invented.
pub const needed_columns: List<Text> = ["name", "type", "length", "several values", "required"]

pub fn read(text: Str, side: Side) -> List<Definition> fails Problem {
  read_rows(text, side) catch csv.ParseError(error) {
    fail Problem { line: error.line, message: "This can't be read, since {error.kind.message()}." }
  }
}

fn read_rows(text: Str, side: Side) -> List<Definition> {
  separator = csv.guess_separator(text)

  // An old Mac's lines end in a lone CR, which `repair` allows too.
  lines = if text.has('\n') { text.lines() } else { text.split('\r').list() }
  if first_ditto_row(lines, separator_in_heading(lines) else separator) is some(line) {
    message = "This row has a lone quotation mark, or ditto mark. Write out what it stands for."
    fail Problem { line, message }
  }

  repaired = csv.repair(text, separator, csv.Leniency { quotes: :allow_bare })
  var rows = csv.named_reader(repaired, separator)
  rows.rename_columns(name => unicode.name_key(name))
  for column in needed_columns {
    if not rows.names.has(column) {
      fail Problem { line: 1, message: "There's no column called “{column}”." }
    }
  }

  var definitions = List<Definition>(), names = Set<Text>()
  while rows.next() {
    if rows.row.all(cell => cell.is_blank()) { continue }
    if count_fields_in_row(rows, separator) > 1 {
      fail problem(rows, "A quotation mark here runs on into the rows below. Remove it.")
    }

    definition = read_row(rows).tidied(side)
    if misfits.find(definition, no_list).first() is some(misfit) {
      fail problem(rows, misfit.message)
    }

    if not names.add(unicode.name_key(definition.name)) {
      fail problem(rows, "“{definition.name}” is in this list twice.")
    }

    definitions.push(definition)
  }

  definitions
}

// Gives the line where the first row with a ditto mark begins. That's a quote that begins a cell,
// with only spaces before the next separator or the end of its line.
fn first_ditto_row(lines: [Str], separator: csv.Separator) -> Int? {
  var row_line = 1, is_in_quotes = false
  for index, line in lines {
    if not is_in_quotes { row_line = index + 1 }
    for piece in line.split(separator) {
      if not is_in_quotes {
        rest = piece.strip_prefix(`"`) else continue
        if rest.is_blank() { return row_line }
      }

      if piece.bytes.count(byte => byte == '"') % 2 == 1 { is_in_quotes = not is_in_quotes }
    }
  }

  none
}

const separators: List<csv.Separator> = [',', ';', '\t', '|']

// A ditto mark hides the rows below it, which can mislead a guess from the whole text.
fn separator_in_heading(lines: [Str]) -> csv.Separator? {
  heading = (try lines.first_where(line => not line.is_empty())).replace(`"`, "")
  separators.first_where(separator => {
    names = heading.split(separator).list().map(name => unicode.name_key(name))
    needed_columns.all(column => names.has(column))
  })
}

// A cell that starts with any other stray quote takes in every line up to the next quote. So this
// counts the row's lines that look like fields by themselves. Prose has no tabs, but can have just
// enough commas, so there a line also has to name a type.
fn count_fields_in_row(rows: csv.Reader, separator: csv.Separator) -> Int {
  type_column = rows.names.find("type") else panic("it's a needed column")
  mark = "{Char(separator)}"
  cells = rows.row.map(it => if it.has('\n') { copy it } else { it.replace(mark, " ") })
  cells.join(mark).lines().count(line => {
    parts = line.split(separator).list()
    parts.size == cells.size
      and (separator == '\t'
        or kind_named(unicode.trim(parts[type_column]).lower_ascii()) is not none)
  })
}

fn read_row(rows: csv.Reader) -> Definition {
  name =
    FieldName.of(cell(rows, "name")) else fail problem(rows, "A name takes 1 to 120 characters.")
  type_name = cell(rows, "type")
  kind =
    kind_named(type_name.lower_ascii()) else fail problem(rows, "“{type_name}” isn't a known type.")

  Definition {
    name,
    kind,
    length: read_length(rows),
    is_repeating: read_flag(rows, "several values"),
    is_required: read_flag(rows, "required"),
    description: read_note(rows, "description"),
    example: read_note(rows, "example"),
    default_value: read_note(rows, "default"),
  }
}

table kind_named(name: Str) -> Kind? {
  "text" or "string" or "varchar" or "char" or "memo" => :text
  "bilingual text" or "bilingual"              => :bilingual
  "term from a list" or "term" or "list"       => :term
  "whole number" or "integer" or "int"         => :whole_number
  "decimal number" or "decimal" or "numeric"   => :decimal
  "date"                                       => :date
  "date and time" or "datetime" or "timestamp" => :date_time
  "yes or no" or "boolean" or "bool"           => :yes_no
  else                                         => none
}

fn read_length(rows: csv.Reader) -> Length? {
  typed = cell(rows, "length")
  if typed.is_empty() { return none }
  if typed.to_int() is some(number) and Length.of(number) is some(length) { return length }
  fail problem(
    rows,
    "“{typed}” isn't a length. Give a whole number from 1 up, or a blank for no limit.",
  )
}

fn read_flag(rows: csv.Reader, column: Str) -> Bool {
  typed = cell(rows, column)
  match typed.lower_ascii()[..] {
    "yes" | "y" | "oui" | "true" | "1" | "x" => true
    "no" | "n" | "non" | "false" | "0" | "" => false
    else => fail problem(rows, "Under “{column}”, “{typed}” should be yes or no.")
  }
}

fn read_note(rows: csv.Reader, column: Str) -> Note {
  Note.of(cell(rows, column)) else fail problem(rows, "The {column} is over 2,000 characters.")
}

fn cell(rows: csv.Reader, column: Str) -> Text { unicode.trim(rows.get(column) else "") }

fn problem(rows: csv.Reader, message: Str) -> Problem { Problem { line: rows.line, message } }
