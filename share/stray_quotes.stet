// A stray quotation mark can make one cell of several rows, so that an import would lose fields
// without a word. These are the two guards against that.
import csv
import unicode
import ./field_sheet { Problem, kind_named, needed_columns }

// This goes before the rows are read. `guessed` is the separator that they'll be read with.
pub fn refuse_ditto_marks(text: Str, guessed: csv.Separator) {
  // An old Mac's lines end in a lone CR, which `csv.repair` allows too.
  lines = if text.has('\n') { text.lines() } else { text.split('\r').list() }
  line = first_ditto_row(lines, separator_in_heading(lines) else guessed) else return
  message = "This row has a lone quotation mark, or ditto mark. Write out what it stands for."
  fail Problem { line, message }
}

// Gives the line where the first row with a ditto mark begins. That's a quote that begins a cell,
// with only spaces before the next separator or the end of its line.
fn first_ditto_row(lines: [Str], separator: csv.Separator) -> Int? {
  var row_line = 1, is_in_quotes = false
  for index, line in lines {
    if not is_in_quotes { row_line = index + 1 }
    for piece in line.split(separator) {
      if not is_in_quotes {
        rest = piece.strip_prefix(`"`) else continue
        if rest.is_blank() { return row_line }
      }

      if piece.bytes.count(byte => byte == '"') % 2 == 1 { is_in_quotes = not is_in_quotes }
    }
  }

  none
}

const separators: List<csv.Separator> = [',', ';', '\t', '|']

// A ditto mark hides the rows below it, which can mislead a guess from the whole text.
fn separator_in_heading(lines: [Str]) -> csv.Separator? {
  heading = (try lines.first_where(line => not line.is_empty())).replace(`"`, "")
  separators.first_where(separator => {
    names = heading.split(separator).list().map(name => unicode.name_key(name))
    needed_columns.all(column => names.has(column))
  })
}

// This is for the row that has just been read.
pub fn refuse_joined_rows(rows: csv.Reader, separator: csv.Separator) {
  if count_fields_in_row(rows, separator) > 1 {
    message = "A quotation mark here runs on into the rows below. Remove it."
    fail Problem { line: rows.line, message }
  }
}

// A cell that starts with any other stray quote takes in every line up to the next quote. So this
// counts the row's lines that look like fields by themselves. Prose has no tabs, but can have just
// enough commas, so there a line also has to name a type.
fn count_fields_in_row(rows: csv.Reader, separator: csv.Separator) -> Int {
  type_column = rows.names.find("type") else panic("it's a needed column")
  mark = "{Char(separator)}"
  cells = rows.row.map(it => if it.has('\n') { copy it } else { it.replace(mark, " ") })
  cells.join(mark).lines().count(line => {
    parts = line.split(separator).list()
    parts.size == cells.size
      and (separator == '\t'
        or kind_named(unicode.trim(parts[type_column]).lower_ascii()) is not none)
  })
}
