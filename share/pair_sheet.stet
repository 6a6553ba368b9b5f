// Reads two columns that were copied from a spreadsheet: old terms, and the new ones they go to.
import unicode
import ./crosswalk { Crosswalk, Pair }
import ./field_sheet { Problem }
import ./term_list { key_of, quoted }

// Only a tab ends a cell, since a term may have commas in it.
pub fn read(pasted: Str, crosswalk: Crosswalk) -> List<Pair> fails Problem {
  (old_keys, new_keys) = (crosswalk.from.keys(), crosswalk.to.keys())
  var pairs = List<Pair>(), named = Set<Text>(), line = 0
  for row in pasted.split('\n') {
    line += 1
    if unicode.trim(row).is_empty() { continue }
    (old_cell, rest) = row.cut('\t')
    (new_cell, extra) = (rest else "").cut('\t')
    if not unicode.trim(extra else "").is_empty() {
      fail Problem { line, message: "This has more than two columns." }
    }

    from = key_in(old_cell, old_keys) else fail about(line, old_cell, "isn't on the old list")
    if not named.add(from) { fail about(line, old_cell, "is in this paste twice") }
    if unicode.trim(new_cell).is_empty() {
      pairs.push(Pair { from, to: none })
    } else {
      to = key_in(new_cell, new_keys) else fail about(line, new_cell, "isn't on the new list")
      pairs.push(Pair { from, to })
    }
  }

  pairs
}

// Some spreadsheets copy a cell that has a quotation mark inside a pair of them, and others don't.
fn key_in(cell: Str, keys: Set<Text>) -> Text? {
  key = key_of(cell)
  if keys.has(key) { return key }
  inside = try (try key.strip_prefix(`"`)).strip_suffix(`"`)
  unquoted = key_of(inside.replace(`""`, `"`))
  if keys.has(unquoted) { unquoted } else { none }
}

fn about(line: Int, cell: Str, complaint: Str) -> Problem {
  Problem { line, message: "{quoted(unicode.trim(cell))} {complaint}." }
}
