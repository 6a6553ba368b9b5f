const header = "Name,Type,Length,Several values,Required"

fn problem_in(rows: Str) -> Text {
  _ = read("{header},Default\n{rows}", :new) catch found { return "{found.line}: {found.message}" }
  "none"
}

test "cells that were copied from a spreadsheet are read, in any order of columns" {
  copied = "Type\tNAME\tOwner\tRequired\tLength\tSeveral values\tExample\r\nVARCHAR\t Créateur \tLuc\tnon\t80\toui\t12\" rule\r\n\t\t\t\t\t\t\r\ndate\tMade\t\tx\t8\t\t\r\n"
  expect read(copied, :old) == [
    Definition { name: "Créateur", length: 80, is_repeating: true, example: `12" rule` },
    Definition { name: "Made", kind: :date, is_required: true },
  ]
}

test "each type can be written as the page shows it" (kind: Kind) {
  expect read("{header}\nField,{kind.label},,,", :old)[0].kind == kind
}

test "a missing column isn't taken to be blank" {
  expect read("Name,Type,Length,Multiple,Required\nMaker,text,80,yes,no", :old) fails found
    and found.message == "There's no column called “several values”."
}

test "a mistake is explained, with its line" {
  expect problem_in("A,text,,,,\nB,blob,,,,") == "3: “blob” isn't a known type."
  expect problem_in("A,text,{each("0", "80.5", "max")},,,").contains("isn't a length")
  expect problem_in("A,text,,maybe,,") == "2: Under “several values”, “maybe” should be yes or no."
  expect problem_in(",text,,,,") == "2: A name takes 1 to 120 characters."
  expect problem_in("Title,text,,,,\nTITLE,text,,,,") == "3: “TITLE” is in this list twice."
  expect problem_in("A,text,3,,,Unknown") == "2: The default value has to fit in 3 characters."
  expect problem_in("A,text").starts_with("2: This can't be read")
}

test "no text makes it panic" (text: Text) {
  _ = read(text, :old) catch _ { [] }
  _ = problem_in(text)
}

test "two ditto marks don't swallow the field between them" {
  copied = [
    "Name\tType\tLength\tSeveral values\tRequired\tDescription",
    "Height\tdecimal\t8\tno\tno\tIn centimeters",
    "Width\tdecimal\t8\tno\tno\t\"",
    "Depth\tdecimal\t8\tno\tno\t\"",
  ]
  expect read(copied.join("\n"), :old) fails found
    and found.line == 3
    and found.message.contains("quotation mark")
}

test "a ditto mark is pointed out though the rows below it all have commas" {
  below = "\nB\ttext\t\t\t\tRoy, Luc\nC\ttext\t\t\t\tRoy, Anne\nD\ttext\t\t\t\tCôté, Luc"
  copied = "{header.replace(",", "\t")}\tExample\nA\ttext\t\t\t\t\"{below}"
  expect read(copied, :old) fails found and found.line == 2 and found.message.contains("ditto")
}

test "a ditto mark is pointed out in the heading, before a comma, and ahead of other mistakes" {
  sheets: List<(Text, Int)> = [
    ("{header},\"\nTitle,text,80,no,no,", 1),
    ("{header},Description\nMaker,text,80,no,no,\", and others\"", 2),
    ("Name,Type,Length,Required,Description\nMade,year,,no,\nTitle,text,80,no,\"", 3),
  ]
  for (pasted, line) in sheets {
    expect read(pasted, :old) fails found
      and found.line == line
      and found.message.contains("ditto mark")
  }
}

test "a quotation mark that's left open swallows no field, whatever spaces are around a type" {
  rows = "A,text,,,,\"Ice Bridge\nB,{each("text", " text", "text\u{a0}")},,,,Up to 12\""
  expect problem_in(rows) == "2: A quotation mark here runs on into the rows below. Remove it."
}

// What people write in a description.
table Wording | text: Str {
  blank       | ""
  plain       | "Who made it"
  ditto       | `"`
  inches      | `Up to 12"`
  unclosed    | `"Ice Bridge`
  quoted      | `"Ice Bridge"`
  lines       | "Includes:\nmaker, date, place, school, culture, period, style\n\tand more"
}

// Field i has descriptions[i], which is in the column at `position`. Unless it `quotes_all`, it
// only quotes a cell that has a line break, as a spreadsheet's Copy does.
fn sheet(descriptions: [Wording], position: Int, separator: Str, quotes_all: Bool) -> Text {
  var rows: List<List<Text>> = [header.split(',').list().map(name => Text(name))]
  rows[0].insert(position, "Description")
  for i, wording in descriptions {
    var cells: List<Text> = ["F{i}", "text", "80", "no", "no"]
    is_quoted = quotes_all or wording.text.has('\n')
    cells.insert(
      position,
      if is_quoted { "\"{wording.text.replace(`"`, `""`)}\"" } else { Text(wording.text) },
    )
    rows.push(cells)
  }

  rows.map(cells => cells.join(separator)).join("\n")
}

test "a list is read whole or refused, and isn't refused if its cells are properly quoted" (
  descriptions: [Wording; 4],
  quotes_all: Bool,
) {
  pasted = sheet(descriptions, each(0, 1, 5), each("\t", ",", ";"), quotes_all)
  definitions = read(pasted, :old) catch _ {
    expect not quotes_all
    return
  }

  expect definitions.map(it => Text(it.name)) == ["F0", "F1", "F2", "F3"]
}

// A cell just as it's pasted, with a comma for the separator and a slash for some other
// separator. Each one ends where it seems to.
table Written | text: Str            | is_ditto: Bool {
  empty       | ""                   | false
  known_type  | "text"               | false
  other_type  | "float"              | false
  prose       | "Roy/ Luc"           | false
  inch_mark   | `12"`                | false
  quoted_none | `""`                 | false
  quoted_mark | `""""`               | false
  quoted_gap  | `" "`                | false
  marks_apart | `"a,"",b"`           | false
  two_lines   | "\"Roy, Luc\nCôté\"" | false
  ends_a_line | "\"Found.\n\n\""     | false
  ends_a_list | `"Roy,"`             | false
  runs_on     | `"Chef" knife`       | false
  indented    | ` "Ice"`             | false
  ditto       | `"`                  | true
  spaced      | `"  `                | true
  no_break    | "\"\u{a0}"           | true
}

test "the first ditto mark is pointed out whatever else the rows hold, and nothing else is" (
  rows: [[Written; 3]; 4],
  has_gaps: Bool,
) {
  var pasted = "Owner,{header},Example", first_line: Int? = none
  for i, cells in rows {
    pasted.add(if has_gaps { "\n\n" } else { "\n" })
    if first_line is none and cells.any(it => it.is_ditto) {
      first_line = pasted.split('\n').list().size
    }

    pasted.add("{cells[0].text},F{i},{cells[1].text},80,no,no,{cells[2].text}")
  }

  (separator, other) = each((",", ";"), ("\t", ","), (";", ","), ("|", ","))
  pasted = pasted.replace(",", separator).replace("/", other)
  pasted = pasted.replace("\n", each("\n", "\r\n", "\r"))
  definitions = read(pasted, :old) catch found {
    expect (if found.message.contains("ditto") { some(found.line) } else { none }) == first_line
    return
  }

  expect first_line is none and definitions.size == rows.size
}
