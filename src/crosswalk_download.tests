import random
import server/scenarios { anonymous }
import ../share/term_list
import ./helpers {
  accept_all, add_terms, map_to, curator, developer, map_cultures, paste_pairs, squeeze_makers,
  three_pairs,
}
import ./main { play }

test "the crosswalks' download has a line for each old term" with scenarios {
  play(() => {
    (dev, cora) = (developer(), curator())
    _ = squeeze_makers(dev)
    id = map_cultures(dev).old_id
    paste_pairs(dev, id, three_pairs)
    accept_all(cora, id)
    expect csv.rows(cora.get("/crosswalks.csv").body, ',').map(row => row.join("|")) == [
      "Old field|New field|Old term|New term|Outcome|Old field's status",
      "Culture|Cultures|Métis||Lost|Loss accepted",
      "Culture|Cultures|Cree|First Nations|Merged|Loss accepted",
      "Culture|Cultures|Anishinaabe|First Nations|Merged|Loss accepted",
      "Culture|Cultures|Montagnais|Innu|Renamed|Loss accepted",
      "Culture|Cultures|Inuit|INUIT|Kept|Loss accepted",
    ]
    expect anonymous().get("/crosswalks.csv").status() == 401
  })
}

// ## Apostrophes

// How the download writes each of these, when a list of them moves to one just like it.
fn downloaded(terms: [Text]) -> List<Text> {
  dev = developer()
  old_id = add_terms(dev, :old, "Nation", none, terms.join("\n"))
  _ = map_to(dev, old_id, add_terms(dev, :new, "Nations", none, terms.join("\n")))
  rows = csv.rows(dev.get("/crosswalks.csv").body, ',')
  expect rows.size == terms.size + 1 and rows[1..].all(row => row[2] == row[3])
  rows[1..].map(row => copy row[2])
}

test "a term keeps its own apostrophe, and README.md's examples are right" with scenarios {
  play(() => {
    examples: List<(Text, Text)> = [
      ("'Namgis", "'Namgis"),
      ("'Namgis 2", "''Namgis 2"),
      ("'12", "'12"),
      ("007", "007"),
      ("glaze, -ware", "glaze, -ware"),
      ("=1", "'=1"),
      ("'=1", "''=1"),
      ("-ware", "'-ware"),
      ("-5%", "-5%"),
      ("glaze,-ware", "glaze,'-ware"),
    ]
    expect downloaded(examples.map(it => copy it.0)) == examples.map(it => copy it.1)
  })
}

// What follows is written from README.md, so a change in the CSV library can't leave that untrue.
const apostrophe = ascii_set("'")

fn is_number(text: Str) -> Bool {
  chars = text.char_list()
  if chars.size < 2 or chars[1] == ' ' { return false }
  for at in 1..chars.size {
    (before, char) = (chars[at - 1], chars[at])
    fits = match char {
      '0'..='9' | '.' | ',' | '%' | '$' => true
      'e' | 'E' => before is '0'..='9'
      '+' | '-' => before is 'e' | 'E'
      '\u{20a0}'..='\u{20cf}' => before != ','
      else => before != ',' and " \u{a0}\u{202f}¢£¤¥֏؋৳฿៛￥￦".contains("{char}")
    }

    if not fits { return false }
  }

  true
}

fn is_phone_number(text: Str) -> Bool {
  rest = (text.strip_prefix("+") else return false).bytes
  has_gap = List.filled_by(rest.size, at => at).any(at => {
    at >= 2 and rest[at - 2].is_digit() and rest[at - 1] == ' ' and rest[at] is '0'..='9' | '('
  })

  has_gap and rest[rest.size - 1].is_digit() and rest.all(it => "0123456789 ().-".has(it))
}

fn looks_like_formula(text: Str) -> Bool {
  rest = text.trim_start_chars(apostrophe)
  if rest.starts_with("+") or rest.starts_with("-") {
    return not is_number(rest) and not is_phone_number(rest)
  }

  ["=", "@", "＝", "＠", "＋", "－", "sep="].any(start => rest.lower_ascii().starts_with(start))
}

fn doubles_its_apostrophe(term: Str) -> Bool {
  if not term.starts_with("'") { return false }
  rest = term.trim_start_chars(apostrophe)
  is_plain = rest.size <= 11
    and rest.bytes.all(it => it.is_digit())
    and (rest == "0" or not rest.starts_with("0"))
  (rest.bytes.any(it => it.is_digit()) and not is_plain)
    or rest.trim_start_chars(ascii_set(" ")).lower_ascii()[..] is "true" | "false"
    or rest.starts_with("\t")
    or rest.starts_with("\r")
}

// Where the rules add an apostrophe, in bytes, from the last to the first.
fn places_to_mark(term: Str) -> List<Int> {
  var places = List<Int>()
  for start in reverse 0..term.size {
    if start > 0 and term[start - 1] is not ',' | ';' | '\t' | '\r' { continue }
    at = term.bytes.skip(start, ascii_set("\""))
    if looks_like_formula(term[at..]) or (at == 0 and doubles_its_apostrophe(term)) {
      places.push(at)
    }
  }

  places
}

test "README.md's rules say where each apostrophe goes, and give the term back" with scenarios {
  play(() => {
    pieces = "'|'|\"|+|+1 |-|-1|=|@|＝|＠|＋|－|Sep=|,|;|\t|\r| |\u{a0}|0|1|12345|e|N|True|false|(|)|.|%|$|€|£".split(
      '|'
    ).list()
    var dice = random.new(each(1, 2, 3)), lines = List<Text>()
    for _ in 0..4_000 {
      lines.push(
        List.filled_by(1 + dice.below(5), _ => Text(pieces[dice.below(pieces.size)])).join("")
      )
    }

    terms = term_list.read(lines.join("\n")).spellings()
    for i, cell in downloaded(terms) {
      var marked = copy terms[i], restored = copy cell
      for at in places_to_mark(terms[i]) { marked = "{marked[..at]}'{marked[at..]}" }
      for at in places_to_mark(cell) { restored = "{restored[..at]}{restored[at + 1..]}" }
      expect cell == marked and restored == terms[i] and csv.unescape_formula(cell) == terms[i]
    }
  })
}
