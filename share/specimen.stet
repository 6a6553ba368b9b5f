// What could become of an old field's example, so that a curator sees a loss in a real record.
import unicode
import ./crosswalk { Crosswalk, Move }
import ./definition { Definition }
import ./loss
import ./term_list

// One value in the new field, and the end of it that wouldn't fit.
pub data Cut { kept: Text, lost: Text }

pub fn example_values(field: Definition) -> List<Text> {
  field.example.lines().map(line => Text(unicode.trim(line))).filter(line => not line.is_empty())
}

// What the examples become in the target, which `sources` all feed. The answer is empty unless the
// target holds words, since only the migration's own code knows what a conversion would give.
pub fn cuts(sources: [Definition], target: Definition) -> List<Cut> {
  if not sources.all(source => loss.converts_safely(source.kind, target.kind)) { return [] }
  if target.kind is not :text | :bilingual { return [] }

  values = sources.flat_map(source => example_values(source))
  if values.is_empty() { return [] }
  if target.is_repeating { return values.map(value => cut(value, target.length)) }
  [cut(values.join(loss.separator), target.length)]
}

// Where each term of the source's example goes.
pub fn arrivals(source: Definition, lists: Crosswalk) -> List<Move> {
  keys = example_values(source).map(value => term_list.key_of(value))
  if keys.is_empty() { return [] }
  moves = lists.moves()
  keys
    .filter_map(key => lists.from.terms.find_where(term => term.key == key))
    .map(at => copy moves[at])
}

fn cut(value: Str, room: Int?) -> Cut {
  var result = Cut { kept: "", lost: "" }, count = 0
  for char in value.chars {
    if room is some(limit) and count >= limit {
      result.lost.push_char(char)
    } else {
      result.kept.push_char(char)
    }

    count += 1
  }

  result
}

expect cut("Québec", 3) == Cut { kept: "Qué", lost: "bec" }
expect cut("ᐃᓄᒃ", 3) == Cut { kept: "ᐃᓄᒃ", lost: "" }

test "values are run together in a field for one, and kept apart in a field for several" {
  makers = Definition { name: "Makers", example: "Roy\n\n Tremblay " }
  school = Definition { name: "School", example: "Québec" }
  artist = Definition { name: "Artist", length: 7 }
  expect cuts([makers, school], artist) == [Cut { kept: "Roy; Tr", lost: "emblay; Québec" }]
  expect cuts([makers], Definition { ..artist, is_repeating: true })
    == [Cut { kept: "Roy", lost: "" }, Cut { kept: "Trembla", lost: "y" }]
  expect cuts([makers], Definition { ..artist, kind: :date }).is_empty()
}
