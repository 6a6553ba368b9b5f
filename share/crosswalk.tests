// With so few words, terms often match. Each list spells them in its own way.
type Word = ash | elm | fir | oak | yew
type Choice = unpaired | left_behind | paired(Word)

fn list_of(words: [Word], is_shouted: Bool) -> TermList {
  text = words.map(word => Text(word.name)).join("\n")
  term_list.read(if is_shouted { text.upper_ascii() } else { text })
}

test "each old term's outcome agrees with a plain model" (
  old_words: List<Word>,
  new_words: List<Word>,
  choices: [Choice; 5],
) {
  words = Set.of(old_words).into_list()
  var pairs = List<Pair>(), homes = List<Word?>()
  for word in words {
    match choices[Int(word)] {
      :paired(home) if new_words.has(home) => {
        pairs.push(Pair { from: word.name, to: Text(home.name) })
        homes.push(home)
      }
      :left_behind => {
        pairs.push(Pair { from: word.name, to: none })
        homes.push(none)
      }
      else => homes.push(if new_words.has(word) { word } else { none })
    }
  }

  crosswalk = Crosswalk {
    from: list_of(old_words, false),
    to: list_of(new_words, true),
    pairs: Pairs { all: Frozen.of(pairs) },
  }

  expect crosswalk.moves() == List.filled_by(words.size, at => Move {
    from: words[at].name,
    to: homes[at].map(home => home.name.upper_ascii()),
    outcome: match homes[at] {
      none => :lost
      some(home) if homes.count(it => it == home) >= 2 => :merged
      some(home) => if home == words[at] { :kept } else { :renamed }
    },
  })
}

test "a summary counts every term, and names the first ten" {
  from = term_list.read(List.filled_by(13, n => "t{n}").join("\n"))
  summary = Crosswalk { from, to: term_list.read("T1"), pairs: Pairs {} }.summary()
  expect (summary.lost.count, summary.merged.count, summary.renamed.count) == (12, 0, 0)
  expect summary.lost.first.map(move => copy move.from).join(" ")
    == "t0 t2 t3 t4 t5 t6 t7 t8 t9 t10"
}
