// The terms that a "Term from a list" field may hold.
import unicode

pub const most_terms = 20_000
pub const longest_term = 120

// Two terms match if they have the same key. It's saved, since a long list's are slow to work out.
pub data Term { key: Text, spelling: Text }

pub fn key_of(spelling: Str) -> Text { unicode.name_key(spelling) }

// An empty one is no list. It's frozen so that reading a field doesn't copy its terms.
pub data TermList { terms: Frozen<List<Term>> = Frozen.of([]) }

pub const no_list = TermList {}

pub fn TermList.is_empty(self) -> Bool { @terms.is_empty() }

pub fn TermList.has(self, spelling: Str) -> Bool {
  key = key_of(spelling)
  @terms.any(term => term.key == key)
}

pub fn TermList.keys(self) -> Set<Text> { Set.of(@terms.map(term => copy term.key)) }

pub fn TermList.spellings(self) -> List<Text> { @terms.map(term => copy term.spelling) }

pub fn TermList.spellings_by_key(self) -> Map<Text, Text> {
  claim every key: Text {
    result.get(key) == @terms.last_where(it => it.key == key)?.spelling
  }

  var found = Map<Text, Text>()
  for at, term in @terms {
    invariant every key: Text {
      found.get(key) == @terms[..at].last_where(it => it.key == key)?.spelling
    }

    found[term.key] = term.spelling
  }

  found
}

// As it would be pasted.
pub fn TermList.text(self) -> Text { @spellings().join("\n") }

pub data Refusal { message: Text }

// Reads a term from each line. One that's repeated keeps its first spelling.
pub fn read(pasted: Str) -> TermList fails Refusal {
  var terms = List<Term>(), keys = Set<Text>()
  for line in pasted.split('\n') {
    spelling = unicode.trim(line)
    if spelling.is_empty() { continue }
    key = key_of(spelling)
    if not keys.add(key) { continue }
    if spelling.char_count() > longest_term {
      fail Refusal { message: "{quoted(spelling)} is over {longest_term} characters." }
    }

    if terms.size == most_terms {
      fail Refusal {
        message: "A list takes up to {most_terms.with_commas()} terms, so there's no room for {quoted(spelling)}.",
      }
    }

    terms.push(Term { key, spelling })
  }

  TermList { terms: Frozen.of(terms) }
}

// Any term is quoted whole, but a pasted line could be of any length.
pub fn quoted(spelling: Str) -> Text {
  start = spelling.first_bytes(4 * (longest_term + 1))
  if start.size < spelling.size { "“{start}…”" } else { "“{spelling}”" }
}

// The most terms that one sentence names.
pub const most_named = 10

// Joins the first few of `count` phrases, as in "“wool”, “silk”, and 3 more".
pub fn first_few(phrases: [Text], count: Int) -> Text {
  named = phrases[..min(phrases.size, most_named)]
  rest = if count > named.size { ", and {(count - named.size).with_commas()} more" } else { "" }
  "{named.join(", ")}{rest}"
}
