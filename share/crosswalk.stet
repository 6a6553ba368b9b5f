// Where each of an old field's terms goes, in a mapping between two fields that have lists.
import ./term_list { Term, TermList }

// What a developer has chosen for an old term. These are keys, and with no `to` it's left behind.
pub data Pair { from: Text, to: Text? }

// They're sorted by `from`, so the same pairs are always equal.
pub data Pairs { all: Frozen<List<Pair>> = Frozen.of([]) }

pub data Crosswalk { from: TermList, to: TermList, pairs: Pairs }

// Leaves out each pair that names a term which isn't on its list.
pub fn Pairs.on_lists(self, from: TermList, to: TermList) -> Pairs {
  claim every pair in result.all { pair.is_on(from, to) }
  claim every pair in @all { result.all.has(pair) == pair.is_on(from, to) }

  if @all.is_empty() { return copy self }
  (old_keys, new_keys) = (from.keys(), to.keys())
  listed = @all.filter(pair => {
    old_keys.has(pair.from) and if pair.to is some(key) { new_keys.has(key) } else { true }
  })

  Pairs { all: Frozen.of(listed) }
}

// Each choice replaces its old term's pair. One that pairs a term with itself just removes that.
pub fn Crosswalk.pairs_with(self, choices: [Pair]) -> Pairs {
  var chosen = @pairs.by_old_key()
  for choice in choices { chosen[choice.from] = choice }
  all = chosen.values().filter(pair => pair.to != pair.from).sorted_by(pair => pair.from[..])
  Pairs { all: Frozen.of(all) }.on_lists(@from, @to)
}

// What becomes of one old term.
pub table Outcome | label: Str {
  kept            | "Kept"
  lost            | "Lost"
  merged          | "Merged"
  renamed         | "Renamed"
}

// An old term and the new one that it goes to, as their lists spell them.
pub data Move { from: Text, to: Text?, outcome: Outcome }

// Gives one for each old term, in its list's order.
pub fn Crosswalk.moves(self) -> List<Move> {
  claim result == @from.terms.map(term => @fate_of(term))

  spellings = @to.spellings_by_key()
  chosen = @pairs.by_old_key()
  wanted = @from.terms.map(term => wanted_key(term, chosen))
  demand = count_each(wanted)
  prove wanted == @from.terms.map(term => @aim_of(term))

  @from.terms.map(term => {
    key = wanted_key(term, chosen) else return lost(term)
    to = spellings.get(key) else return lost(term)
    if (demand.get(key) else 0) > 1 { return Move { from: term.spelling, to, outcome: :merged } }
    Move { from: term.spelling, to, outcome: if key == term.key { :kept } else { :renamed } }
  })
}

fn lost(term: Term) -> Move { Move { from: term.spelling, to: none, outcome: :lost } }

pub fn Pairs.by_old_key(self) -> Map<Text, Pair> {
  claim every key: Text { result.get(key) == @all.last_where(pair => pair.from == key) }

  var found = Map<Text, Pair>()
  for at, pair in @all {
    invariant every key: Text {
      found.get(key) == @all[..at].last_where(it => it.from == key)
    }

    found[pair.from] = pair
  }

  found
}

// A term with no pair goes to its match, if the new list has that.
fn wanted_key(term: Term, chosen: Map<Text, Pair>) -> Text? {
  if chosen.get(term.key) is some(pair) { pair.to } else { term.key }
}

fn count_each(keys: [Text?]) -> Map<Text, Int> {
  claim every key: Text { (result.get(key) else 0) == keys.count(it => it == key) }

  var counts = Map<Text, Int>()
  for at, wanted in keys {
    invariant every key: Text {
      (counts.get(key) else 0) == keys[..at].count(it => it == key)
    }

    if wanted is some(key) { counts.get_or_insert(key, 0) += 1 }
  }

  counts
}

// How many old terms have one outcome, and the first few of them.
pub data Tally { count: Int, first: List<Move> }

pub data Summary { lost: Tally, merged: Tally, renamed: Tally }

pub fn Crosswalk.summary(self) -> Summary {
  claim result == @summed_up()

  moves = @moves()
  Summary {
    lost: tally(moves, :lost),
    merged: tally(moves, :merged),
    renamed: tally(moves, :renamed),
  }
}

fn tally(moves: [Move], outcome: Outcome) -> Tally {
  found = moves.filter(move => move.outcome == outcome)
  Tally { count: found.size, first: found[..min(found.size, term_list.most_named)] }
}

// ## What the claims mean

spec fn Pair.is_on(self, from: TermList, to: TermList) -> Bool {
  (any term in from.terms { term.key == @from })
    and if @to is some(key) {
      any term in to.terms { term.key == key }
    }
}

// The key of the term that it's paired with, or else its own. It's none if it's left behind.
pub spec fn Crosswalk.aim_of(self, term: Term) -> Text? {
  if @pairs.all.last_where(pair => pair.from == term.key) is some(chosen) {
    chosen.to
  } else {
    term.key
  }
}

pub spec fn Crosswalk.fate_of(self, term: Term) -> Move {
  if @aim_of(term) is some(key) and @to.terms.last_where(it => it.key == key) is some(home) {
    is_shared = @from.terms.map(it => @aim_of(it)).count(it => it == key) >= 2
    outcome: Outcome = if is_shared {
      :merged
    } else if home.key == term.key {
      :kept
    } else {
      :renamed
    }

    return Move { from: term.spelling, to: home.spelling, outcome }
  }

  Move { from: term.spelling, to: none, outcome: :lost }
}

spec fn Crosswalk.tally_of(self, outcome: Outcome) -> Tally {
  found = @from.terms.map(term => @fate_of(term)).filter(move => move.outcome == outcome)
  Tally { count: found.size, first: found[..min(found.size, 10)] }
}

pub spec fn Crosswalk.summed_up(self) -> Summary {
  opaque
  Summary { lost: @tally_of(:lost), merged: @tally_of(:merged), renamed: @tally_of(:renamed) }
}

// ## The harm to rule out

// The old term at this position goes to a new one that matches it, and no other goes there too.
pub spec fn Crosswalk.keeps(self, at: Int) -> Bool {
  @from.terms.get(at) is some(term)
    and @aim_of(term) == term.key
    and (any home in @to.terms { home.key == term.key })
    and every other in 0..@from.terms.size {
      other == at or @aim_of(@from.terms[other]) != term.key
    }
}

pub proof fn a_term_is_kept_or_counted(crosswalk: Crosswalk, at: Int) {
  require 0 <= at < crosswalk.from.terms.size

  spec fate = crosswalk.fate_of(crosswalk.from.terms[at])
  claim match fate.outcome {
    :kept => crosswalk.keeps(at)
    :lost => crosswalk.summed_up().lost.count > 0
    :merged => crosswalk.summed_up().merged.count > 0
    :renamed => crosswalk.summed_up().renamed.count > 0
  }

  // Whatever arrives is on the new list, whose terms all fit its field.
  claim if fate.to is some(arrival) {
    any home in crosswalk.to.terms { home.spelling == arrival }
  }

  prove crosswalk.from.terms.map(term => crosswalk.fate_of(term))[at] == fate
  prove crosswalk.tally_of(fate.outcome).count > 0
  if fate.outcome is :kept {
    aims = crosswalk.from.terms.map(it => crosswalk.aim_of(it))
    a_lone_aim_is_at_one_place(aims, crosswalk.from.terms[at].key, at)
    prove every i in 0..aims.size { aims[i] == crosswalk.aim_of(crosswalk.from.terms[i]) }
  }
}

proof fn a_lone_aim_is_at_one_place(aims: [Text?], key: Text, at: Int) {
  require 0 <= at < aims.size and aims[at] == key and aims.count(it => it == key) < 2

  claim every other in 0..aims.size { other == at or aims[other] != key }

  prove aims == aims[..at] + [aims[at]] + aims[at + 1..]
  prove aims[..at].count(it => it == key) == 0 and aims[at + 1..].count(it => it == key) == 0
}
