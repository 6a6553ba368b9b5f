// What could be lost when an old field's values move to a new field. This goes by the fields'
// definitions and lists alone, so a loss is possible and not certain.
import ./crosswalk { Summary, Tally }
import ./definition { Definition, Kind }

// A loss holds its particulars, so one that has become worse is a different loss.
pub type Loss =
  | dropped
  | converted(Conversion)
  | squeezed  // Several values go into a field that holds one.
  | shortened(Shortfall)
  | mixed(List<Text>)  // It has the names of the other old fields that feed the same new one.
  | terms_unchecked
  | terms_lost(Tally)
  | terms_merged(Tally)
  | terms_renamed(Tally)

// A mapping has at most one loss in each category.
pub table Category | title: Str {
  dropped          | "Dropped"
  shortened        | "Shortened"
  mixed            | "Mixed"
  squeezed         | "Squeezed"
  converted        | "Converted"
  terms_unchecked  | "Terms unchecked"
  terms_lost       | "Terms lost"
  terms_merged     | "Terms merged"
  terms_renamed    | "Terms renamed"
}

pub table Loss.category(self) -> Category {
  :dropped          => :dropped
  :converted(_)     => :converted
  :squeezed         => :squeezed
  :shortened(_)     => :shortened
  :mixed(_)         => :mixed
  :terms_unchecked  => :terms_unchecked
  :terms_lost(_)    => :terms_lost
  :terms_merged(_)  => :terms_merged
  :terms_renamed(_) => :terms_renamed
}

pub data Conversion { from: Kind, to: Kind }

// `needed` is none if there's no limit to it. With `is_shared`, it counts the other old fields too.
pub data Shortfall { needed: Int?, room: Int, is_shared: Bool = false }

// Whether every value of one type can be written in the other, given enough room.
pub table converts_safely(from: Kind, to: Kind) -> Bool {
  _             | :bilingual => true
  :bilingual    | _          => false
  _             | :text      => true
  :whole_number | :decimal   => true
  :date         | :date_time => true
  _             | _          => from == to
}

// Free text is never taken for anything stricter, and no detail is rounded away, without a flag.
claim every to: Kind { converts_safely(:text, to) == (to is :text | :bilingual) }
claim not converts_safely(:decimal, :whole_number) and not converts_safely(:date_time, :date)

// Going by way of a third type hides nothing.
claim every a: Kind {
  every b: Kind {
    every c: Kind {
      if converts_safely(a, b) and converts_safely(b, c) { converts_safely(a, c) }
    }
  }
}

// `target` is none if the source is left behind. `others` are the other old fields that feed it.
// `term_summary` is what becomes of the source's terms, and is none unless both fields have lists.
pub fn losses(
  source: Definition,
  target: Definition?,
  others: [Definition],
  term_summary: Summary? = none,
) -> List<Loss> {
  claim result.has(:dropped) == (target is none)
  claim if target is some(home) {
    result.has(:squeezed) == is_squeezed(source, home, others)
      and result.any(loss => loss is :mixed(_)) == (others.size > 0)
      and result.any(loss => loss is :converted(_)) != converts_safely(source.kind, home.kind)
      and result.any(loss => loss is :shortened(_))
        == may_not_fit(source, home, others, term_summary)
  }

  spec is_of_terms = source.kind is :term and target?.kind == Kind.term
  claim result.has(:terms_unchecked) == (is_of_terms and term_summary is none)
  claim if is_of_terms and term_summary is some(summary) {
    (summary.lost.count == 0 or result.has(:terms_lost(summary.lost)))
      and (summary.merged.count == 0 or result.has(:terms_merged(summary.merged)))
      and (summary.renamed.count == 0 or result.has(:terms_renamed(summary.renamed)))
  }

  // What a curator reads about each is true.
  claim every loss in result {
    match loss {
      :converted(conversion) => conversion.from == source.kind and conversion.to == target?.kind
      :shortened(short) => target is some(home) and describes(short, source, home, others)
      :mixed(names) => names.size == others.size
        and every i in 0..names.size { names[i] == others[i].name }
      :terms_lost(tally) => is_of_terms and term_summary?.lost == tally and tally.count != 0
      :terms_merged(tally) => is_of_terms and term_summary?.merged == tally and tally.count != 0
      :terms_renamed(tally) => is_of_terms and term_summary?.renamed == tally and tally.count != 0
      :dropped | :squeezed | :terms_unchecked => true
    }
  }

  // An acceptance is saved under its loss's category, so two in one could never both be accepted.
  claim every i in 0..result.size {
    every j in 0..i { result[i].category() != result[j].category() }
  }

  destination = target else return [:dropped]
  var found = List<Loss>()
  if not converts_safely(source.kind, destination.kind) {
    found.push(:converted(Conversion { from: source.kind, to: destination.kind }))
  }

  are_terms = source.kind is :term and destination.kind is :term
  if are_terms {
    if term_summary is some(summary) {
      if summary.lost.count != 0 { found.push(:terms_lost(summary.lost)) }
      if summary.merged.count != 0 { found.push(:terms_merged(summary.merged)) }
      if summary.renamed.count != 0 { found.push(:terms_renamed(summary.renamed)) }
    } else {
      found.push(:terms_unchecked)
    }
  }

  // Two fields' text can be run together, but two numbers, terms or dates can't be made one.
  competes = not others.is_empty() and destination.kind is not :text | :bilingual
  if (source.is_repeating or competes) and not destination.is_repeating { found.push(:squeezed) }

  // Between two lists, what arrives is one of the new field's own terms, and each of those fits.
  is_listed = are_terms and term_summary is not none
  if shortfall(source, destination, others) is some(short) and (short.is_shared or not is_listed) {
    found.push(:shortened(short))
  }

  if not others.is_empty() { found.push(:mixed(others.map(other => Text(other.name)))) }
  found
}

// What goes between values that are run together in one.
pub const separator = "; "

// A field that holds several values gives each its full length. In any other, the old fields that
// feed it have to fit end to end.
fn shortfall(source: Definition, target: Definition, others: [Definition]) -> Shortfall? {
  is_shared = not target.is_repeating and not others.is_empty()

  // A value that has a date to itself is converted, and isn't cut to fit.
  if target.kind.fixed_length is not none and not is_shared { return none }
  room = try target.longest()
  needed = if is_shared { length_together(source, others) } else { source.longest() }
  if needed is some(length) and length <= room { return none }
  Shortfall { needed, room, is_shared }
}

// This is none if one of them has no limit to its length or to its number of values, or if the
// total is too large to count.
fn length_together(source: Definition, others: [Definition]) -> Int? {
  spec exact = end_to_end(source, others)
  claim if result is some(total) { exact == total }
  claim if result is none and exact is some(total) { total > Int.max_value() }

  if source.is_repeating or others.any(other => other.is_repeating) { return none }
  var total = try source.longest()
  for other in others {
    total = try total.checked_add(try other.longest())
    total = try total.checked_add(separator.size)
  }

  total
}

// ## What the claims mean

spec fn most_characters(field: Definition) -> Int? {
  match field.kind {
    :date => 10
    :date_time => 19
    :yes_no => 3
    else => if field.length is some(length) { length } else { none }
  }
}

spec fn shares_a_slot(target: Definition, others: [Definition]) -> Bool {
  others.size > 0 and not target.is_repeating
}

spec fn is_squeezed(source: Definition, target: Definition, others: [Definition]) -> Bool {
  (source.is_repeating and not target.is_repeating)
    or (shares_a_slot(target, others) and target.kind is not :text | :bilingual)
}

spec fn is_bounded(field: Definition) -> Bool {
  not field.is_repeating and most_characters(field) is not none
}

// The most that these fields can come to, with two characters between each two.
spec fn end_to_end(source: Definition, others: [Definition]) -> Int? {
  if not (is_bounded(source) and every other in others { is_bounded(other) }) { return none }
  (most_characters(source) else 0) + others.sum(other => (most_characters(other) else 0) + 2)
}

spec fn most_needed(source: Definition, target: Definition, others: [Definition]) -> Int? {
  if shares_a_slot(target, others) { end_to_end(source, others) } else { most_characters(source) }
}

pub spec fn is_between_lists(
  source: Definition,
  target: Definition,
  term_summary: Summary?,
) -> Bool {
  source.kind is :term and target.kind is :term and term_summary is not none
}

spec fn may_not_fit(
  source: Definition,
  target: Definition,
  others: [Definition],
  term_summary: Summary?,
) -> Bool {
  (shares_a_slot(target, others) or target.kind is not :date | :date_time | :yes_no)
    and (shares_a_slot(target, others) or not is_between_lists(source, target, term_summary))
    and most_characters(target) is some(room)
    and if most_needed(source, target, others) is some(needed) { needed > room }
}

spec fn describes(
  short: Shortfall,
  source: Definition,
  target: Definition,
  others: [Definition],
) -> Bool {
  short.room == most_characters(target)
    and short.is_shared == shares_a_slot(target, others)
    and if short.needed is some(needed) { most_needed(source, target, others) == needed }
}

// ## The harm to rule out

// Whether a record could have `count` values in this field, of which the longest has `length`
// characters.
pub spec fn can_hold(field: Definition, count: Int, length: Int) -> Bool {
  (count <= 1 or field.is_repeating) and match field.kind.fixed_length {
    some(fixed) => length <= fixed
    none => if field.length is some(limit) { length <= limit }
  }
}

// A mapping never looks safe if a record's values then don't fit. Between two lists a value
// arrives as a term of the new one, so src/standing.stet has the claim about its length.
pub proof fn unflagged_values_fit(
  source: Definition,
  target: Definition,
  others: [Definition],
  term_summary: Summary?,
  count: Int,
  length: Int,
) {
  spec carried = if is_between_lists(source, target, term_summary) { 0 } else { length }
  claim if losses(source, target, others, term_summary).is_empty()
      and can_hold(source, count, length) {
    can_hold(target, count, carried) and others.is_empty()
  }
}

// Whatever else a curator accepts, no value is cut unless they were told that it's shortened, or
// that it's converted to a type whose length is fixed.
pub proof fn no_value_is_cut_unannounced(
  source: Definition,
  target: Definition,
  others: [Definition],
  term_summary: Summary?,
  length: Int,
) {
  require not is_between_lists(source, target, term_summary)

  spec flagged = losses(source, target, others, term_summary)
  claim if can_hold(source, 1, length) and not can_hold(target, 1, length) {
    flagged.any(loss => loss is :shortened(_))
      or (flagged.any(loss => loss is :converted(_)) and target.kind.fixed_length is not none)
  }
}

// What one record has in one old field: the length of each of its values.
pub data Filled { field: Definition, lengths: List<Size> }

spec fn is_possible(filled: Filled) -> Bool {
  every length in filled.lengths { can_hold(filled.field, filled.lengths.size, length) }
}

// Each value is followed by a separator here, so the claim takes off the last one.
spec fn written_length(filled: Filled) -> Int {
  filled.lengths.sum(length => length + separator.size)
}

proof fn values_fit_end_to_end(own: Filled, neighbors: [Filled], most: Int) {
  require is_possible(own) and every neighbor in neighbors { is_possible(neighbor) }
  require end_to_end(own.field, neighbors.map(neighbor => neighbor.field)) == most

  claim written_length(own) + neighbors.sum(written_length) - separator.size <= most

  prove every it in neighbors { is_bounded(it.field) }
  prove every it in neighbors { written_length(it) <= (most_characters(it.field) else 0) + 2 }
}

// Nor is one crowded out: unless a field is flagged as shortened, all that a record has in it and
// in its neighbors fits in the slot that they share.
pub proof fn no_value_is_crowded_out_unannounced(
  own: Filled,
  neighbors: [Filled],
  target: Definition,
  term_summary: Summary?,
) {
  require neighbors.size > 0 and not target.is_repeating
  require is_possible(own) and every neighbor in neighbors { is_possible(neighbor) }

  spec flagged = losses(own.field, target, neighbors.map(neighbor => neighbor.field), term_summary)
  spec together = written_length(own) + neighbors.sum(written_length) - separator.size
  claim flagged.any(loss => loss is :shortened(_)) or can_hold(target, 1, together)

  if end_to_end(own.field, neighbors.map(neighbor => neighbor.field)) is some(most) {
    values_fit_end_to_end(own, neighbors, most)
  }
}

// Only text can be run together and still be read. So if a record has several values for a slot
// that takes one of any other type, each field that feeds it is flagged as squeezed.
pub proof fn no_value_is_displaced_unannounced(
  own: Filled,
  neighbors: [Filled],
  target: Definition,
  term_summary: Summary?,
) {
  require not target.is_repeating and target.kind is not :text | :bilingual
  require is_possible(own) and every neighbor in neighbors { is_possible(neighbor) }

  spec count = own.lengths.size + neighbors.sum(neighbor => neighbor.lengths.size)
  spec flagged = losses(own.field, target, neighbors.map(neighbor => neighbor.field), term_summary)
  claim if count > 1 { flagged.has(:squeezed) }
}

// Nor is everything flagged: a field that moves alone to one just like it loses nothing, so long as
// any terms are all kept.
pub proof fn a_twin_loses_nothing(field: Definition, term_summary: Summary) {
  claim field.kind is :term or losses(field, field, []).is_empty()
  claim if term_summary.lost.count == 0
      and term_summary.merged.count == 0
      and term_summary.renamed.count == 0 {
    losses(field, field, [], term_summary).is_empty()
  }
}
