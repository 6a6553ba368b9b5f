// What could be lost when an old field's values move to a new field. This goes by the fields'
// definitions alone, so a loss is possible and not certain.
import ./definition { Definition, Kind }

// A loss holds its particulars, so one that has become worse is a different loss.
pub type Loss =
  | dropped
  | converted(Conversion)
  | squeezed  // Several values go into a field that holds one.
  | shortened(Shortfall)
  | mixed(List<Text>)  // It has the names of the other old fields that feed the same new one.

// A mapping has at most one loss in each category.
pub table Category | title: Str {
  dropped          | "Dropped"
  shortened        | "Shortened"
  mixed            | "Mixed"
  squeezed         | "Squeezed"
  converted        | "Converted"
}

pub table Loss.category(self) -> Category {
  :dropped      => :dropped
  :converted(_) => :converted
  :squeezed     => :squeezed
  :shortened(_) => :shortened
  :mixed(_)     => :mixed
}

pub data Conversion { from: Kind, to: Kind }

// `needed` is none if there's no limit to it. With `is_shared`, it counts the other old fields too.
pub data Shortfall { needed: Int?, room: Int, is_shared: Bool = false }

// Whether every value of one type can be written in the other, given enough room.
pub table converts_safely(from: Kind, to: Kind) -> Bool {
  _             | :bilingual => true
  :bilingual    | _          => false
  _             | :text      => true
  :whole_number | :decimal   => true
  :date         | :date_time => true
  _             | _          => from == to
}

// Free text is never taken for anything stricter, and no detail is rounded away, without a flag.
claim every to: Kind { converts_safely(:text, to) == (to is :text | :bilingual) }
claim not converts_safely(:decimal, :whole_number) and not converts_safely(:date_time, :date)

// Going by way of a third type hides nothing.
claim every a: Kind {
  every b: Kind {
    every c: Kind {
      if converts_safely(a, b) and converts_safely(b, c) { converts_safely(a, c) }
    }
  }
}

// `target` is none if the source is left behind. `others` are the other old fields that feed it.
pub fn losses(source: Definition, target: Definition?, others: [Definition]) -> List<Loss> {
  claim result.has(:dropped) == (target is none)
  claim if target is some(home) {
    result.has(:squeezed) == (source.is_repeating and not home.is_repeating)
      and result.any(loss => loss is :mixed(_)) == (others.size > 0)
  }

  destination = target else return [:dropped]
  var found = List<Loss>()
  if not converts_safely(source.kind, destination.kind) {
    found.push(:converted(Conversion { from: source.kind, to: destination.kind }))
  }

  if source.is_repeating and not destination.is_repeating { found.push(:squeezed) }
  if shortfall(source, destination, others) is some(short) { found.push(:shortened(short)) }
  if not others.is_empty() { found.push(:mixed(others.map(other => Text(other.name)))) }
  found
}

// What goes between values that are run together in one.
pub const separator = "; "

// A field that holds several values gives each its full length. In any other, the old fields that
// feed it have to fit end to end.
fn shortfall(source: Definition, target: Definition, others: [Definition]) -> Shortfall? {
  is_shared = not target.is_repeating and not others.is_empty()

  // A value that has a date to itself is converted, and isn't cut to fit.
  if target.kind.fixed_length is not none and not is_shared { return none }
  room = try target.longest()
  needed = if is_shared { length_together(source, others) } else { source.longest() }
  if needed is some(length) and length <= room { return none }
  Shortfall { needed, room, is_shared }
}

// This is none if one of them has no limit to its length or to its number of values, or if the
// total is too large to count.
fn length_together(source: Definition, others: [Definition]) -> Int? {
  if source.is_repeating or others.any(other => other.is_repeating) { return none }
  var total = try source.longest()
  for other in others {
    total = try total.checked_add(try other.longest())
    total = try total.checked_add(separator.size)
  }

  total
}

// Whether a record could have `count` values in this field, of which the longest has `length`
// characters.
spec fn can_hold(field: Definition, count: Int, length: Int) -> Bool {
  (count <= 1 or field.is_repeating) and match field.kind.fixed_length {
    some(fixed) => length <= fixed
    none => if field.length is some(limit) { length <= limit }
  }
}

// The harm to rule out is that a mapping looks safe, and a record's values then don't fit.
pub proof fn unflagged_values_fit(
  source: Definition,
  target: Definition,
  others: [Definition],
  count: Int,
  length: Int,
) {
  claim if losses(source, target, others).is_empty() and can_hold(source, count, length) {
    can_hold(target, count, length) and others.is_empty()
  }
}

// Nor is everything flagged: a field that moves alone to one just like it loses nothing.
pub proof fn a_twin_loses_nothing(field: Definition) { claim losses(field, field, []).is_empty() }
