// How a loss is put to a curator.
import ./crosswalk { Move, Tally }
import ./definition { Kind }
import ./loss { Conversion, Loss, Shortfall }
import ./term_list

pub fn explanation(loss: Loss) -> Text {
  match loss {
    :dropped => "Nothing in this field will reach the new system."
    :converted(conversion) => converted(conversion)
    :squeezed => "Several values go into a slot for one. They'll be run together and may be cut off, or only one will be kept."
    :shortened(shortfall) => shortened(shortfall)
    :mixed(others) => "It shares the new field with {listed(others)}. Nobody will be able to tell which field a value came from."
    :terms_unchecked =>
      "One or both fields have no list, so any term could be lost, merged with another or renamed."
    :terms_lost(tally) => befalls(tally, "go nowhere")
    :terms_merged(tally) => befalls(tally, "share a new term with another")
    :terms_renamed(tally) => befalls(tally, "arrive under another name")
  }
}

pub fn in_full(loss: Loss) -> Text { "{loss.category().title}. {explanation(loss)}" }

fn befalls(tally: Tally, fate: Str) -> Text {
  named = term_list.first_few(tally.first.map(journey), tally.count)
  "{tally.count.with_noun("old term", "old terms")} will {fate}: {named}."
}

fn journey(move: Move) -> Text {
  if move.to is some(to) { "“{move.from}” → “{to}”" } else { "“{move.from}”" }
}

fn converted(conversion: Conversion) -> Text {
  Conversion { from, to } = conversion
  "Its type changes from “{from.label}” to “{to.label}”. {consequence(from, to)}"
}

table consequence(from: Kind, to: Kind) -> Str {
  :bilingual | :text                     => "English and French will be run together, or only one will be kept."
  :bilingual | _                         => "One language may be lost, along with whatever doesn't fit the new type."
  :date_time | :date                     => "The time of day will be lost."
  :decimal   | :whole_number             => "Fractions will be rounded away."
  _          | :date or :date_time       => "Anything that isn't an exact date, such as “c. 1890”, will be lost."
  _          | :whole_number or :decimal => "Anything that isn't a plain number, such as a unit or a range, will be lost."
  _          | :term                     => "Any wording that isn't on the new list will be lost."
  _          | _                         => "Anything more than a yes or a no will be lost."
}

fn shortened(shortfall: Shortfall) -> Text {
  subject = if shortfall.is_shared { "Together, the fields that feed it" } else { "A value" }
  reach = match shortfall.needed {
    some(needed) => "can run to {needed.with_commas()} characters"
    none => "can be any length"
  }

  "{subject} {reach}, but the new field has room for {shortfall.room.with_commas()}. The rest will be cut off."
}

// As in "“Maker”, “School” and “Culture”".
fn listed(names: [Text]) -> Text {
  var quoted = names.map(name => "“{name}”")
  last = quoted.pop() else return ""
  if quoted.is_empty() { last } else { "{quoted.join(", ")} and {last}" }
}

expect listed(["A"]) == "“A”"
expect listed(["A", "B", "C"]) == "“A”, “B” and “C”"
