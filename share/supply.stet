// Whether a new field will have a value. The cases go from the worst to the best.
import ./crosswalk { Summary }
import ./definition { Definition }
import ./loss
import ./term_list { TermList, no_list }

pub table Supply | label: Str          | is_gap: Bool {
  unfilled       | "Nothing fills it"  | true
  patchy         | "May be left blank" | true
  unused         | "Starts empty"      | false
  defaulted      | "Has a default"     | false
  fed            | "Filled"            | false
}

// `term_summary` is what becomes of its terms, and is none unless it and its target both have
// lists.
pub data Source { definition: Definition, term_summary: Summary? }

// `list` is the target's, and `sources` are the old fields that feed it.
pub fn supply_of(target: Definition, list: TermList, sources: [Source]) -> Supply {
  spec needs_source = target.is_required and not target.has_default(list)
  claim (result is :unfilled) == (needs_source and sources.size == 0)

  // The harm is a record that the new system refuses, with no warning here.
  claim if needs_source {
    result.is_gap != any source in sources {
      source.definition.is_required
        and loss.converts_safely(source.definition.kind, target.kind)
        and if target.kind is :term { source.term_summary is some(it) and it.lost.count == 0 }
    }
  }

  has_default = target.has_default(list)
  if target.is_required and not has_default {
    if sources.is_empty() { return :unfilled }
    if not sources.any(source => always_fills(source, target)) { return :patchy }
  }

  if not sources.is_empty() { :fed } else if has_default { :defaulted } else { :unused }
}

// A value that can't be converted leaves a blank too, and so does a term that goes nowhere.
fn always_fills(source: Source, target: Definition) -> Bool {
  if target.kind is :term and source.term_summary?.lost.count != 0 { return false }
  source.definition.is_required and loss.converts_safely(source.definition.kind, target.kind)
}

test "a required field is a gap unless something always fills it" {
  optional = Definition { name: "Optional" }
  required = Definition { name: "Required", is_required: true }
  sometimes = Source { definition: optional, term_summary: none }
  always = Source { definition: required, term_summary: none }
  expect supply_of(required, no_list, []) is :unfilled
  expect supply_of(Definition { ..required, default_value: " " }, no_list, []) is :unfilled
  expect supply_of(required, no_list, [sometimes]) is :patchy
  expect supply_of(Definition { ..required, kind: :date }, no_list, [always]) is :patchy
  expect supply_of(required, no_list, [sometimes, always]) is :fed
  expect supply_of(Definition { ..required, default_value: "Unknown" }, no_list, []) is :defaulted
  expect supply_of(Definition { ..required, default_value: "Unknown" }, no_list, [sometimes])
    is :fed
  expect supply_of(optional, no_list, []) is :unused
    and supply_of(optional, no_list, [sometimes]) is :fed
}
