import ./definition { Length }

fn text(length: Length?, name: Str = "Title") -> Definition { Definition { name, length } }

fn several(length: Length?) -> Definition { Definition { ..text(length), is_repeating: true } }

fn typed(kind: Kind) -> Definition { Definition { name: "Field", kind } }

const no_terms = Tally { count: 0, first: [] }
const all_kept = Summary { lost: no_terms, merged: no_terms, renamed: no_terms }

test "a field that's left behind is dropped" { expect losses(text(10), none, []) == [:dropped] }

test "a value is shortened only if the new field has less room" {
  expect losses(text(80), text(each(80, 81)), []).is_empty()
  expect losses(text(80), text(none), []).is_empty()
  expect losses(text(80), text(79), []) == [:shortened(Shortfall { needed: 80, room: 79 })]
  expect losses(text(none), text(500), []) == [:shortened(Shortfall { needed: none, room: 500 })]
}

test "a date needs ten characters of text" {
  expect losses(typed(:date), text(10), []).is_empty()
  expect losses(typed(:date), text(9), []) == [:shortened(Shortfall { needed: 10, room: 9 })]
}

test "several makers are squeezed into one slot, but not into a list" {
  expect losses(several(80), text(none), []) == [:squeezed]
  expect losses(several(80), several(80), []).is_empty()
  expect losses(text(80), several(80), []).is_empty()
}

test "fields that share one value have to fit end to end, with a separator between each two" {
  others = [text(30, "City"), text(20, "Province")]
  mixed = Loss.mixed(["City", "Province"])
  expect losses(text(50), text(104), others) == [mixed]

  shortened = Loss.shortened(Shortfall { needed: 104, room: 103, is_shared: true })
  expect losses(text(50), text(103), others) == [shortened, mixed]
}

test "fields that share a list are mixed, and each has its full length" {
  expect losses(text(50), several(50), [text(none, "City")]) == [:mixed(["City"])]
}

test "a neighbor that's unlimited or enormous crowds a field out" {
  neighbor = if each(true, false) { text(none) } else { text(Int.max_value()) }
  expect losses(text(5), text(900), [neighbor])[0]
    == :shortened(Shortfall { needed: none, room: 900, is_shared: true })
}

test "a field with several values can crowd out any that share a slot with it" {
  crowded = Loss.shortened(Shortfall { needed: none, room: 900, is_shared: true })
  expect losses(text(5), text(900), [text(5, "City"), several(5)])
    == [crowded, :mixed(["City", "Title"])]
  expect losses(several(5), text(900), [text(5, "City")]) == [:squeezed, crowded, :mixed(["City"])]
}

test "a neighbor with several values cuts nothing in a list, or in a slot with no limit" {
  expect losses(text(5), each(several(5), text(none)), [several(5)]) == [:mixed(["Title"])]
}

test "two dates don't fit in a slot for one, but do in a list" {
  date = typed(:date)
  expect losses(date, date, [date]) == [
    :squeezed,
    :shortened(Shortfall { needed: 22, room: 10, is_shared: true }),
    :mixed(["Field"]),
  ]
  expect losses(date, Definition { ..date, is_repeating: true }, [date]) == [:mixed(["Field"])]
}

test "two numbers or terms are squeezed into a slot for one, however much room it has" {
  field = typed(each(Kind.whole_number, Kind.decimal, Kind.term))
  expect losses(field, field, [field], all_kept) == [:squeezed, :mixed(["Field"])]
  expect losses(field, Definition { ..field, is_repeating: true }, [field], all_kept)
    == [:mixed(["Field"])]
}

test "a value that becomes a date by itself is converted, and not cut" {
  expect losses(text(80), typed(:date), []) == [:converted(Conversion { from: :text, to: :date })]
}

test "these are all the changes of type that lose nothing" {
  from = each(Kind.all)
  safe = Kind.all.filter(to => losses(typed(from), typed(to), [], all_kept).is_empty())
  expect safe.map(to => Text(to.name)).join(" ") == match from {
    :text => "text bilingual"
    :bilingual => "bilingual"
    :term => "text bilingual term"
    :whole_number => "text bilingual whole_number decimal"
    :decimal => "text bilingual decimal"
    :date => "text bilingual date date_time"
    :date_time => "text bilingual date_time"
    :yes_no => "text bilingual yes_no"
  }
}

test "one mapping can lose in several ways" {
  target = Definition { name: "Material", kind: :term, length: 40 }
  expect losses(several(60), target, []) == [
    :converted(Conversion { from: :text, to: :term }),
    :squeezed,
    :shortened(Shortfall { needed: 60, room: 40 }),
  ]
}

test "between two lists nothing is shortened, unless fields share one slot" {
  (wide, narrow) = (Definition { ..text(40), kind: :term }, Definition { ..text(10), kind: :term })
  expect losses(wide, narrow, [])
    == [:terms_unchecked, :shortened(Shortfall { needed: 40, room: 10 })]
  expect losses(wide, narrow, [], all_kept).is_empty()
  expect losses(wide, Definition { ..narrow, is_repeating: true }, [wide], all_kept)
    == [:mixed(["Title"])]
  expect losses(wide, narrow, [wide], all_kept)
    .has(:shortened(Shortfall { needed: 82, room: 10, is_shared: true }))
}
