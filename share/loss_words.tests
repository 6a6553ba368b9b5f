fn warning(from: Kind, to: Kind) -> Text { explanation(:converted(Conversion { from, to })) }

test "each conversion says what it would lose" {
  expect warning(:date_time, :date)
    == "Its type changes from “Date and time” to “Date”. The time of day will be lost."
  expect warning(:decimal, :whole_number).contains("Fractions")
  expect warning(:bilingual, :text).contains("English and French")
  expect warning(:bilingual, :term).contains("One language")
  expect warning(:text, each(Kind.date, Kind.date_time)).contains("exact date")
  expect warning(:text, :decimal).contains("plain number")
  expect warning(:text, :term).contains("isn't on the new list")
  expect warning(:text, :yes_no).contains("a yes or a no")
}

test "fields that don't fit together are told so" {
  expect explanation(:shortened(Shortfall { needed: none, room: 1_000, is_shared: true }))
    == "Together, the fields that feed it can be any length, but the new field has room for 1,000. The rest will be cut off."
}

// A field that's squeezed by itself is only flagged as shortened if one value is too long.
test "a squeeze warns that the values may be cut off" {
  expect explanation(:squeezed).contains("run together and may be cut off")
}
