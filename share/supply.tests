// A default is built from its parts here, so which types it suits is known without reading it.
import ./definition { Kind, Note }
import ./misfits

type Year = Int where 0 <= it <= 2400
type Month = Int where 0 <= it <= 13
type DayOfMonth = Int where 0 <= it <= 32
type Hour = Int where 0 <= it <= 24
type Sixtieth = Int where 0 <= it <= 60

data Day { year: Year, month: Month, day: DayOfMonth }

fn Day.written(self) -> Text {
  "{@year.zero_pad(4)}-{@month.zero_pad(2)}-{@day.zero_pad(2)}"
}

fn Day.is_real(self) -> Bool {
  is_leap = @year % 4 == 0 and (@year % 100 != 0 or @year % 400 == 0)
  lengths = [0, 31, if is_leap { 29 } else { 28 }, 31, 30, 31, 30, 31, 31, 30, 31, 30, 31, 0]
  @year >= 1 and 1 <= @day <= lengths[@month]
}

type Value =
  | whole(Int)
  | fraction(whole: Int, has_comma: Bool, part: u32)
  | day(Day)
  | instant(day: Day, has_t: Bool, hour: Hour, minute: Sixtieth, second: Sixtieth)

// Gives its text, and the strict types that it suits.
fn Value.written(self) -> (Text, List<Kind>) {
  match self {
    :whole(number) if number is 0 | 1 => ("{number}", [:whole_number, :decimal, :yes_no])
    :whole(number) => ("{number}", [:whole_number, :decimal])
    :fraction(whole, has_comma, part) =>
      ("{whole}{if has_comma { "," } else { "." }}{part}", [:decimal])
    :day(day) => (day.written(), if day.is_real() { [:date, :date_time] } else { [] })
    :instant(day, has_t, hour, minute, second) => {
      clock = "{hour.zero_pad(2)}:{minute.zero_pad(2)}:{second.zero_pad(2)}"
      is_real = day.is_real() and hour < 24 and minute < 60 and second < 60
      (
        "{day.written()}{if has_t { "T" } else { " " }}{clock}",
        if is_real { [:date_time] } else { [] },
      )
    }
  }
}

// No default is refused by a field with no limit, and it fills just the types that it suits.
fn check_default(text: Str, suited: [Kind]) {
  for kind in Kind.all {
    for typed in [Text(text), text.lower_ascii(), " {text.upper_ascii()}\u{a0}"] {
      target = Definition {
        name: "Field",
        kind,
        is_required: true,
        default_value: Note.of(typed) else never,
      }

      is_suitable = kind is :text | :bilingual | :term or suited.has(kind)
      expect supply_of(target, no_list, []) == if is_suitable { :defaulted } else { :unfilled }
      expect misfits.find(target, no_list).is_empty()
    }
  }
}

test "a required field is filled by just the values of its type" (value: Value) {
  (text, suited) = value.written()
  check_default(text, suited)
  for spoiled in ["+{text}", "c. {text}", "{text}.", "{text}Z", "{text}-", "{text} 1"] {
    check_default(spoiled, [])
  }
}

test "a required field is filled by its type's own words, and not by near misses" {
  for word in ["Yes", "no", "y", "n", "oui", "non", "true", "false"] {
    check_default(word, [:yes_no])
  }

  for digit in ["0", "1"] { check_default(digit, [:whole_number, :decimal, :yes_no]) }
  check_default("-007", [:whole_number, :decimal])
  check_default("9".repeat(40), [:whole_number, :decimal])
  check_default("2000-02-29", [:date, :date_time])
  check_default("Current_Date", [:date])
  check_default("Current_Timestamp", [:date_time])

  not_numbers = "Unknown|x|-|--1|.5|-.5|1.2.3|1,2.3|1.-2|1e3|٣"
  not_dates = "1900-02-29|0000-01-01|2024-1-31|now()|CURRENT_DATE 12:00:00"
  for text in "{not_numbers}|{not_dates}".split('|') { check_default(text, []) }
  for not_a_time in ["T", " 23:59", "  23:59:59", " 23:59:59.5", " 24:00:00", "é23:59:5"] {
    check_default("2024-01-31{not_a_time}", [])
  }
}

test "a default that suits its type still has to fit a length that's chosen" {
  count = Definition { name: "Count", kind: each(Kind.whole_number, Kind.decimal), length: 3 }
  expect misfits.find(Definition { ..count, default_value: "-12" }, no_list).is_empty()
  expect misfits.find(Definition { ..count, default_value: "-123" }, no_list)
      .map(it => copy it.message)
    == ["The default value has to fit in 3 characters."]
  expect misfits.find(Definition { ..count, default_value: "Unknown" }, no_list).is_empty()
}

test "NULL is no default among any spaces that are ignored around other defaults" {
  spaces =
    " \t\n\r\u{b}\u{c}\u{85}\u{a0}\u{1680}\u{2003}\u{2009}\u{2028}\u{202f}\u{205f}\u{3000}\u{feff}"
  for space in spaces.chars {
    check_default("{space}7{space}", [:whole_number, :decimal])
    for word in ["NULL", "(null)", `\N`] {
      default_value = Note.of("{space}{word}{space}") else never
      target = Definition { name: "Field", is_required: true, default_value }
      expect supply_of(target, no_list, []) is :unfilled
    }
  }
}

// These are how databases and their tools list a column that has no default.
test "saying that there's no default is the same as leaving it blank" (
  target: Definition,
  sources: List<Source>,
) {
  blank = Definition { ..target, default_value: "" }
  spelled_out = Definition {
    ..target,
    default_value: each("NULL", "null", " Null ", "(NULL)", `\N`),
  }

  expect supply_of(spelled_out, no_list, sources) == supply_of(blank, no_list, sources)
  expect not misfits.find(spelled_out, no_list).any(it => it.check is :default_length)
}

test "a default that only resembles NULL still fills its field" {
  target = Definition {
    name: "Status",
    is_required: true,
    default_value: each("None", "N", "Annulled", "0"),
  }

  expect supply_of(target, no_list, []) is :defaulted
}
