// How a default value has to be written, for each type.
import time
import unicode
import ./definition { Kind }

pub fn suits(typed: Str, kind: Kind) -> Bool {
  value = unicode.trim(typed).upper_ascii()
  match kind {
    :text | :bilingual | :term => true
    :whole_number => is_whole_number(value)
    :decimal => is_decimal(value)
    :date => value == "CURRENT_DATE" or is_date(value)
    :date_time => value == "CURRENT_TIMESTAMP" or is_date_time(value)
    :yes_no => value[..] is "YES" | "NO" | "Y" | "N" | "OUI" | "NON" | "TRUE" | "FALSE" | "1" | "0"
  }
}

// This follows "That type takes".
pub table described(kind: Kind) -> Str {
  :whole_number                => "digits, with an optional minus"
  :decimal                     => "digits, with an optional minus, which a point or a comma and more digits may follow"
  :date                        => "a real date as YYYY-MM-DD, or CURRENT_DATE"
  :date_time                   => "a real date as YYYY-MM-DD, which a space or T and a real HH:MM:SS may follow, or CURRENT_TIMESTAMP"
  :yes_no                      => "yes, no, y, n, oui, non, true, false, 1 or 0"
  :text or :bilingual or :term => "any words"
}

fn is_digits(text: [u8]) -> Bool { not text.is_empty() and text.all(byte => byte.is_digit()) }

fn is_whole_number(text: [u8]) -> Bool { is_digits(text.strip_prefix("-") else text) }

fn is_decimal(text: [u8]) -> Bool {
  at = text.find_where(byte => byte is '.' | ',') else return is_whole_number(text)
  is_whole_number(text[..at]) and is_digits(text[at + 1..])
}

// The calendar has no year 0, and most databases refuse it.
fn is_date(text: [u8]) -> Bool { time.Date.parse(text) is some(date) and date.year > 0 }

fn is_date_time(text: [u8]) -> Bool {
  at = text.find_where(byte => byte is ' ' | 'T') else return is_date(text)
  clock = text[at + 1..]
  is_date(text[..at]) and clock.size == "HH:MM:SS".size and time.TimeOfDay.parse(clock) is not none
}
