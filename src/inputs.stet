// The values that requests may hold. The library refuses any that's out of range, with 400.
import error
import time { Date }
import server/db { Tx }
import server/owned

pub type Name = Text where 1 <= it.char_count() <= 200
pub type Cents = Int where 0 <= it <= 100_000_000_000
pub type Quantity = Int where 1 <= it <= 1_000_000_000
pub type Measure = Int where 1 <= it <= 1_000_000_000_000  // Grams or cubic centimeters.
pub type Day = Date where it.year >= 1                     // Postgres has no year 0.

// No new or corrected entry is dated before this year, though an older build may have taken some.
pub const first_year = 2000

// Reads a list's `after` and `limit` from the query string.
pub type Paging = owned.Wanted<100>

// Vendors and references are compared by the database's name_key, which has to leave something.
pub fn require_not_blank(edit tx: Tx, field: Str, name: Str) {
  if tx.one<Text>("select name_key({name})") == "" {
    fail error.with_field(error.bad_request("is blank", code: "blank_name"), field)
  }
}

// An entry's day has to have begun somewhere. The earliest time zone is 14 hours ahead of UTC.
pub fn require_entry_day(field: Str, day: Date) {
  claim if succeeds { day.year >= first_year }

  if day.year < first_year {
    fail error.with_field(error.bad_request("is before {first_year}", code: "early_date"), field)
  }

  if day > time.date(Clock.now() + 14h) {
    fail error.with_field(error.bad_request("is in the future", code: "future_date"), field)
  }
}

// The latest time zone is 12 hours behind UTC.
pub fn require_ended(field: Str, day: Date) {
  if day >= time.date(Clock.now() - 12h) {
    fail error.with_field(
      error.bad_request("hasn't ended everywhere", code: "day_not_ended"),
      field,
    )
  }
}

// A date for a refusal, as in 2026-09-30. A Sentence takes numbers but no text, so this goes digit
// by digit.
pub fn full_date(date: Date) -> error.Sentence {
  year: error.Sentence = "{two_digits(date.year / 100)}{two_digits(date.year % 100)}"
  "{year}-{two_digits(date.month)}-{two_digits(date.day)}"
}

fn two_digits(number: Int) -> error.Sentence { "{number / 10}{number % 10}" }
