// Reads the words that make up a line of input.
import time
import ./book { Days }
import ./clock { Hours, Span, TimeOfDay, minutes_per_day }
import ./prices { Amount, Length, Money }

// What's wrong with a line, in words for the owner.
pub data BadLine { message: Text }

pub fn bad_line(message: Str) -> BadLine { BadLine { message } }

pub fn any_date(word: Str) -> time.Date {
  time.Date.read(word) else fail bad_line("'{word}' isn't a date like 2027-01-08")
}

// Reads a date that a range can start on, and so one that has a next day.
pub fn date(word: Str) -> time.Date {
  day = any_date(word)
  if day.plus_days(1) is none { fail bad_line("{word} is too far in the future") }
  day
}

pub fn days(word: Str) -> Days {
  if word.parse_digits(10) is some(number) and Days.of(number) is some(count) { return count }
  fail bad_line("'{word}' isn't a number of days from 1 to 9999")
}

fn parse_time(word: Str) -> TimeOfDay? {
  (hour_digits, some(minute_digits)) = word.cut(':') else return none
  if hour_digits.size > 2 or minute_digits.size != 2 { return none }
  hour = try hour_digits.parse_digits(10)
  minute = try minute_digits.parse_digits(10)
  if hour < 24 and minute < 60 { hour * 60 + minute } else { none }
}

pub fn time_of_day(word: Str) -> TimeOfDay {
  parse_time(word) else fail bad_line("'{word}' isn't a time from 0:00 to 23:59")
}

fn start_and_end(word: Str) -> (TimeOfDay, TimeOfDay) {
  (start, some(end)) = word.cut('-') else fail bad_line("'{word}' isn't a range like 9:00-10:30")
  (time_of_day(start), if end == "24:00" { 0 } else { time_of_day(end) })
}

pub fn hours(word: Str) -> Hours {
  (opens, closes) = start_and_end(word)
  if opens == closes {
    fail bad_line("'{word}' is the whole day, so leave the hours out")
  }

  Hours { opens, closes }
}

pub fn hours_or_any(word: Str) -> Hours? {
  if word.lower_ascii() == "any" { return none }
  hours(word) catch _ {
    fail bad_line("'{word}' isn't 'any', or part of a day like 22:00-06:00")
  }
}

// Reads a range that starts on `day`. If it doesn't end later than it starts, it ends the next day.
pub fn span(word: Str, day: time.Date) -> Span {
  (start, end) = start_and_end(word)
  Span {
    from: clock.on_date(day, start),
    until: clock.on_date(day, if end > start { end } else { end + minutes_per_day }),
  }
}

// Like `span`, but refuses 9:00-9:00, which could mean either no time or a whole day.
pub fn clear_span(word: Str, day: time.Date) -> Span {
  found = span(word, day)
  if found.size() == minutes_per_day and not word.ends_with("24:00") {
    fail bad_line("'{word}' ends as it starts: leave it out, or split a whole day at 24:00")
  }

  found
}

pub fn amount(word: Str) -> Amount {
  money = Money.read(word) else fail bad_line("'{word}' isn't an amount like 20 or 12.50")
  Amount.of(money) else fail bad_line("an amount has to be from 0.01 to 100000000")
}

fn parse_minutes(word: Str) -> Int? {
  (hour_digits, rest) = word.cut('h')
  minutes = rest else return (try word.strip_suffix("m")).parse_digits(10)
  whole_hours = try (try hour_digits.parse_digits(10)).checked_mul(60)
  if minutes.is_empty() { return whole_hours }
  whole_hours.checked_add(try minutes.trim_suffix("m").parse_digits(10))
}

fn bad_length(word: Str) -> BadLine { bad_line("'{word}' isn't a length like 3h, 45m or 1h30m") }

// What a customer is owed can come from many payments, and so be longer than any package.
pub fn any_length(word: Str) -> Int {
  if parse_minutes(word) is some(minutes) and minutes > 0 { minutes } else { fail bad_length(word) }
}

pub fn length(word: Str) -> Length { Length.of(any_length(word)) else fail bad_length(word) }
