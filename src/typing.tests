// Writes the lines that an owner would type, for the tests that generate them. Times are in minutes
// since the midnight that begins 2027-01-08, and a line that has its own date can go anywhere.
import ./clock { time_text }

pub type Seat = a | b | c

// What's noted for a payment: an amount, and perhaps a price.
pub table Sum | amount: Int | price: Str {
  coin        | 1           | ""
  quarter     | 5           | ""
  half        | 10          | ""
  hour        | 20          | ""
  promo       | 50          | ""
  night       | 80          | ""
  mixed       | 130         | ""
  named       | 80          | "Night"
  misfit      | 7           | "Promo"
}

pub fn Sum.text(self) -> Text { "{@amount} {@price}" }

// These are the hours of the first night.
pub const opening = 22 * 60
pub const closing = 30 * 60

// Returns a time that's an hour before the night hours open or close.
pub fn start_time(is_evening: Bool) -> Int {
  if is_evening { 21 * 60 } else { 5 * 60 }
}

pub fn range_text(from: Int, until: Int) -> Text { "{time_text(from)}-{time_text(until)}" }

pub fn date_line(at: Int) -> Text { "date 2027-01-{(8 + at / 1440).zero_pad(2)}" }

pub fn paid_line(at: Int, seat: Seat, what: Str) -> Text {
  "{date_line(at)}; paid {time_text(at)} {seat.name} {what}"
}

// The timer's customer is Jun, if it's named.
pub fn timer_line(from: Int, until: Int, seat: Seat, is_named: Bool) -> Text {
  name = if is_named { "Jun" } else { "" }
  "{date_line(from)}; timer {range_text(from, until)} {seat.name} {name}"
}

pub fn outage_line(from: Int, length: Int) -> Text {
  "{date_line(from)}; outage {range_text(from, from + length)}"
}
