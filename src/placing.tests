import ./clock
import ./helpers { book_of }
import ./typing { range_text }

// Returns the positions of each session's payments.
fn placed(lines: Str) -> Text {
  "{place_payments(book_of(lines), 15).sessions.map(paid => paid.payments)}"
}

test "a payment may be up to the slack before or after its session, on the same seat" {
  expect placed("timer 9:00-10:00 A; paid {each("8:45", "9:30", "10:15")} A 20") == "[[0]]"
  stray = each("8:44 A", "10:16 A", "9:00 B")
  expect place_payments(book_of("timer 9:00-10:00 A; paid {stray} 20"), 15).unplaced == [0]
}

test "only a payment near the start opens a session" {
  book = book_of("timer 9:00-10:00 A; paid 9:15 A 20; timer 9:00-10:00 B; paid 9:16 B 20")
  expect place_payments(book, 15).sessions.map(paid => paid.has_opening) == [true, false]
}

test "a payment that's noted early goes to the next customer's session" {
  expect placed("timer 9:00-10:00 A; paid 9:00 A 20; timer 10:05-11:05 A; paid 9:55 A 20")
    == "[[0], [1]]"
}

test "a customer who pays on leaving isn't mistaken for the next one" {
  expect placed("timer 9:00-10:00 A; paid 10:04 A 20; timer 10:05-11:05 A; paid 10:05 A 20")
    == "[[0], [1]]"
}

test "a power cut doesn't part a payment from its session" {
  expect placed("paid 13:58 A 20; outage 14:00-15:00; timer 15:02-16:02 A") == "[[0]]"
  expect placed("timer 13:55-14:00 A; paid 14:00 A 20; outage 14:00-15:00; timer 15:02-15:57 A")
    == "[[0], []]"
}

test "a top-up just before a power cut stays with the session that was running" {
  before = "paid 11:50 A 40; timer 11:46-13:49 A; paid 13:40 A 10"
  expect placed("{before}; outage 13:49-14:20; timer 14:23-14:50 A") == "[[0, 1], []]"
}

test "a top-up after a power cut stays with the session that's running" {
  before = "timer 12:30-14:00 A Mia; outage 14:00-20:00"
  expect placed("{before}; timer 20:00-22:00 A Jun; paid 20:00 A 20; paid 20:10 A 20")
    == "[[], [0, 1]]"
}

type Wait = Int where 0 <= it <= 20
type Length = Int where 1 <= it <= 40
type Offset = Int where -30 <= it <= 60

// One seat has four timers, with payments around their starts, and the power may fail between them.
test "a payment goes to a session that's close to it, if there's one" (
  timers: [(Wait, Length?, Length, [Offset; 2]?); 4],
) {
  var lines = List<Text>(), now = 9 * 60
  for (wait, cut, length, paid) in timers {
    from = now + wait + (cut else 0)
    if cut is some(minutes) { lines.push("outage {range_text(now, now + minutes)}") }
    if paid is some(offsets) {
      for offset in offsets { lines.push("paid {clock.time_text(from + offset)} A 20") }
    }

    now = from + length
    lines.push("timer {range_text(from, now)} A")
  }

  book = book_of(lines.join("; "))
  placing = place_payments(book, 15)
  for payment, line in book.payments {
    is_seated = book.sessions.any(session => session.span.from <= line.at <= session.span.until)
    is_close = book.sessions.map(session => {
      var wait = 0
      for at in min(line.at, session.span.until)..max(line.at, session.span.from) {
        if is_seated or not book.outages.any(cut => cut.from <= at < cut.until) { wait += 1 }
      }

      wait <= 15
    })

    if placing.sessions.find_where(paid => paid.payments.has(payment)) is some(session) {
      expect is_close[session]
    } else {
      expect not is_close.has(true)
    }
  }
}
