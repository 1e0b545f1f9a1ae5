// Generates unnamed customers who use just what they buy, and checks that each is followed through
// power cuts, top-ups and seat moves.
import ./drawn { Coins, FewCoins, Length, Upto5, Wait }
import ./helpers { book_of, visits_in }
import ./typing { Seat, outage_line, paid_line, range_text, timer_line }

type Interruption = Int where 1 <= it <= 179

test "a customer who uses just what they bought is square, whatever interrupts them" (
  stop: Interruption,
  cut: Length?,
  wait: Wait,
  seat: Seat,
) {
  back = 540 + stop + (cut else 0) + min(wait, 10)
  var lines = "paid 9:00 a 50 Promo; timer {range_text(540, 540 + stop)} a"
  lines.add("; timer {range_text(back, back + 180 - stop)} {seat.name}")
  if cut is some(length) { lines.add("; {outage_line(540 + stop, length)}") }

  // Five minutes or less aren't taken as a sign of a move.
  expected = if seat is not :a and 180 - stop <= 5 { [180 - stop, 180 - stop][..] } else { [0][..] }
  expect visits_in(book_of(lines)).map(found => found.mismatch()) == expected
}

// Something that's sold by day, whose price the notebook may or may not name.
data Sold { coins: Coins, is_promo: Bool, is_price_named: Bool }

fn Sold.minutes(self) -> Int {
  if @is_promo { 180 } else { 3 * @coins }
}

fn Sold.text(self) -> Text {
  (amount, price) = if @is_promo { (50, "Promo") } else { (@coins, "Regular") }
  "{amount} {if @is_price_named { price } else { "" }}"
}

type Percent = Int where 0 <= it <= 100

// Jun pays up to three times, at any point from arriving to leaving, and uses just what that buys.
// Up to four power cuts stop the timer, which is restarted within the gap. Meanwhile, someone who's
// cut off at the next seat leaves time that could be taken for Jun's.
test "a customer who keeps their seat through power cuts, and uses just what they buy, is square" (
  first: (Sold, Percent),
  top_ups: [(Sold, Percent)?; 2],
  cuts: [(Percent, Length, Upto5, Upto5)?; 4],
  neighbor: Coins?,
) {
  sales = top_ups.filter_map(sale => sale) + [first]
  total = sales.sum(sale => sale.0.minutes())
  var entries = List<Text>(), clock_times = List<Int>(), now = 7 * 60
  for (share, length, early, late) in cuts.filter_map(cut => cut).sorted_by(cut => cut.0) {
    // The last timer isn't to be cut off, so it ends after the power is back.
    used = min(total * share / 100, total - 1) - clock_times.size
    if used <= 0 { continue }
    if clock_times.is_empty() and neighbor is some(coins) {
      entries.push(paid_line(now, :b, "{used.ceil_div(3) + coins} Regular"))
      entries.push(timer_line(now, now + used, :b, is_named: false))
    }

    entries.push(timer_line(now, now + used, :a, is_named: false))
    entries.push(outage_line(now + used + early, length))
    for at in now..now + used { clock_times.push(at) }
    now += used + early + length + late
  }

  until = now + total - clock_times.size
  entries.push(timer_line(now, until, :a, is_named: false))
  for at in now..=until { clock_times.push(at) }
  for (sold, share) in sales {
    entries.push(paid_line(clock_times[total * share / 100], :a, sold.text()))
  }

  book = book_of(entries.join("; "))
  for found in visits_in(book) {
    if found.sessions.all(at => book.sessions[at].seat == "b") { continue }
    expect found.mismatch() == 0 and found.sessions.all(at => book.sessions[at].seat == "a")
  }
}

type Gap = Int where 5 <= it <= 120

// Jun pays for all of their timers at the first. Each may be shorter than the gap, and may be
// followed by a power cut. They take over a seat that has time left on it, or else they may move.
// With both, it could just as well be the last customer who moved.
test "a customer who has paid is followed through timers of any length, whatever the gap" (
  left_behind: Coins?,
  timers: [(FewCoins, Upto5, Length?); 4],
  moves_at: Upto5,
  gap: Gap,
) {
  var entries = List<Text>(), now = 9 * 60
  if left_behind is some(coins) {
    entries.push(paid_line(now - 60, :a, "{20 + coins} Regular"))
    entries.push(timer_line(now - 60, now, :a, is_named: false))
  }

  entries.push(paid_line(now, :a, "{timers.sum(timer => timer.0) + 2} Regular"))
  for i, (coins, wait, cut) in timers {
    // The last timer uses the two extra coins, since a move is only followed for over five minutes.
    until = now + 3 * coins + if i == 3 { 6 } else { 0 }
    has_moved = left_behind is none and i > moves_at
    entries.push(timer_line(now, until, if has_moved { :b } else { :a }, is_named: false))
    if cut is some(length) { entries.push(outage_line(until, length)) }
    now = until + (cut else 0) + wait
  }

  visits = visits_in(book_of(entries.join("; ")), gap)
  expect visits.last().map(found => (found.sessions.size, found.mismatch())) == (4, 0)
}
