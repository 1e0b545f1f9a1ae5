# Notes

## Rules that must always hold
1. A minute that was brought or bought covers at most one minute on one computer.
2. A power cut never uses up a customer's credit.
3. A night package pays only for minutes in its hours.
4. Every payment in the notebook is in the shift totals exactly once.
5. Every minute that's brought or bought is used, lapsed or still owed, exactly once.
6. No minute on a computer goes missing: it's paid for, in a power cut, or reported as unpaid.
7. No minute is called unpaid while its visit has credit left that could pay for it.
8. Where a payment is read as a night package, a power cut never makes that package shorter, and the
   minutes that it took are owed. A customer who changes seats while buying one needs a name for
   this. Each side of a break (see README.md) counts by itself.
9. Every payment, every session and every `owed` line is in exactly one visit.
10. When one payment buys the night for several friends, each gets as much of it as one would alone.
11. Nothing that a customer does after a break changes what they bought before it. A payment counts
    as before the break if the timer that it goes with is.
12. Brought time isn't cash, and plays no part in reading a payment.
13. Without a `keep` line, nothing lapses. With one, a named customer who's away for more days than
    that starts a new visit, and neither visit's time pays for the other's use.
14. A carry file, read with only the same prices and `keep`, gives each named customer just the time
    that they were still owed, with the same hours.
15. A carry file is replaced whole or left as it was, and is never one of the files being read.
    `--carry` never changes a file that has prices, payments or timers in it.
16. In UNPAID USE, TIME STILL OWED and TIME LAPSED, the rows that are shown and the Small row add up
    to the Total, which is the same with `--small` as without.
17. Without `--small`, no row is left out of the report or the carry file.
18. An unnamed customer who keeps their seat through cuts, uses just what they buy, and isn't cut
    off, comes out square. But another price that fits within five minutes may be preferred, and
    those minutes are then left over, and reported as unpaid or owed.

## Other rules
### Input
- Names of seats, customers and prices ignore case. A seat and a price are one word each.
- Times are on the wall clock, with no allowance for daylight saving.
- An outage covers the whole cafe, and may overlap a timer that kept running.
- Overlapping shifts, outages, or timers on one seat are refused.
- A shift such as 8:00-8:00 is 24 hours. A timer or an outage like that is refused, as unclear.
- An amount is from 0.01 to 100,000,000, so there are no refunds.
- A package can't be longer than its hours, or cost less than 0.01 an hour.

### Payments
- Each session gets the payment on its seat that's closest to its start, within the slack. Any other
  goes to a session within the slack that has no payment yet, or else to the nearest.
- Power cuts don't count toward the slack, but a payment that's noted while a session was running
  isn't carried across one.
- A payment with no session is owed in full. A likely seat is suggested, but never assumed.
- A payment that fits no price buys no time, and still counts as cash.
- A payment at a handover belongs to the shift that's starting. One that's outside every shift goes
  to the nearest within the slack, or else to a row of its own.
- A shift's expected cash is what the notebook says was taken. Unpaid use is shown beside it.

### Prices
- A payment goes on one rate or package, or on as many of one package as it buys and the rest on one
  other rate or package. An hourly rate rounds down to whole minutes.
- "As many as it buys" counts all the computers that a package with hours is for. So 240 for two is
  Night 16h + Regular 4h, and 160 for two is never Night 8h + Regular 4h.
- Only timers that run in a package's hours count as its computers, with the power on or off. So
  `160 Night` at 21:30, for two timers that a cut ends for good at 21:50, is Night 8h + Regular 4h.
- A price with hours is on sale during them, within the slack before, to a customer who stays into
  them, or when the notebook names it. One who's cut off until then counts as staying, if the time
  that they'd already bought would have lasted to within the slack of them.
- A night package is sold for no more than what's left of its night. It doesn't expire: minutes
  that go unused, as in a power cut, stay owed, and still apply only in its hours.
- For paying ahead (see README.md), any package with the same hours counts as having the night, and
  an hourly rate doesn't. A payment that starts an extra computer is always for tonight.
- A package that's bought ahead, or outside its hours, counts for the next night that the visit has
  a timer in. Friends can pay ahead for as many computers as they have tonight or on that night.
- A package begins when the time bought before it would have run out, with the cuts' minutes counted
  as used. A timer that a cut stopped is taken to have run on.
- One that's bought on coming back from a long cut is only the rest of the night. That's one that's
  noted more than the slack after the earlier time would have run out, and by the slack after its
  timer was restarted, if no earlier timer ran more than five minutes past that moment.
- In sizing a package, a pause between two timers that has a power cut in it is all put down to the
  cut, if the rest of it is within the slack. Of the wait from paying to a first timer, only the
  cut's own minutes are.
- A late payment doesn't go back across a power cut to an earlier night than the one it's noted in.
- A payment that starts a customer's second computer begins with that timer.
- Any other that's enough for packages on several computers begins when the earlier time would have
  run out with all of them spending it. If it's noted more than the slack from then, it begins no
  later than it would with that time spent on one computer after another.
- If a customer is away for longer than the slack, time that's still owed for a cut doesn't shorten
  their next package, and a cut that they've made up for doesn't lengthen it, unless that was after
  a break.
- Time that's used after a break doesn't count as paid when a package is dated, and a late payment
  doesn't go back across a break, since each side is read as if the other weren't there.
- A visit's payments are read together, apart from its breaks and the sittings that are read alone:
  first so that the time adds up, then for the least unpaid use, then for the fewest rates and
  packages, and then for the most time. One that's cut off (see README.md) skips the first of those.
  Its last timer is the one that ends last, so there's no break, and no sitting ends, while a
  friend's timer is still running.
- A sitting that adds up isn't read alone in two cases, where that would sell a short night. One is
  where it would buy less than the next night, when an earlier sitting already has tonight, as when
  Jun steps out at 05:00, is back at 05:20 and pays at 05:55. The other is where sittings have at
  most the slack between them, and after a power cut, a package in a later one begins sooner and is
  longer when they're read together.
- A cut in the middle of a visit doesn't make it cut off.
- If a visit has more than 200 combinations, only the 200 that cover the most use are tried.
- Credit whose hours close soonest is spent first. A late payment settles its visit's earliest use,
  even on an earlier day if the customer is named.
- So a night package also pays for minutes in its hours from before it was bought. After 20 at 22:00
  and Night at 23:00, an hour that a cut takes at 01:00 is owed at any time.
- Unpaid use is valued at the first hourly rate that has no hours. Each line is rounded to the cent.

### Chains
- Timers add up "apart" if they can be split into any smaller groups that each add up, and not only
  one by one. So a customer who adds up alone, before or after a run, isn't drawn into it.
- For rule 18, a seat's last timers after its cuts are a run all the same if they're exactly square
  together, and only within five minutes apart. No run is taken that would spoil their being square.
- A run's first timer continues an earlier visit only if the rules below say so, and also the visit
  pays for unpaid use in the run or in the timers that follow it on its seat. From another seat that
  has to be more than five minutes. On the same seat it's also enough that they add up as well
  together as the run does alone, that the run's package would otherwise go back over time that the
  visit paid for, or that a cut would otherwise shorten a night package.
- A session can continue a visit if it starts from five minutes before that stopped to the gap
  after.
- It can't if another unnamed timer on its seat came in between, however short, unless someone paid
  to start that one, it has no time left, and it couldn't continue the visit itself.
- On the same seat, it does if the visit's credit makes the time add up or pays for more than five
  minutes, or if there's credit left and nobody paid to start the session. It also does if its own
  payment settles the visit's unpaid use and the time then adds up.
- On the same seat, it also does if a night package then begins sooner and is longer, provided that
  a power cut came between them, or that the visit had one and its time adds up. The package may be
  paid for at a later timer there, if only more cuts come between.
- A timer on another seat, with the night's payment noted there, is sized as a newcomer's.
- On the same seat after a power cut, it also does if the session's own payments leave its first
  minutes unpaid, and the visit's credit pays for some of it.
- On another seat, it does if the visit's credit pays for more than five minutes and the time adds
  up. If nobody paid to start it, it's enough that the visit has more than five minutes left and
  pays for some of it.
- When sessions compete for a visit, the order is: the same seat if the time adds up or there was a
  power cut, another seat if the time adds up, the same seat, and another seat. But a short session
  goes before one that follows it, if the time adds up better with both.
- A paid timer that starts within a minute of a fully used one on that seat is shown as a top-up,
  which changes no figure. So each side of it is judged to be cut off or not by its own last timer.

### Time that's brought, kept and carried
- An `owed` line's hours needn't be in the price list, and its length can be longer than they are.
- Brought time is spent before bought time with the same hours. Like a late payment, it settles the
  visit's earliest use, even from before the line's own time.
- `owed` lines are listed by time, then by seat, and then as they were typed. If a customer's last
  timer ends at the time of their last `owed` line, "Last seen" has the timer's seat.
- A customer is next seen when a timer starts, and last seen when one ends. A timer that ends at
  24:00 ends on the next date. Shifts, outages and `date` lines don't move the closing date.
- A payment that has a timer doesn't count as seeing the customer. So with `keep 30`, one who pays at
  23:55 on the thirtieth day, for a timer from 00:05, has lost their old time.
- An `owed` line that falls between two timers can keep them in one visit, whose payments are then
  read as usual.
- An old visit that has no time left still says "nothing unpaid or owed". Unpaid use never lapses.
- With nothing owed, the carry file is empty.
- In judging what's a carry file, `owed` can be in any case, the text needn't be UTF-8, and a bare
  CR ends a line. A file that isn't one is refused before any mistakes in the others are listed.
- The carry file is written even if the report can't be, and the report is printed even if the carry
  file can't be written.

### Small visits
- A visit is small in a section if it has rows there, and they add up to `--small` minutes or less,
  whatever their hours. It can be small in one section and shown in another.
- The Small row counts visits, not rows. Its worth is the sum of its rows' rounded worths, so it can
  differ by some cents from what its time would cost.
- A visit that's small in TIME STILL OWED gets no comment in the carry file. `--small` never takes a
  named customer's lines out of it.
