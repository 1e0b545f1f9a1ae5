# Notes
README.md explains the words that are used here, such as slack, gap, run, break and sitting.

## Rules that must always hold
1. A minute that was brought or bought covers at most one minute on one computer.
2. A power cut never uses up a customer's credit.
3. A night package pays only for minutes in its hours.
4. Every payment in the notebook is in the shift totals exactly once.
5. Every minute that's brought or bought is used, lapsed or still owed, exactly once.
6. No minute on a computer goes missing: it's paid for, in a power cut, or reported as unpaid.
7. No minute is called unpaid while its visit has credit left that could pay for it.
8. Where a payment is read as a night package, a power cut never makes that package shorter, and the
   minutes that it took are owed. A customer who changes seats while buying one needs a name for
   this. Each side of a break counts by itself.
9. Every payment, every session and every `owed` line is in exactly one visit.
10. When one payment buys the night for several friends, each gets as much of it as one would alone.
11. Nothing that a customer does after a break changes what they bought before it. A payment counts
    as before the break if the timer that it goes with is.
12. Brought time isn't cash, and plays no part in reading a payment.
13. Time lapses only by a `keep` line. A named customer who's away for more days than it gives
    starts a new visit, and neither visit's time pays for the other's use.
14. A carry file, read with only the same prices and `keep`, gives each named customer just the time
    that they were still owed, with the same hours.
15. A carry file is replaced whole or left as it was.
16. `--carry` never changes a file that's being read, or one that has prices, payments or timers.
17. In UNPAID USE, TIME STILL OWED and TIME LAPSED, the rows that are shown and the Small row add up
    to the Total, which is the same with `--small` as without.
18. An unnamed customer who keeps their seat through cuts, uses just what they buy, and isn't cut
    off, comes out square. But another price that fits within five minutes may be preferred, and
    those minutes are then left over, and reported as unpaid or owed.

## Other rules
### Input
- Names of seats, customers and prices ignore case. A seat and a price are one word each.
- Times are on the wall clock, with no allowance for daylight saving.
- An outage covers the whole cafe, and may overlap a timer that kept running.
- Overlapping shifts, outages, or timers on one seat are refused.
- A shift such as 8:00-8:00 is 24 hours. A timer or an outage like that is refused, as unclear.
- An amount is from 0.01 to 100,000,000, so there are no refunds.
- A package can't be longer than its hours, or cost less than 0.01 an hour.

### Payments
- Each session gets the payment on its seat that's closest to its start, within the slack. Any other
  goes to a session within the slack that has no payment yet, or else to the nearest.
- Power cuts don't count toward the slack, but a payment that's noted while a session was running
  isn't carried across one.
- A payment with no session is owed in full. A likely seat is suggested, but never assumed.
- A payment that fits no price buys no time, and still counts as cash.
- A payment at a handover belongs to the shift that's starting.

### What a payment buys
- A payment goes on one rate or package, or on as many of one package as it buys for all its
  computers and the rest on one other rate or package. So 240 for two is Night 16h + Regular 4h, and
  160 for two is never Night 8h + Regular 4h.
- A price with hours is on sale during them, within the slack before, to a customer who stays into
  them, or when the notebook names it. One who's cut off until then counts as staying, if the time
  that they'd already bought would have lasted to within the slack of them.
- A night package doesn't expire, so its unused minutes stay owed, in its hours. One that's bought
  ahead, or outside its hours, counts for the next night that the visit has a timer in.
- For paying ahead, any package with the same hours counts as having the night, and an hourly rate
  doesn't. Friends can pay ahead for as many computers as they have tonight or on that night.
- A visit's last timer is the one that ends last. So it isn't cut off, there's no break, and no
  sitting ends, while a friend's timer is still running.
- A sitting that adds up isn't read alone in two cases, where that would sell a short night. One is
  where it would buy less than the next night, when an earlier sitting already has tonight, as when
  Jun steps out at 05:00, is back at 05:20 and pays at 05:55. The other is where sittings have at
  most the slack between them, and after a power cut, a package in a later one begins sooner and is
  longer when they're read together.
- If a visit's payments can be read in more than 200 combinations, only the 200 that cover the most
  use are tried.

### When a package begins
- It begins when the time bought before it would have run out, with the cuts' minutes counted as
  used, and a timer that a cut stopped taken to have run on. A pause between two timers that has a
  cut in it is all put down to the cut, if the rest of it is within the slack. Of the wait from
  paying to a first timer, only the cut's own minutes are.
- It counts as bought on coming back from a long cut if it's noted more than the slack after the
  earlier time would have run out, and by the slack after its timer was restarted, and no earlier
  timer ran more than five minutes past that moment.
- A late payment doesn't go back across a power cut to an earlier night than the one it's noted in.
- A payment that starts an extra computer begins with that timer, and is always for tonight.
- Any other that's enough for packages on several computers begins when the earlier time would have
  run out with all of them spending it. If it's noted more than the slack from then, it begins no
  later than it would with that time spent on one computer after another.
- If a customer is away for longer than the slack, time that's still owed for a cut doesn't shorten
  their next package, and a cut that they've made up for doesn't lengthen it, unless that was after
  a break.

### Spending
- Credit whose hours close soonest is spent first, and brought time before bought time with the same
  hours.
- A visit's timers are paid for one after another, in the order that they start, whenever the time
  was bought or brought. So a late payment or an `owed` line settles earlier use, even on an earlier
  day, and a night package pays for minutes in its hours from before it was bought. After 20 at
  22:00 and Night at 23:00, an hour that a cut takes at 01:00 is owed at any time.
- Unpaid use is valued at the first hourly rate that has no hours. Each row is rounded to the cent,
  and the Small row adds up those rounded worths, so it can be some cents from what its time costs.

### Chains
- Timers add up "apart" if they can be split into any smaller groups that each add up, and not only
  one by one. So a customer who adds up alone, before or after a run, isn't drawn into it.
- For rule 18, a seat's last timers after its cuts are a run all the same if they're exactly square
  together, and only within five minutes apart. No run is taken that would spoil their being square.
- A session can continue a visit if it starts from five minutes before that stopped to the gap
  after. It can't if another unnamed timer on its seat came in between, however short, unless
  someone paid to start that one, it has no time left, and it couldn't continue the visit itself.
- On the same seat, it does continue the visit in any of these cases:
  - The visit's credit makes the time add up, or pays for more than five minutes.
  - There's credit left, and nobody paid to start the session.
  - Its own payment settles the visit's unpaid use, and the time then adds up.
  - After a power cut, its own payments leave its first minutes unpaid, and the visit's credit pays
    for some of it.
  - A night package then begins sooner and is longer, provided that a power cut came between them,
    or that the visit had one and its time adds up. The package may be paid for at a later timer
    there, if only more cuts come between.
- On another seat, it does if the visit's credit pays for more than five minutes and the time adds
  up. If nobody paid to start it, it's enough that the visit has more than five minutes left and
  pays for some of it. A night package is no reason there, and is sized as a newcomer's.
- A run's first timer continues an earlier visit only if the rules above say so, and also the visit
  pays for unpaid use in the run or in the timers that follow it on its seat. From another seat that
  has to be more than five minutes. On the same seat it's also enough that they add up as well
  together as the run does alone, that the run's package would otherwise go back over time that the
  visit paid for, or that a cut would otherwise shorten a night package.
- When sessions compete for a visit, the order is: the same seat if the time adds up or there was a
  power cut, another seat if the time adds up, the same seat, and another seat. But a short session
  goes before one that follows it, if the time adds up better with both.
- A paid timer that starts within a minute of a fully used one on that seat is shown as a top-up.
  Each side of it is judged to be cut off or not by its own last timer.

### Time that's brought, kept and carried
- An `owed` line's hours needn't be in the price list, and its length can be longer than they are.
- `owed` lines are listed by time, then by seat, and then as they were typed. If a customer's last
  timer ends at the time of their last `owed` line, "Last seen" has the timer's seat.
- A customer is next seen when a timer starts, and last seen when one ends. A timer that ends at
  24:00 ends on the next date. An `owed` line counts as seeing them, so one between two timers can
  keep those in one visit.
- A payment that has a timer doesn't count as seeing the customer. So with `keep 30`, one who pays
  at 23:55 on the thirtieth day, for a timer from 00:05, has lost their old time.
- With nothing owed, the carry file is empty.
- In judging what's a carry file, `owed` can be in any case, the text needn't be UTF-8, and a bare
  CR ends a line. A file that isn't one is refused before any mistakes in the others are listed.
- The carry file is written even if the report can't be, and the report is printed even if the carry
  file can't be written.
