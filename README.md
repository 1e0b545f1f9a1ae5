# cafe-notebook

Matches an internet cafe's handwritten sales to its computers' session timers. It works out what
each payment bought, follows the time through top-ups, seat moves and power cuts, and reports unpaid
use, time still owed and the cash expected from each shift.

    stet build -o tmp/cafe-notebook
    tmp/cafe-notebook sample/prices.txt sample/friday.txt

That prints [sample/friday.report](sample/friday.report).

## What to type
Give it one or more text files. The prices can have a file of their own, and several days can be
given at once. A `#` starts a comment.

    hourly  Regular 20                  # 20 an hour, sold by the minute
    package Promo   50 3h
    package Night   80 8h 22:00-06:00   # a rate or a package can have hours

    date   2027-01-08                   # for the lines below, in any order
    shift  16:00-07:00 Ben              # a range can run past midnight
    outage 20:00-20:40
    paid   19:30 PC3 20                 # a rough time, a seat and an amount
    timer  19:32-20:00 PC3
    timer  20:44-21:16 PC5

    date   2027-01-09                   # what starts after midnight needs the new date
    paid   00:30 PC1 80 Night           # you can say what was sold
    timer  00:30-05:00 PC1 Jun          # and who was there

Which sessions are one customer's, and what a payment bought, are guesses. The report shows each one,
with the other prices that would fit. To overrule a guess, name the price or the customer, as in the
last two lines. All the sessions with one name share their credit, and no other session does. That's
also how to follow a customer who pays for a friend, or comes back another day for time that's owed.

A package with hours gives what's left of them when it begins, so a customer who starts late gets
less. A power cut doesn't shorten it: it's as long as it would have been had the power stayed on, and
the minutes that the cut took are owed.

A visit is *cut off* if its last timer ends during a power cut (its first and last moments included),
or up to five minutes before one begins. A payment is usually read so that the time bought adds up to
the time used, but for such a visit that counts for nothing. It's read for the least unpaid use, then
the fewest rates and packages, and then the most time. So 80 for a timer from 22:00 that's cut off at
02:00 is Night 8h with 4h owed, and not Regular 4h. This is a guess, since the records can't say what
was sold. A price that the notebook names still wins.

| Option | Meaning |
|-|-|
| `--slack MINUTES` | How far off a time in the notebook may be. It's 15 by default. |
| `--gap MINUTES` | The longest wait between a customer's sessions, not counting power cuts. It's 10 by default. |
| `--brief` | Leaves out the list of visits. |

It exits with 0 after a report, with 1 after listing the mistakes in the files, with 2 for a wrong
option or a file that it can't read, and with 3 if the report couldn't be written.
[NOTES.md](NOTES.md) has the rules that it guesses by.

## What's proved
Given a visit's sessions and the time that it bought:
- Each bought minute either pays for one minute on one computer, or is left over.
- A minute in a power cut is never charged. Every other minute of a session is counted just once, as
  paid or as unpaid.
- Time that has hours, such as a night package, pays only for minutes in those hours.
- No minute is unpaid while the visit has time left that could pay for it.

And for the money:
- Each payment is in exactly one row of the shift totals, and the rows add up to the notebook. A
  payment that's noted during a shift is in that shift's row.
- Each way of reading a payment spends exactly its amount, and the time that it buys keeps the hours
  from the price list.

## What's only tested
Reading the files, which prices fit a payment and how many minutes they give, the guesses, and turning
the proved figures into the printed report. That each payment and each session is in just one visit
is tested on generated days, and so is that a power cut leaves a night package its length. A script
runs a year of a 40-seat cafe, which takes a few seconds.
