# cafe-notebook

This command is for the owner of an internet cafe. During the day, the attendant notes a rough time,
a seat and an amount whenever someone pays. At closing, you type those notes into a text file, along
with the times from the computers' timers. The command works out what each payment bought, and
follows that time through top-ups, seat moves and power cuts. It then tells you what was used and
not paid for, what time you still owe, and how much cash each shift should hand in.

Which timers were one customer's, and what a payment bought, are guesses. They're only tested, so
the report shows each one, and you can overrule it. It's proved that, once the files have been read,
each visit's time and each shift's cash add up however the guesses fall.
[What's proved](#whats-proved) has the details.

## Closing a day
Type your prices once. In [sample/prices.txt](sample/prices.txt), an hour costs 20, three hours cost
50, and the night costs 80:

    hourly  Regular 20
    package Promo   50 3h
    package Night   80 8h 22:00-06:00

Then type the day. In [sample/saturday.txt](sample/saturday.txt), one customer stays too long, and a
power cut ends Jun's night early:

    date   2027-01-09
    shift  16:00-07:00 Ben
    paid   19:30 PC3 20
    timer  19:32-20:52 PC3
    paid   22:00 PC1 80 Night
    timer  22:00-02:00 PC1 Jun

    date   2027-01-10
    outage 02:00-07:00

From the top of this project, build the command and give it both files:

    stet build -o tmp/cafe-notebook
    tmp/cafe-notebook --carry tmp/after-saturday.txt sample/prices.txt sample/saturday.txt

It prints this report:

    VISITS
      Visit  When                    Seat  What
      1      2027-01-09 19:30        PC3   paid 20.00 for Regular 1h
             2027-01-09 19:32-20:52  PC3   used 1h20m
                                           = 20m unpaid
      2 Jun  2027-01-09 22:00        PC1   paid 80.00 for Night 8h
             2027-01-09 22:00-02:00  PC1   used 4h
                                           = 4h owed

    UNPAID USE
      Visit  When                    Seat  Time  Worth
      1      2027-01-09 20:32-20:52  PC3    20m   6.67
      Total                                 20m   6.67

    TIME STILL OWED
      Visit  Last seen         Seat  Time  Valid
      2 Jun  2027-01-10 02:00  PC1     4h  22:00-06:00 only
      Total                            4h

    TO CHECK
      None

    CASH EXPECTED
      Shift                   Attendant  Payments    Cash  Unpaid use
      2027-01-09 16:00-07:00  Ben               2  100.00         20m
      Total                                     2  100.00         20m

A *visit* is one customer's payments and timers, and each timer is also called a *session*. TO CHECK
lists records that look wrong, such as a payment with no timer. A shift's cash is what the notebook
says was taken, and its unpaid use is shown beside that. For a busier day, see
[sample/friday.txt](sample/friday.txt) and [its report](sample/friday.report).

## The daily routine
`--carry` also wrote a *carry file*, which has the time that's still owed. Close each later day from
the prices, yesterday's carry file and that day's file, and write a new carry file:

    tmp/cafe-notebook --carry tmp/after-sunday.txt \
      sample/prices.txt tmp/after-saturday.txt sample/sunday.txt

When a customer comes back, put their name on the timer. Jun uses three of the four hours on Sunday,
so tmp/after-sunday.txt has this line:

    owed 2027-01-11 01:00 PC4 1h 22:00-06:00 Jun

There's a line for each row of TIME STILL OWED. It gives when and where the customer was last seen,
the length, its hours or `any`, and the name. The time that such a line *brings* is spent like
bought time, but isn't cash, and plays no part in reading a payment. Unpaid use isn't carried.

A row with no name is written as a comment. If someone claims it, remove the `#` and add their name.
A comment isn't carried again, so to claim an older one, copy it into the latest carry file.

Give only the latest carry file, and none of the days that it came from. To correct a day, edit its
file and run its command again, and then those of the days after it.

The carry file is replaced whole or left as it was, and it's left if the files have a mistake.
`--carry` replaces a file only if each of its lines is blank, a comment or an `owed` line. Any other
file is left alone, with no report. One that can't be read is left alone too, with the report and
exit code 3.

## What to type
Give it one or more text files. The prices can have a file of their own, and several days can be
given at once. A word that begins with `#` starts a comment, unless it's a seat such as `#3`.

    hourly  Regular 20                  # 20 an hour, sold by the minute
    package Promo   50 3h
    package Night   80 8h 22:00-06:00   # a rate or a package can have hours

    date   2027-01-08                   # for the lines below, in any order
    shift  16:00-07:00 Ben              # a range can run past midnight
    outage 20:00-20:40
    paid   19:30 PC3 20                 # a rough time, a seat and an amount
    timer  19:32-20:00 PC3
    timer  20:44-21:16 PC5

    date   2027-01-09                   # what starts after midnight needs the new date
    paid   00:30 PC1 80 Night           # you can say what was sold
    timer  00:30-05:00 PC1 Jun          # and who was there

To overrule a guess, name the price or the customer, as in the last two lines. All the sessions with
one name share their credit until it lapses, and no other session does. That's also how to follow a
customer who pays for a friend.

You can also type `owed` lines yourself. They need no `date` line, and a customer's lines add up. So
that nothing is counted twice, they must all be in one file, and one is a mistake if a timer on its
seat ends at its time.

Time is owed for ever, unless you add one line such as this to the prices:

    keep 30                             # days, from 1 to 9999

What's left of a visit, named or not, then lapses if it was last seen more than that many days
before the closing date. That's the latest date on which a timer ends, a payment is noted or an
`owed` line falls. Lapsed time is listed under TIME LAPSED, and isn't carried. Unpaid use never
lapses. A named customer who's next seen after more than that many days starts a new visit, and
neither visit's time pays for the other's use. Days are the difference between two dates, whether or
not the power was on.

## Options and exit codes
| Option | Meaning |
|-|-|
| `--slack MINUTES` | How far off a time in the notebook may be. It's 15 by default. |
| `--gap MINUTES` | The longest wait between a customer's sessions, not counting power cuts. It's 10 by default. |
| `--brief` | Leaves out the list of visits. |
| `--small MINUTES` | Folds the visits of this many minutes or less into one row. It's from 0 to 1440, and 0 by default, which folds nothing. |
| `--carry FILE` | Also writes the time that's still owed to FILE, for the next closing. |

`--small` applies to UNPAID USE, TIME STILL OWED and TIME LAPSED, each by itself. A visit is *small*
in a section if it has rows there that add up to MINUTES or less, whatever their hours. Those rows
are left out, and one row above the Total, such as "Small (3)" for three visits, has their time and
any worth added up. The totals, the visits' numbers and the other sections don't change.

With `--small`, a row that's left out of TIME STILL OWED gets no comment, and the Small row gets no
line. A named customer's lines are always written, however small, so that they don't lose the time.

The command exits with 0 after a report, and with 1 after listing the mistakes in the files. It
exits with 2 for a wrong option, a file that's named twice or can't be read, or a `--carry` file
that's one of those being read or isn't a carry file. It exits with 3 if the report or the carry
file couldn't be written.

## How it guesses
You don't need this section to close a day, but it helps when a report surprises you.
[NOTES.md](NOTES.md) has the finer rules.

### What a payment bought
A payment may fit several prices, and the report lists the others beside the one that was chosen.
Time *adds up* when the unpaid and owed minutes come to five or fewer. A visit's payments are read
together: first so that the time adds up, then for the least unpaid use, then for the fewest rates
and packages, and then for the most time. A price that the notebook names always wins.

A visit is *cut off* if its last timer ends during a power cut (its first and last moments
included), or up to five minutes before one begins. For such a visit, adding up counts for nothing.
So 80 for a timer from 22:00 that's cut off at 02:00 is Night 8h with 4h owed, and not Regular 4h.

### Night packages
A package with hours gives what's left of them when it begins, so a customer who starts late gets
less. A power cut doesn't shorten it: it's as long as it would have been had the power stayed on,
and the minutes that the cut took are owed. But one that's bought on coming back from a long cut is
only the rest of the night.

If each of a visit's computers already has a package that lasts until its hours close, a further
payment for it buys the next night, in full. So with Night for 22:00-06:00, `80 Night` at 05:55 is
another Night 8h. A late payment for tonight, or one for a friend's computer, is still for tonight.

One payment can buy a package with hours for several computers, if their timers have the same name.
Their number is the most timers that run side by side for more than five minutes, with the power on
or off, in the package's hours on the night that it's for. The packages are shared among them as
evenly as can be, all begin when the payment's time does, and are shown added up. So 160 for two
friends at 23:00 is Night 14h.

### Customers with no name
An unnamed timer can continue a visit that has just stopped, usually because it has a use for that
visit's time. It takes more to believe in a move to another seat.

Unnamed timers that follow each other on one seat, with a power cut and at most the gap between each
two, are a *run* if their time adds up together, but not apart. A run is always in one visit. If
runs overlap, the earliest is taken, and then the longest.

### Customers with a name
Where a named customer is cut off, and then stays away for longer than the gap (not counting power
cuts), that's a *break*. The payments on each side of it are read just as they would be if the other
side weren't in the files, and a payment is on the side of the timer that it goes with. It's still
one visit, whose time is shared across the break. So a Night 8h stays, whatever they do next day.

A named customer's timers are one *sitting* until they're away for longer than the gap, not counting
power cuts. If a sitting adds up by itself, its payments are read as they would be alone, unless the
next sitting on its side of any break has, by itself, more than five minutes unpaid. The other
sittings are read together, without it, and the visit still shares all its time. So twenty nights of
80 for 22:00-02:00 are each Regular 4h. [NOTES.md](NOTES.md) has two exceptions for night packages.

## Limits, and when to name the price or the customer
- **A cut in the middle of a visit can make another price add up by chance,** since it doesn't make
  the visit cut off. 80 for 22:00-06:00, with four hours of that cut, is read as Regular 4h with
  nothing owed. Name the price, as in `80 Night`, whenever the power failed during a package.
- **A cheap rate that's only for some customers can hide an overrun,** since a payment is read as
  whatever fits the timers best. Name the price if you have such a rate.
- **With no names, a newcomer who buys the night after a cut can be taken for that seat's last
  customer, and hide their unpaid use.** They're also owed too much. Name the customer on the new
  timer when a seat changes hands around a cut.
- **With no names, a seat move is a guess from times and credit.** A wrong one can hide unpaid use,
  and a missed one shows the same time as both owed and unpaid. Name a customer who changes seats
  while buying the night, or a cut may shorten it. Give friends who pay together the same name, and
  name anyone who comes back later for time that's owed.
- **A run can be two customers whose time adds up by chance.** If one is cut off with 30m left, and
  the next on that seat overruns by 30m, both look square. A promo that's cut off at 2h30m can
  likewise be read at the hourly rate. Name the customer when a seat changes hands around a cut.
- **A run is only found where the time adds up.** A customer who tops up between cuts, and then
  leaves early, overruns, is cut off, changes seats or has a timer restarted with no cut, can still
  have the same time both owed and unpaid. Name such a customer. Fifty or more cuts in a row on one
  unnamed seat, with many payments that fit several prices, can take minutes to search for runs.
- **Friends who are cut off before the night count as one computer,** if they don't come back. So
  `160 Night` at 21:30, for two timers that a cut ends at 21:50, is Night 8h + Regular 4h. Note it
  as two payments of `80 Night`, one on each seat, to give each their night.
- **Owed time that's used after a break doesn't count as paid when a package is dated.** A customer
  who uses 30m that's owed at noon, buys an hour at 22:00 and Night at 23:00, and leaves early, gets
  Night 7h30m. A longer `--gap` avoids that, but not for brought time, which never counts.
- **A late payment doesn't go back across a break.** 80 at 01:00, for 22:00-23:00 and then
  23:42-06:00 after a cut until 23:30, is Night 6h18m with 1h unpaid. A longer `--gap` avoids that.
- **A sitting can add up by chance, and only the next one is asked.** 50 for 2h30m is read at the
  hourly rate, though it may be a promo whose last 30m is used two sittings later. Those then show
  as unpaid. And a late payment doesn't go back from a sitting that adds up: 80 at 01:00, for
  22:00-23:00 and 23:30-06:00, is Night 6h30m with 1h unpaid. Naming the price avoids the first, and
  a longer `--gap` the second.
- **Sittings that don't add up can still be read as too much time.** 80 for 22:00-01:54 is Night 8h,
  every night. So is 80 for 22:00-02:00, if the next sitting overruns by more than five minutes.
  Name the price for a regular, as in `80 Regular`.
- **Paying ahead needs tonight's package to be in the same visit, on the same side of any break,**
  and bought rather than brought. Otherwise the payment is taken to be for tonight, and may buy only
  a few minutes. So is one from friends who haven't all got a package. Name a customer who pays
  ahead just as their timer is restarted, or they may be taken for a newcomer.
- **Packages with overlapping hours can show time as both owed and unpaid.** With Evening for
  18:00-24:00, one name's full Night and next day's 18:00-22:00 give 2h of each.
- **Time left from earlier, or paying well ahead, can change a night's length.** With 15m left from
  the afternoon, Night at 23:00 can be 6h45m. One that's noted more than the slack before the
  earlier time runs out begins when it's noted, and so is longer.
- **A payment on leaving can go to the next customer,** if it's the closest to their start, and
  names don't stop that. A newcomer can also hide an overrun in the time that the last one left.
- **A cut-off visit is read at the cheapest rate,** which can give time away. Name the price.
- **One payment can't go on two hourly rates.** Note it as two payments, and name each rate.
- **An hourly rate with a package's hours can be taken for it,** if it gives the same time and comes
  first in the prices. Paying ahead then doesn't see that night. Name the price.
- **Running a day again replaces what was typed into its carry file,** so type that in again.
- **A debt that's paid the next day is carried as owed time,** since unpaid use isn't carried.

These slips get no warning:
- `outage 12:30-1:30` is a cut of 13 hours, since times are on the 24-hour clock.
- `Guest #1` and `Guest #2` are one customer, since `#` starts a comment.
- A repeated `owed` line counts twice.
- A copy of a notebook under another name doubles the cash, if it has only payments.
- With `keep`, one mistyped year can lapse everyone's time, until the corrected day is run again.
- If a file's lines end in bare CRs, all that follows a comment is ignored.

## What's proved
The proofs start from the records once they've been read, and end at the figures for each visit and
each shift. They hold for any price list, whenever the program gets as far as a report. They show
that time and money add up however the guesses fall, and not that the guesses are right.
[src/settled.stet](src/settled.stet) states the rules about a visit.

These are proved of the visits:
- Each payment, each session and each `owed` line is in exactly one visit. A payment is only ever
  placed at a timer on its own seat, and is then in that timer's visit. An `owed` line brings just
  its own length and hours, and is grouped only with timers and lines that have its name. That a
  name's timers and lines all end up together is only tested.
- In each visit, the time brought and bought less the time left is the time used less the time
  unpaid. The time used is the minutes that its timers ran with the power on.
- An unpaid minute is one that was used, it's counted once, and no time that the visit has left
  could have paid for it. The order in which time is spent isn't proved. So a minute can be unpaid
  though another order would have covered it, or be put on the wrong one of a customer's computers,
  and so in the wrong shift.
- Time that has hours, such as a night package, pays only for minutes in those hours.
- What's left of each purchase or `owed` line is no more than it gave, and is all listed once, under
  its hours, as owed or as lapsed.
- What's left lapses just when there's a `keep` line, and the visit was last seen more than that
  many days before the closing date.
- A customer's return counts as too late just when they were away for more days than `keep` gives.
  Collecting the dates that they were seen on, and starting a new visit then, is only tested.
- Showing a top-up with the visit before it changes neither the time owed nor the time unpaid.

These are proved of what a payment buys:
- If a payment buys anything, all of it is spent. If the notebook names a price, it goes on that
  first, and any rest may go on another.
- An hourly rate gives every whole minute that was paid for. A package gives its full length, or if
  that's less, the rest of the night from when it's taken to begin, or all of its hours if it's
  taken to be for the next night. With several computers that goes for each one's share, so friends
  who split a payment evenly each get what one would alone from the same start.
- The count of computers is the most timers that run side by side for more than five minutes between
  two times. That a purchase gets the count for its own timers and its own night is only tested.
- A payment always buys time if all of it fits the named price or, with none named, a price that has
  no hours.
- Power cuts don't move the time at which a purchase begins, and so don't shorten a night package,
  though they can make a payment be read as another price, and which night it's for is only tested.
  It begins when the visit's earlier purchases would have run out with the power on, counting all
  their minutes, whatever their hours. This is proved only where:
  - the visit has one timer, or each pause between its timers is a power cut and at most the slack
    besides. Each side of a top-up counts as a visit here, and so does each group of a named
    customer's timers that's read together.
  - the payment is noted within the slack of that moment, and the customer would still have been
    there then.
- A named customer's breaks are all found, with no false ones. The payments on each side buy just
  what they would for that side's timers alone, with no brought time. That taking the other side out
  of the files also leaves each payment at its timer is only tested. So is which of a side's
  sittings are read alone.

These are proved of the shifts:
- Each payment is in exactly one row of the shift totals, and the rows add up to the notebook. It's
  the row of the shift that was on, or else of the nearest within the slack, or else "Outside any
  shift".
- Each unpaid minute goes to the row of the shift that it fell in, or else to "Outside any shift".

These are proved of `--small`:
- A visit's rows are left out of a section, and the visit is counted as small, just when those rows
  add up to MINUTES or less. The other rows keep their order.
- The rows that are shown and those that are left out have all of the section's minutes, once.
- The rows that are picked for the carry file have all of each named customer's owed time, under its
  hours, whatever MINUTES is. Writing them as lines, and which comments are left out, is only
  tested.

This is proved of `--carry`:
- The program changes no file but by saving the carry file. It does that only after finding that no
  ordinary file has that name, or after reading it and judging it to be a carry file. That judgment
  is only tested, and it doesn't see what another program writes there afterwards.

## What's checked as it runs
The proofs rely on the shifts, and the outages, being in order and not overlapping. That's checked
once the files have been read.

## What's only tested
- Reading the files, listing the rows of UNPAID USE, adding up the Small and Total rows, and laying
  the figures out as text are only tested. Generated days check the printed tables against each
  other and against what was typed, and the folded tables against the plain ones.
- Generated weeks check that the carry file gives each named customer just what they were still
  owed. It stays whole through simulated crashes and disk failures. Generated files of every kind of
  line check which ones it may replace.
- All the guesses are only tested: which timer on its seat a payment goes with, if any, which
  sessions make a visit, which prices with hours are on sale, which of the prices that fit was sold,
  and which credit is spent first. So are the list of other prices that would fit, the list to
  check, and what unpaid use is worth.
- When a purchase begins is only tested for a payment that's early or late, a new timer for a
  top-up, two computers at once, or a customer who leaves and comes back.
- The search for runs is compared with trying every split. Generated days check that an unnamed
  customer who keeps their seat through cuts, and uses just what they buy, comes out square.
- Generated weeks check that a regular whose sittings each add up is owed only the stray minutes.
- Generated nights check which payments are for the next night, for up to three friends.
- Generated nights check that a customer who was cut off is followed closely enough to keep a night
  package's length, with a name on the timers and without. With no name it can still fall short for
  a customer who changes seats just as they buy it, who may be taken for a newcomer.
- Generated nights check that a package for several friends, who come and go together, begins no
  later than it would for one alone.

A script runs a year of a 40-seat cafe, alone, with 100,000 `owed` lines, and with those and
`--small`. Each takes a few seconds. Another runs a year of regulars, and of customers who top up
between cuts, who all come out square.

## Finding your way in the code
[src/main.stet](src/main.stet) is the only module that touches files. These are the steps,
with their modules in src/:

| Step | Modules |
|-|-|
| The files are read into a book. | parse, fields, book, clock |
| Each payment is placed at a timer. | placing |
| Unnamed sessions are chained into visits. | lineup, runs, links, chains, top_ups |
| Named customers' sessions are grouped into visits. | customers, breaks, sittings |
| A visit's payments are read. | evidence, search, prices, timeline, nights, computers |
| Its time is spent. | spending, ledger, visit |
| All the visits are put in order. | matching |
| The report and the carry file are written. | report, carry, lapse, shifts, doubts, folding |

The tests share helpers.tests, typing.tests, drawn.tests and printed.tests. Any other test file is
named for its module, or says at its top what it generates. To check a change, run
`stet prove --thorough` and then `stet test --thorough --scripts`.
