# Reviews

## 2027-01-09, at 9bd1ddf
I read all the code, and ran the built program on:
- 6,000 generated customers who use just what they buy, through top-ups, seat moves and power cuts.
  The misses that I looked at were guesses that README.md warns of.
- 5,000 messy books, comparing the folded tables with the plain ones, reading each carry file back,
  and splitting outages at midnight. Nothing differed, and nothing panicked.
- Odd amounts and `--small` values, CRLF, a pipe, a link, a carry file cut short, and a report given
  as input. Nothing was wrong.
- A year of 43,800 sessions, which takes 1 s, or 18 s if no payment's seat matches a timer's. A year
  of 40 named daily regulars takes 23 s.

I found no bug in `--small` or in the cash totals.

### Bugs, worst first
All four need a customer's name, and none shows under TO CHECK. Give each input with
sample/prices.txt.

**1. A regular who uses just what they pay for is owed 80 hours.** Repeat these lines for each date
from 2027-01-01 to 2027-01-20:

    date  2027-01-01
    paid  22:00 PC1 80
    timer 22:00-02:00 PC1 Jun

- Right: twenty of Regular 4h, with nothing owed, since payments are read first so that the time
  adds up. That's what it says for 19 nights, and for all 20 with no name.
- Got: twenty of Night 8h, and `owed 2027-01-21 02:00 PC1 80h 22:00-06:00 Jun` in the carry file. A
  regular with five kinds of purchase was wrongly owed 17h after 14 days. NOTES.md gives a limit of
  200 combinations, but nothing tells the owner that it was reached, or that it gives time away.

**2. Two packages that are each used exactly give both unpaid use and owed time.**

    package Evening 50 4h 18:00-24:00
    date  2027-01-08
    paid  22:00 PC1 80 Night
    timer 22:00-06:00 PC1 Jun
    date  2027-01-09
    paid  18:00 PC1 50 Evening
    timer 18:00-22:00 PC1 Jun

- Right: nothing unpaid or owed, as it says of each day alone. Jun paid in advance for every minute,
  in its package's hours, and both prices are named.
- Got: 20:00-22:00 on the 9th is unpaid, worth 40.00, and 2h of night time is owed and carried. With
  the prices not named, the 50 is read as Promo 3h, and 1h is unpaid.

**3. With two computers, unpaid use is put on the wrong seat, hour and attendant.**

    date  2027-01-08
    shift 08:00-16:00 Ana
    shift 16:00-23:00 Ben
    paid  13:00 PC1 80 Regular
    timer 13:00-18:00 PC1 Jun
    paid  14:00 PC2 20 Regular
    timer 14:00-15:00 PC2 Jun

- Right: PC1 17:00-18:00 is unpaid, in Ben's shift, as it says with no names. The five hours that
  were bought last until 17:00, and NOTES.md has a payment settle the visit's earliest use.
- Got: PC2 14:00-15:00, which was paid for on the spot, is unpaid. Ana's row has 1h of unpaid use,
  and Ben's has none.

**4. Time that's left from the afternoon shortens a night package, though it can't be used then.**

    hourly Happy 10 14:00-17:00
    date  2027-01-08
    paid  14:00 PC1 10 Happy
    timer 14:00-14:45 PC1 Jun
    paid  23:00 PC2 80 Night
    timer 23:00-06:00 PC2 Jun

- Right: Night 7h, nothing unpaid, and 15m of Happy owed. README.md says that a package gives what's
  left of its hours when it begins, and Jun had nothing else to use at 23:00.
- Got: Night 6h45m, with 15m unpaid and 15m owed.
- Likewise, with 1h of Happy left and the 80 noted at 23:14, which is within the slack, it's Night
  6h46m with 14m unpaid. With no names that's Night 7h.

### For the owner to decide
I saw each of these. They follow README.md or NOTES.md, but could cost someone time or money.

- **Correcting a day wipes what was typed into its carry file.** README.md has you claim a comment
  by editing that file, and your own `owed` lines have to go there too. Running the day again, as it
  also advises, replaces them with no warning. Mia's claimed hour then became 1h unpaid the next
  day, and Leo's typed 2h was gone.
- **`--carry` replaces any file that isn't being read.** With the carry file's name forgotten,
  `--carry friday.txt prices.txt` empties friday.txt, and exits with 0.
- **A debt that's paid the next day becomes owed time in the daily routine,** since unpaid use isn't
  carried. Mia has 1h unpaid on Friday, and pays 40 for one hour on Saturday. She's carried 1h, but
  is square if the days are read together.
- **The five minutes for "adds up" are for a whole visit, however many days it has.** Three nights
  of 80 for 22:00-01:58 under one name are 6m out, so all become Night 8h, with 12h06m owed.
- **A few owed minutes can go into a night package.** With 15m of Regular left from the afternoon,
  Night at 23:00 is 6h45m, and nothing is owed at 06:00. With 16m left it's 7h, and 16m is owed.
- **A copy of a notebook under another name doubles the cash,** if the file has only payments.
- **One mistyped year lapses everyone's time,** if there's a `keep` line. It's listed under TIME
  LAPSED, and running the corrected day again brings it back.
- **`--small` still carries a named customer's folded row,** though the ticket gives it no line.
  That's the open question in NOTES.md.
- **The limits in README.md are real, and none of those that I tried shows under TO CHECK.** A cut
  in mid-visit lost a customer 4h. A cheap rate hid a 1h overrun. A newcomer after a cut hid 30m of
  unpaid use. A seat move with a top-up and a cut showed 38m as both owed and unpaid. Friends who
  were cut off before the night got 12h for 160, and not 16h. A late payment after a break left 1h
  unpaid.

## 2027-01-09, at c7e15f6
The last review's bugs all had names, so I looked mostly at customers with none, and at several
power cuts in one visit. I read all the code, and ran the built program on:
- 3,900 generated customers who stay on one seat and use just what they buy, through up to three
  cuts, which were often only minutes apart. With a name, all came out square. With none, 6 of the
  1,028 who had one restart were out by more than five minutes, and 825 of the 1,856 who had more.
- 2,900 generated nights with up to three cuts, with a name and without.
- Payments that are early, late or at a change of customer, and price lists with several rates.
- A longer `--gap`, and up to 100 seats with nine prices.
- Other encodings and line ends, a hard link, and `--carry` to a folder, a missing folder or the
  file on standard input. Those were refused with a message, but for the line ends (see below).

Nothing panicked, and I saw no wrong cash total.

### Bugs, worst first
None shows under TO CHECK. Give each input with sample/prices.txt. Bugs 1, 3 and 4 come out right
with a name on the timers, but README.md doesn't ask for one where a customer keeps their seat.

**1. If the power comes back for ten minutes or less, a visit on one seat falls apart.**

    date   2027-01-08
    outage 21:30-22:00
    outage 22:08-22:30
    outage 23:00-23:30
    paid   21:00 PC1 20
    paid   22:00 PC1 80 Night
    timer  21:00-21:30 PC1
    timer  22:00-22:08 PC1
    timer  22:30-23:00 PC1
    timer  23:30-06:00 PC1

- Right: nothing unpaid, and 1h22m owed for the cuts. Every minute was paid for in advance, and each
  timer starts as the power returns.
- Got: three visits, the first with the first and third timers. 6h30m is unpaid, worth 130.00, and
  7h52m is owed. If the second timer and the power last until 22:11, nothing is unpaid.
- It needs no cut. 40 at 13:00, for 13:00-13:30, 13:31-13:39 and 13:40-15:02 on PC1, gives 8m unpaid
  and 8m owed. With `--gap 30`, I saw the same with a middle timer of 27m.

Such a short return also shortens a night package, which rule 8 in NOTES.md forbids:

    date   2027-01-08
    outage 21:00-21:30
    outage 22:20-23:00
    outage 23:08-23:30
    paid   20:00 PC1 40
    paid   23:00 PC1 80 Night
    timer  20:00-21:00 PC1
    timer  21:30-22:20 PC1
    timer  23:00-23:08 PC1
    timer  23:30-06:00 PC1

- Right: Night 8h, as it says without the third cut, and 1h32m owed.
- Got: Night 7h, and 32m owed in all.

**2. Paying for tomorrow's night on the way out buys five minutes.**

    date  2027-01-08
    paid  22:00 PC1 80 Night
    timer 22:00-06:00 PC1 Jun
    date  2027-01-09
    paid  05:55 PC1 80 Night
    timer 22:00-06:00 PC1 Jun

- Right: two of Night 8h, and nothing unpaid. NOTES.md has a package begin when the time bought
  before it runs out, which is 06:00. It does say Night 8h if the first timer ends at 06:01.
- Got: Night 5m for 80.00, and 7h55m unpaid, worth 158.33. Without the second timer, as at that
  morning's closing, Jun is owed only 5m. Paid at 03:00, it's Night 3h, for hours that Jun already
  had.

**3. After a top-up between two cuts, the time from before them is both owed and unpaid.**

    date   2027-01-08
    outage 14:00-14:30
    outage 15:00-15:30
    paid   13:00 PC1 50 Promo
    paid   14:30 PC1 20 Regular
    timer  13:00-14:00 PC1
    timer  14:30-15:00 PC1
    timer  15:30-18:00 PC1

- Right: one visit that bought 4h and used 4h, as it says with only the first cut and a timer for
  14:30-17:30. SPEC.md has sessions chained across top-ups and outages. The rules under "Chains" in
  NOTES.md allow the split, but README.md names no such limit.
- Got: two visits, with 2h owed and 2h unpaid.
- Likewise for a customer who pays on leaving. 60 at 14:00, for 10:00-11:00, 11:30-12:30 and
  13:00-14:00 with cuts between, gives 2h unpaid and 2h owed. With one cut it's square.

**4. A customer who finishes their time after a cut, and then tops up, is owed time they used.**

    date   2027-01-08
    outage 14:00-14:30
    paid   13:15 PC1 20
    paid   14:45 PC1 60
    timer  13:15-14:00 PC1
    timer  14:30-17:45 PC1

- Right: one visit, with Regular 1h and Regular 3h used exactly. NOTES.md continues a visit on the
  same seat if its credit makes the time add up. It does say that if the 60 is noted at 14:46.
- Got: two visits that are each owed 15m, with the 60 read as Promo 3h + Regular 30m.

**5. With nine prices and a daily power cut, a month takes two minutes.** Add these prices:

    hourly  Member  15
    hourly  VIP     30
    hourly  Happy   10 14:00-17:00
    package Five    80 5h
    package Ten     150 10h
    package Morning 40 4h 06:00-12:00

For each day of January, have `outage 13:00-13:30`. On each of 60 seats, have 60 paid at 9:00, 12:00
and 15:30, and timers for 9:00-13:00 and 13:30-18:30, with no names.

- Right: a few seconds. It takes 2.5 s with only the sample's prices, and 1.6 s with all nine if
  there's no cut and each seat has one timer.
- Got: 118 s, or 4 s for one day. A varied year of 40 seats took 136 s, against 4 s with no cuts.

### For the owner to decide
I saw each of these. They follow README.md or NOTES.md, except where I say so, and none shows under
TO CHECK.

- **Customers who swap seats after a cut aren't followed,** even when the swap adds up exactly. Two
  who had paid 20 and 60, and used just that, got 2h unpaid and 2h owed.
- **A newcomer can hide an overrun in the last customer's time, with no cut.** One pays 60 and
  leaves after an hour. Another pays 20 there eight minutes later and stays 1h52m. Nothing is
  unpaid.
- **A payment on leaving can go to the next customer, and names don't stop it.** Mia pays 20 at
  11:55 for her second hour, to 12:00. Leo starts on her seat at 12:02, and his 20 is noted at
  12:10. Mia has 1h unpaid, and Leo is owed 1h.
- **A cut-off visit is read at the cheapest rate, which gives time away.** With `hourly Member 15`,
  60 for 11:00-14:00 and a cut at 14:00 leaves 1h owed. With the Happy rate above, 60 at 16:30 and a
  cut at 16:50 is Happy 6h, though that rate had only 30 minutes to run.
- **One payment can't go on two hourly rates.** With `hourly Late 12 22:00-06:00`, 32 for
  21:00-23:00 is the right money, but gives 24m unpaid.
- **A night that's paid for early begins when it's noted,** if that's more than the slack early.
  NOTES.md says that it begins when the earlier time runs out. 40 at 21:00 and Night at 22:30, used
  until 06:00, is Night 7h30m with 30m owed, and not Night 7h.
- **A twelve-hour time makes a cut of 13 hours.** After `outage 12:30-1:30`, a timer for 15:00-18:00
  counts as no use, so its 2h overrun becomes 1h owed.
- **`Guest #1` and `Guest #2` are one customer,** since `#` starts a comment. One's spare hour paid
  for the other's unpaid one.
- **An `owed` line that's pasted twice counts twice,** though the two are the same to the minute.
- **A file whose lines end in a bare CR is read as empty if it begins with a comment.** The report
  has no payments. Nothing says which line ends are allowed.
