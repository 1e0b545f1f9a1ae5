# Reviews

## 2027-01-09, at 9bd1ddf
I read all the code, and ran the built program on:
- 6,000 generated customers who use just what they buy, through top-ups, seat moves and power cuts.
  The misses that I looked at were guesses that README.md warns of.
- 5,000 messy books, comparing the folded tables with the plain ones, reading each carry file back,
  and splitting outages at midnight. Nothing differed, and nothing panicked.
- Odd amounts and `--small` values, CRLF, a pipe, a link, a carry file cut short, and a report given
  as input. Nothing was wrong.
- A year of 43,800 sessions, which takes 1 s, or 18 s if no payment's seat matches a timer's. A year
  of 40 named daily regulars takes 23 s.

I found no bug in `--small` or in the cash totals.

### Bugs, worst first
All four need a customer's name, and none shows under TO CHECK. Give each input with
sample/prices.txt.

**1. A regular who uses just what they pay for is owed 80 hours.** Repeat these lines for each date
from 2027-01-01 to 2027-01-20:

    date  2027-01-01
    paid  22:00 PC1 80
    timer 22:00-02:00 PC1 Jun

- Right: twenty of Regular 4h, with nothing owed, since payments are read first so that the time
  adds up. That's what it says for 19 nights, and for all 20 with no name.
- Got: twenty of Night 8h, and `owed 2027-01-21 02:00 PC1 80h 22:00-06:00 Jun` in the carry file. A
  regular with five kinds of purchase was wrongly owed 17h after 14 days. NOTES.md gives a limit of
  200 combinations, but nothing tells the owner that it was reached, or that it gives time away.

**2. Two packages that are each used exactly give both unpaid use and owed time.**

    package Evening 50 4h 18:00-24:00
    date  2027-01-08
    paid  22:00 PC1 80 Night
    timer 22:00-06:00 PC1 Jun
    date  2027-01-09
    paid  18:00 PC1 50 Evening
    timer 18:00-22:00 PC1 Jun

- Right: nothing unpaid or owed, as it says of each day alone. Jun paid in advance for every minute,
  in its package's hours, and both prices are named.
- Got: 20:00-22:00 on the 9th is unpaid, worth 40.00, and 2h of night time is owed and carried. With
  the prices not named, the 50 is read as Promo 3h, and 1h is unpaid.

**3. With two computers, unpaid use is put on the wrong seat, hour and attendant.**

    date  2027-01-08
    shift 08:00-16:00 Ana
    shift 16:00-23:00 Ben
    paid  13:00 PC1 80 Regular
    timer 13:00-18:00 PC1 Jun
    paid  14:00 PC2 20 Regular
    timer 14:00-15:00 PC2 Jun

- Right: PC1 17:00-18:00 is unpaid, in Ben's shift, as it says with no names. The five hours that
  were bought last until 17:00, and NOTES.md has a payment settle the visit's earliest use.
- Got: PC2 14:00-15:00, which was paid for on the spot, is unpaid. Ana's row has 1h of unpaid use,
  and Ben's has none.

**4. Time that's left from the afternoon shortens a night package, though it can't be used then.**

    hourly Happy 10 14:00-17:00
    date  2027-01-08
    paid  14:00 PC1 10 Happy
    timer 14:00-14:45 PC1 Jun
    paid  23:00 PC2 80 Night
    timer 23:00-06:00 PC2 Jun

- Right: Night 7h, nothing unpaid, and 15m of Happy owed. README.md says that a package gives what's
  left of its hours when it begins, and Jun had nothing else to use at 23:00.
- Got: Night 6h45m, with 15m unpaid and 15m owed.
- Likewise, with 1h of Happy left and the 80 noted at 23:14, which is within the slack, it's Night
  6h46m with 14m unpaid. With no names that's Night 7h.

### For the owner to decide
I saw each of these. They follow README.md or NOTES.md, but could cost someone time or money.

- **Correcting a day wipes what was typed into its carry file.** README.md has you claim a comment
  by editing that file, and your own `owed` lines have to go there too. Running the day again, as it
  also advises, replaces them with no warning. Mia's claimed hour then became 1h unpaid the next
  day, and Leo's typed 2h was gone.
- **`--carry` replaces any file that isn't being read.** With the carry file's name forgotten,
  `--carry friday.txt prices.txt` empties friday.txt, and exits with 0.
- **A debt that's paid the next day becomes owed time in the daily routine,** since unpaid use isn't
  carried. Mia has 1h unpaid on Friday, and pays 40 for one hour on Saturday. She's carried 1h, but
  is square if the days are read together.
- **The five minutes for "adds up" are for a whole visit, however many days it has.** Three nights
  of 80 for 22:00-01:58 under one name are 6m out, so all become Night 8h, with 12h06m owed.
- **A few owed minutes can go into a night package.** With 15m of Regular left from the afternoon,
  Night at 23:00 is 6h45m, and nothing is owed at 06:00. With 16m left it's 7h, and 16m is owed.
- **A copy of a notebook under another name doubles the cash,** if the file has only payments.
- **One mistyped year lapses everyone's time,** if there's a `keep` line. It's listed under TIME
  LAPSED, and running the corrected day again brings it back.
- **`--small` still carries a named customer's folded row,** though the ticket gives it no line.
  That's the open question in NOTES.md.
- **The limits in README.md are real, and none of those that I tried shows under TO CHECK.** A cut
  in mid-visit lost a customer 4h. A cheap rate hid a 1h overrun. A newcomer after a cut hid 30m of
  unpaid use. A seat move with a top-up and a cut showed 38m as both owed and unpaid. Friends who
  were cut off before the night got 12h for 160, and not 16h. A late payment after a break left 1h
  unpaid.
