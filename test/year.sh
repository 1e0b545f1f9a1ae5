#!/bin/sh
# Runs a year of a 40-seat cafe through the built program, $PROGRAM, with a power cut every day.
set -e

# Each seat takes 110.00 a day. It has a promo that a power cut interrupts and that's finished on the
# next seat, an hour that overruns by 20 minutes, and two hours that are left with 30 minutes to go.
awk 'BEGIN {
  print "hourly Regular 20"
  print "package Promo 50 3h"
  split("31 28 31 30 31 30 31 31 30 31 30 31", days)
  for (month = 1; month <= 12; month++) for (day = 1; day <= days[month]; day++) {
    printf "date 2027-%02d-%02d\n", month, day
    print "shift 8:00-22:00 Ana"
    print "outage 10:00-10:45"
    for (seat = 0; seat < 40; seat++) {
      print "paid 8:55 PC" seat " 50"
      print "timer 9:00-10:00 PC" seat
      print "timer 10:48-12:48 PC" (seat + 1)
      print "paid 14:10 PC" seat " 20"
      print "timer 14:00-15:20 PC" seat
      print "paid 18:00 PC" seat " 40"
      print "timer 18:00-19:30 PC" seat
    }
  }
}' > year

"$PROGRAM" year > report
grep '^  Total' report | tr -s ' ' > totals
cat > expected <<END
 Total 4866h40m 97382.00
 Total 7300h
 Total 43800 1606000.00 4866h40m
END
diff expected totals

# The same year, with a slip for an hour from each of 100,000 customers. Half are too old to keep.
awk 'BEGIN {
  print "keep 30"
  for (i = 0; i < 100000; i++) print "owed 2027-" (11 + i % 2) "-15 2:00 PC" (i % 40) " 1h any C" i
}' > slips

# December's 31 days leave 620h with no name, which is carried only as comments.
"$PROGRAM" --brief --carry carry year slips > report
grep '^  Total' report | tr -s ' ' > totals
cat > expected <<END
 Total 4866h40m 97382.00
 Total 50620h
 Total 56680h
 Total 43800 1606000.00 4866h40m
END
diff expected totals

printf 'hourly Regular 20\nkeep 30\n' > prices
"$PROGRAM" --brief --carry again prices carry > report
grep -v '^#' carry | diff - again
grep -q '^  Total  *50000h$' report

# Folding every visit changes no total, and takes only the comments out of the carry file.
"$PROGRAM" --brief --small 1440 --carry folded year slips > report
grep '^  Total' report | tr -s ' ' | diff expected -
grep '^  Small' report | tr -s ' ' > small
cat > expected <<END
 Small (14600) 4866h40m 97382.00
 Small (51240) 50620h
 Small (63360) 56680h
END
diff expected small
diff again folded
