#!/bin/sh
# Runs a year of customers who all use just what they buy through the built program, $PROGRAM.
set -e

# Each of 20 seats has a customer with no name, who tops up between two power cuts. One regular has
# four hours every night, and another pays for each night as they leave the one before.
awk 'BEGIN {
  print "hourly Regular 20"
  print "package Promo 50 3h"
  print "package Night 80 8h 22:00-06:00"
  split("31 28 31 30 31 30 31 31 30 31 30 31", days)
  for (month = 1; month <= 12; month++) for (day = 1; day <= days[month]; day++) {
    printf "date 2027-%02d-%02d\n", month, day
    print "outage 14:00-14:30"
    print "outage 14:38-15:30"
    for (seat = 0; seat < 20; seat++) {
      print "paid 13:00 PC" seat " 50"
      print "timer 13:00-14:00 PC" seat
      print "paid 14:30 PC" seat " 20"
      print "timer 14:30-14:38 PC" seat
      print "timer 15:30-18:22 PC" seat
    }
    print "paid 22:00 PC0 80"
    print "timer 22:00-02:00 PC0 Jun"
    print "paid " (month + day == 2 ? "22:00" : "5:55") " PC1 80 Night"
    print "timer 22:00-06:00 PC1 Mia"
  }
}' > year

"$PROGRAM" --brief year > report
tr -s ' ' < report | grep -E '^ (None|Total)' > totals
cat > expected <<END
 None
 None
 None
 Total 15330 569400.00 0m
END
diff expected totals
