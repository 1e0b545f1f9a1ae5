VISITS
  Visit  When                    Seat  What
  1      2027-01-08 09:00        PC1   paid 20.00 for Regular 1h
         2027-01-08 09:04-10:34  PC1   used 1h30m
         2027-01-08 09:50        PC1   paid 10.00 for Regular 30m
                                       = nothing unpaid or owed
  2      2027-01-08 10:27-11:27  PC2   used 1h
         2027-01-08 10:30        PC2   paid 50.00 for Promo 3h (or Regular 2h30m)
         2027-01-08 11:30-13:30  PC4   used 2h, moved from PC2
                                       = nothing unpaid or owed
  3      2027-01-08 13:30        PC3   paid 20.00 for Regular 1h
         2027-01-08 13:32-14:00  PC3   used 28m
         2027-01-08 14:44-15:16  PC3   used 32m, resumed after a power cut
                                       = nothing unpaid or owed
  4      2027-01-08 13:35-14:00  PC1   used 25m
         2027-01-08 13:40        PC1   paid 30.00 for Regular 1h30m
                                       = 1h05m owed
  5      2027-01-08 17:12-17:57  PC6   used 45m
                                       = 45m unpaid
  6      2027-01-08 17:15        PC5   paid 15.00 for Regular 45m
                                       = 45m owed
  7      2027-01-08 22:00        PC2   paid 80.00 for Night 7h55m (or Regular 4h, or Promo 3h + Regular 1h30m)
         2027-01-08 22:05-06:00  PC2   used 7h30m, not counting 25m without power
                                       = 25m owed

UNPAID USE
  Visit  When                    Seat  Time  Worth
  5      2027-01-08 17:12-17:57  PC6    45m  15.00
  Total                                 45m  15.00

TIME STILL OWED
  Visit  Last seen         Seat   Time  Valid
  4      2027-01-08 14:00  PC1   1h05m  any time
  6      2027-01-08 17:15  PC5     45m  any time
  7      2027-01-09 06:00  PC2     25m  22:00-06:00 only
  Total                          2h15m

TO CHECK
  Visit  What
  6      15.00 for PC5 at 2027-01-08 17:15 has no session. Was it for PC6?

CASH EXPECTED
  Shift                   Attendant  Payments    Cash  Unpaid use
  2027-01-08 08:00-16:00  Ana               5  130.00          0m
  2027-01-08 16:00-07:00  Ben               2   95.00         45m
  Total                                     7  225.00         45m
