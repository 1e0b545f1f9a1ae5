date   2027-01-09
shift  16:00-07:00 Ben
paid   19:30 PC3 20
timer  19:32-20:52 PC3
paid   22:00 PC1 80 Night
timer  22:00-02:00 PC1 Jun

date   2027-01-10
outage 02:00-07:00
