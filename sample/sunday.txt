date   2027-01-10
shift  16:00-07:00 Ben
timer  22:00-01:00 PC4 Jun
