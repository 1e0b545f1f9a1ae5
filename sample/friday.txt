date 2027-01-08
shift 08:00-16:00 Ana
shift 16:00-07:00 Ben
outage 14:00-14:40
outage 23:30-23:55

# The notebook
paid 09:00 PC1 20
paid 09:50 PC1 10
paid 10:30 PC2 50
paid 13:30 PC3 20
paid 13:40 PC1 30
paid 17:15 PC5 15
paid 22:00 PC2 80

# The computers' logs
timer 09:04-10:34 PC1
timer 10:27-11:27 PC2
timer 11:30-13:30 PC4
timer 13:32-14:00 PC3
timer 14:44-15:16 PC3
timer 13:35-14:00 PC1
timer 17:12-17:57 PC6
timer 22:05-06:00 PC2
