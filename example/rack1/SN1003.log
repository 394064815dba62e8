[2027-01-06 08:00:00] Burn-in started
[2027-01-06 22:41:17] eth1: Link is Down
[2027-01-07 08:00:00] Burn-in complete
