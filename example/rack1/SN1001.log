[2027-01-06 08:00:00] Power cycle 1 of 1
[2027-01-06 09:30:00] EINJ test: Uncorrectable ECC error on DIMM A1
[2027-01-06 11:00:00] eth0: Link is Down (loopback test)
[2027-01-07 08:00:00] Burn-in complete
