[2027-01-06 08:00:00] Burn-in started
[2027-01-06 09:30:00] EINJ test: Uncorrectable ECC error on DIMM A1
[2027-01-06 14:02:10] Corrected ECC error on DIMM B2
[2027-01-06 14:02:55] Corrected ECC error on DIMM B2
[2027-01-06 14:06:40] Corrected ECC error on DIMM B2
[2027-01-06 14:20:03] Corrected ECC error on DIMM B2
[2027-01-06 14:20:09] Uncorrectable ECC error on DIMM B2
