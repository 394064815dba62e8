# Memory
critical: Uncorrectable ECC error
  benign: EINJ test: Uncorrectable ECC error
warning: Corrected ECC error

# Network and power
warning: Link is Down
  benign: Link is Down (loopback test)
info: Power cycle

# The last thing that the burn-in script prints
finish: Burn-in complete
