# One date on each line.
2027-01-01
2027-01-18  # Martin Luther King Jr. Day
