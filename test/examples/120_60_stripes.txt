$ hatchart 120 60 stripes
standard error: hatchart: PATTERN has to be one of spots, mazes (see --help)
exit code: 2
