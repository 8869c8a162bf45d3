$ hatchart 0 60 spots
standard error: hatchart: STITCHES must be 1 to 281474976710656 (see --help)
exit code: 2
