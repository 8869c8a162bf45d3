$ hatchart 24 8 mazes --jogless
standard error: hatchart: --jogless needs --directions (see --help)
exit code: 2
