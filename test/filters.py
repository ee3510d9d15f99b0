#!/usr/bin/env python3
"""Times filters that say `run.` many times, on the built server. slow/many_runs.py has more runs."""
import sys

sys.dont_write_bytecode = True
from filter_timing import BatchLab, check_48_runs, check_drawn_filters
from harness import server

with server():
    lab = BatchLab(3000)
    check_drawn_filters(lab)
    check_48_runs(lab)
