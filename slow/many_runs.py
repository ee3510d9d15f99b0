#!/usr/bin/env python3
"""Times filters that say `run.` many times, in a lab of 8,000 runs. After `stet build`:

    DATA=$(mktemp -d) PROGRAM=tmp/main URL=http://127.0.0.1:8080 kit/bin/with-database slow/many_runs.py
"""
import os, sys

sys.dont_write_bytecode = True
sys.path.append(os.path.join(os.path.dirname(__file__), "..", "test"))
from filter_timing import BatchLab, check_48_runs, check_drawn_filters
from harness import server

with server():
    lab = BatchLab(8000)
    check_drawn_filters(lab)
    assert check_48_runs(lab) <= 3
