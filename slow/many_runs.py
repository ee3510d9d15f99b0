#!/usr/bin/env python3
"""Times filters that say `run.` many times, in a lab of 8,000 runs. After `stet build`:

    DATA=$(mktemp -d) PROGRAM=tmp/main URL=http://127.0.0.1:8080 kit/bin/with-database slow/many_runs.py
"""
import os, subprocess, sys

sys.dont_write_bytecode = True
sys.path.append(os.path.join(os.path.dirname(__file__), "..", "test"))
from filters import Lab, check_48_runs, check_drawn_filters
from largest import ADMIN_TOKEN, is_up, wait_for

if __name__ == "__main__":
    server = subprocess.Popen([os.environ["PROGRAM"]], env={**os.environ, "ADMIN_TOKEN": ADMIN_TOKEN})
    try:
        wait_for("the server", is_up)
        lab = Lab(8000)
        check_drawn_filters(lab)
        assert check_48_runs(lab) <= 3
    finally:
        server.terminate()
        server.wait()
