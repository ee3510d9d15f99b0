#!/usr/bin/env python3
"""Removes runs from the built server while it's sending their matches."""
import collections, http.client, sys

sys.dont_write_bytecode = True
from harness import WIDE_LABELS, Lab, server
from long_traces import PAIRED_PEAKS

PEAKS = 40_000
BROKE_OFF = "broke off"


def add_runs(lab, count, **labels):
    run_ids = [lab.upload(PAIRED_PEAKS, interval=1, noise=0, **labels) for _ in range(count)]
    for run_id in run_ids:
        assert lab.wait_for(run_id)["peak_count"] == PEAKS
    return run_ids


def rows_by_run(lab, sort, then_remove=None):
    statuses = []

    def remove():
        if then_remove:
            statuses.append(lab.manager.call("DELETE", f"/runs/{then_remove}")[0])

    try:
        rows = lab.download("true", sort, meanwhile=remove).splitlines()[1:]
        outcome = collections.Counter(int(row.split(b",")[2]) for row in rows)
    except (http.client.IncompleteRead, ConnectionResetError):
        outcome = BROKE_OFF

    assert statuses == ([204] if then_remove else [])  # So it wasn't the removal that broke off.
    return outcome


def check_removals_during_downloads():
    lab = Lab()
    first, *rest = add_runs(lab, 10)
    assert rows_by_run(lab, "area", then_remove=first) == BROKE_OFF
    counts = rows_by_run(lab, "area")
    assert counts == dict.fromkeys(rest, PEAKS) and sum(counts.values()) == 360_000

    # It goes on if it hadn't reached that run.
    assert rows_by_run(lab, "", then_remove=rest[-1]) == dict.fromkeys(rest[:-1], PEAKS)


def check_removals_that_leave_no_next_page():
    """The first is under keys that are too long to go on from, and the second leaves no rows to read."""
    lab = Lab()
    first, second = add_runs(lab, 2, **WIDE_LABELS)
    assert rows_by_run(lab, "run.name,run.column", then_remove=first) == BROKE_OFF
    assert rows_by_run(lab, "run.name,run.column") == {second: PEAKS}
    assert rows_by_run(lab, "", then_remove=second) == BROKE_OFF


with server():
    check_removals_during_downloads()
    check_removals_that_leave_no_next_page()
