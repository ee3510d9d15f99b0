#!/usr/bin/env python3
"""Chooses other integrations, while the built server is sending their runs' matches."""
import collections, sys

sys.dont_write_bytecode = True
from harness import WIDE_LABELS, Lab, server
from long_traces import PAIRED_PEAKS


def add_runs_integrated_twice(lab, count, labels, **second_settings):
    """Returns their ids. The first integration of each has 40,000 peaks, and the second has half of those."""
    run_ids = [lab.upload(PAIRED_PEAKS, interval=1, noise=0, **labels) for _ in range(count)]
    for run_id in run_ids:
        lab.ask(run_id, noise=200, **second_settings)
    for run_id in run_ids:
        assert [lab.wait_for(run_id, number)["peak_count"] for number in [1, 2]] == [40_000, 20_000]
    return run_ids


def rows_by_integration(lab, run_ids, expression, sort, then_choose):
    def choose():
        for run_id in run_ids:
            lab.manager.ok("PUT", f"/runs/{run_id}/current", {"integration": then_choose})

    rows = lab.download(expression, sort, meanwhile=choose).splitlines()[1:]
    assert len(set(rows)) == len(rows)
    return collections.Counter(int(row.split(b",")[-1]) for row in rows)


def check_choices_change_nothing():
    lab = Lab()
    run_ids = add_runs_integrated_twice(lab, 10, labels={})
    assert rows_by_integration(lab, run_ids, "true", "", then_choose=2) == {1: 400_000}
    assert rows_by_integration(lab, run_ids, "true", "", then_choose=1) == {2: 200_000}

    # The filter and the order see each run as it was, too. They pick this one out from the other ten.
    named = add_runs_integrated_twice(lab, 1, WIDE_LABELS, skim_ratio=0.5)
    sort = "run.name,run.column,run.peak_count"
    first = "name != null and integration = 1 and noise = 0 and skim_ratio = 0.1 and peak_count = 40000"
    assert rows_by_integration(lab, named, f"run.any({first})", sort, then_choose=2) == {1: 40_000}
    second = "name != null and integration = 2 and noise = 200 and skim_ratio = 0.5 and peak_count = 20000"
    assert rows_by_integration(lab, named, f"run.any({second})", sort, then_choose=1) == {2: 20_000}
    spelled_out = "run." + first.replace(" and ", " and run.")
    assert rows_by_integration(lab, named, spelled_out, sort, then_choose=2) == {1: 40_000}


with server():
    check_choices_change_nothing()
