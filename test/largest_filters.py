#!/usr/bin/env python3
"""Runs the largest filters and orders on the built server, and downloads the fullest runs."""
import sys

sys.dont_write_bytecode = True
from harness import MAX_PEAKS, WIDE_LABELS, Lab, rows_in, server
from long_traces import crowded_trace, noisy_trace


class FullLab(Lab):
    """It has a run of 500 peaks, and one with as many as are allowed."""

    def __init__(self):
        super().__init__()
        self.integrate(noisy_trace())
        self.fullest = self.integrate(crowded_trace(), noise=0)["id"]


def check_most_comparisons(lab):
    # The sort key makes 500.
    path = lab.save_filter(" or ".join(f"number = {n}" for n in range(1, 500)))
    assert len(lab.analyst.ok("GET", f"{path}/peaks?sort=-area")["items"]) == 998
    checked = lab.analyst.ok("GET", f"{path}/runs/{lab.fullest}")["items"]
    assert sum(item["matches"] for item in checked) == 499


def check_deepest_nesting(lab):
    for nested in ["(" * 4990 + "true" + ")" * 4990, "run.any(" + "^run.any(" * 900 + ")" * 901]:
        assert lab.analyst.call("POST", "/filters", {"name": "deep", "expression": nested})[0] == 400


def check_longest_sort(lab):
    path = f"{lab.save_filter('true')}/peaks?sort=" + ",".join(["-retention_index"] * 499)
    after = lab.analyst.ok("GET", path)["next"]
    assert len(lab.analyst.ok("GET", f"{path}&after={after}")["items"]) == 1000


def check_sorted_sheet(lab):
    areas = [float(row["area"]) for row in rows_in(lab.download("true", "-area"))]
    assert len(areas) == 500 + MAX_PEAKS and areas == sorted(areas, reverse=True)


def check_new_run_is_left_out_of_download():
    lab = FullLab()
    lab.integrate(crowded_trace(), noise=0, **WIDE_LABELS)
    sheet = lab.download("true", meanwhile=lambda: lab.integrate([0, 1, 0]))
    assert sheet.count(b"\n") == 1 + 500 + 2 * MAX_PEAKS


with server():
    check_new_run_is_left_out_of_download()

    # These change no run, so they can share a lab.
    full = FullLab()
    check_most_comparisons(full)
    check_deepest_nesting(full)
    check_longest_sort(full)
    check_sorted_sheet(full)
