#!/usr/bin/env python3
"""Integrates the largest traces that the built server allows."""
import math, random, sys

sys.dont_write_bytecode = True
from harness import MAX_COUNT, MAX_PEAKS, MAX_SAMPLES, STANDARDS, Lab, rows_in, run_body, server
from long_traces import blank_trace, crowded_trace, dipped_trace, fused_trace, gradient_trace, noisy_trace


def expect_clear_peaks(samples, true_areas, tolerance, **fields):
    lab = Lab()
    run = lab.integrate(samples, **fields)
    assert run["peak_count"] == len(true_areas), run
    for peak, true_area in zip(lab.peaks(run["id"]), true_areas):
        assert peak["split"] == "baseline" and abs(peak["area"] / true_area - 1) < tolerance, peak


def expect_too_many_peaks(samples):
    run = Lab().integrate(samples, noise=0)
    assert (run["status"], run["failure"]) == ("failed", "too_many_peaks"), run


def check_clear_peaks():
    expect_clear_peaks(noisy_trace(), [100_000 * 20 * math.sqrt(math.tau) * 0.1] * 500, 0.01)
    expect_clear_peaks(gradient_trace(), [701_856] * 100, 0.03)
    expect_clear_peaks(dipped_trace(), [26_612, 79_835, 79_835] * 555, 0.03, interval=0.5)


def check_estimated_noise():
    """It has to cover the widest swing of a million samples. Its windows grow the most at the shortest interval."""
    for interval, averaged in [(1 / 80, 80), (2, 1), (1e-6, 10_000)]:
        blank = Lab().integrate(blank_trace(averaged), interval=interval)
        assert blank["peak_count"] == 0, blank


def check_most_peaks():
    # Half of these have a parent, for the database's rules to check.
    with_riders = [0, 500, 1000, 300, 60, 99, 20, 10, 5, 0] * (MAX_PEAKS // 2)
    for samples in [crowded_trace(), with_riders]:
        run = Lab().integrate(samples, noise=0)
        assert run["peak_count"] == MAX_PEAKS, run
    expect_too_many_peaks([0, 1, 0] * (MAX_PEAKS + 1))


def check_slowest_trace():
    """No string lies along the signal, under any of its tops."""
    rough = random.Random(3)
    expect_too_many_peaks([round(rough.gauss(0, 1000)) for _ in range(MAX_SAMPLES)])


def check_too_many_samples():
    assert Lab().instrument.call("POST", "/runs", run_body([0] * (MAX_SAMPLES + 1)))[0] == 400


def check_widest_rider():
    """It's a triangle on a straight tail."""
    lab, half = Lab(), MAX_SAMPLES // 2 - 2
    tail = [20_000 * (2 * half - at) + 100_000 * (half - abs(at - half)) for at in range(2 * half + 1)]
    _, rider = lab.peaks(lab.integrate([0, MAX_COUNT] + tail, noise=0, interval=1e-4)["id"])
    assert (rider["split"], rider["height"], rider["tailing"]) == ("skim", 100_000 * half, 1), rider


def check_longest_group():
    lab = Lab()
    samples, true_area = fused_trace()
    run = lab.integrate(samples)
    assert run["peak_count"] == 1700, run
    areas = [float(row["area"]) for row in rows_in(lab.download(f"run_id = {run['id']} and split = \"drop\""))]
    assert len(areas) == 1700 and abs(sum(areas) / true_area - 1) < 0.01, sum(areas)


def check_longest_blank():
    lab = Lab()
    background = [-MAX_COUNT + at % 7 for at in range(MAX_SAMPLES)]
    samples = [level + MAX_COUNT * (at % 2000 == 1000) for at, level in enumerate(background)]
    run_id, blank = (lab.integrate(trace, noise=7)["id"] for trace in [samples, background])
    trace = lab.instrument.ok("GET", f"/runs/{run_id}/trace")
    assert trace == {"interval": 0.1, "samples": samples, "standards": STANDARDS}

    number = lab.ask(run_id, blank=blank, **{"from": 200, "to": 1e300})
    assert lab.wait_for(run_id, number)["noise"] == 4
    lab.manager.ok("PUT", f"/runs/{run_id}/current", {"integration": number})
    spikes = [(at, MAX_COUNT) for at in range(3000, MAX_SAMPLES, 2000)]
    assert [(peak["apex"], peak["height"]) for peak in lab.peaks(run_id)] == spikes


with server():
    check_clear_peaks()
    check_estimated_noise()
    check_most_peaks()
    check_slowest_trace()
    check_too_many_samples()
    check_widest_rider()
    check_longest_group()
    check_longest_blank()
