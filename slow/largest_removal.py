#!/usr/bin/env python3
"""Removes the largest run, with retries, while others go on working. It takes minutes. After `stet build`:

    DATA=$(mktemp -d) PROGRAM=tmp/main URL=http://127.0.0.1:8080 kit/bin/with-database slow/largest_removal.py
"""
import concurrent.futures, os, sys, time

sys.dont_write_bytecode = True
sys.path.append(os.path.join(os.path.dirname(__file__), "..", "test"))
from harness import MAX_PEAKS, Lab, server


def upload_small_run(lab):
    return lab.upload([0, 0, 9000, 5000, 2500, 1000, 500, 800, 200, 100, 0], interval=0.5)


def add_large_run(lab, samples, integrations, **fields):
    run_id = lab.integrate(samples, noise=0, **fields)["id"]
    for number in [lab.ask(run_id) for _ in range(integrations - 1)]:
        assert lab.wait_for(run_id, number)["peak_count"] == MAX_PEAKS
    return run_id


def remove(lab, run_id, patience=1800):
    """The status, or None if it hung up."""
    try:
        return lab.manager.call("DELETE", f"/runs/{run_id}", timeout=patience, headers={"idempotency-key": "remove"})[0]
    except TimeoutError:
        return None


def keep_retrying(removal, lab, run_id):
    statuses = set()
    while not concurrent.futures.wait([removal], timeout=1).done:
        statuses.add(remove(lab, run_id, patience=1))
    return statuses


def check_largest_removal():
    lab, other = Lab(), Lab()
    run_id = add_large_run(lab, ([0, 1] + [0] * 18) * MAX_PEAKS, 100)

    began, slowest = time.monotonic(), 0
    with concurrent.futures.ThreadPoolExecutor() as pool:
        removal = pool.submit(remove, lab, run_id)
        retries = pool.submit(keep_retrying, removal, lab, run_id)
        while not removal.done():
            sent = time.monotonic()
            other_id = upload_small_run(other)
            other.instrument.ok("GET", "/lab")
            slowest = max(slowest, time.monotonic() - sent)
            assert other.wait_for(other_id)["peak_count"] == 2

    assert removal.result() == 204 and lab.manager.call("GET", f"/runs/{run_id}")[0] == 404
    assert slowest < 5, slowest
    assert retries.result() <= {404, 409} and remove(lab, run_id) == 404
    print(f"removed in {time.monotonic() - began:.0f} s, and the slowest upload took {slowest:.2f} s")


def check_removal_with_pending_integrations():
    lab = Lab()
    run_id = add_large_run(lab, [0, 0, 100, 0, 0, 300] * 25_000 + [0], 50, interval=1)
    for _ in range(4):
        lab.ask(run_id)

    with concurrent.futures.ThreadPoolExecutor() as pool:
        removal = pool.submit(remove, lab, run_id)
        time.sleep(2)
        sent = time.monotonic()
        small_id = upload_small_run(lab)
        lab.wait_for(small_id)
        waited = time.monotonic() - sent

    print(f"the lab's new run took {waited:.2f} s")
    assert waited < 10
    assert [peak["area"] for peak in lab.peaks(small_id)] == [9325, 225]
    assert removal.result() == 204 and lab.manager.call("GET", f"/runs/{run_id}/integrations")[0] == 404


with server():
    check_largest_removal()
    check_removal_with_pending_integrations()
