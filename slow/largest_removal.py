#!/usr/bin/env python3
"""Removes the largest run, with retries, while others go on working. It takes minutes. After `stet build`:

    DATA=$(mktemp -d) PROGRAM=tmp/main URL=http://127.0.0.1:8080 kit/bin/with-database slow/largest_removal.py
"""
import concurrent.futures, os, subprocess, sys, time, urllib.error, urllib.request

sys.dont_write_bytecode = True
sys.path.append(os.path.join(os.path.dirname(__file__), "..", "test"))
from largest import (
    ADMIN_TOKEN, MAX_PEAKS, add_account, ask, call, integrate, is_up, ok, upload, wait_for, wait_for_integration,
)

SMALL = upload([0, 0, 9000, 5000, 2500, 1000, 500, 800, 200, 100, 0], interval=0.5)


def remove(manager, run_id, patience=1800):
    """The status, or None if it hung up."""
    headers = {"authorization": f"Bearer {manager}", "idempotency-key": "remove"}
    request = urllib.request.Request(f"{os.environ['URL']}/runs/{run_id}", method="DELETE", headers=headers)
    try:
        with urllib.request.urlopen(request, timeout=patience) as reply:
            return reply.status
    except urllib.error.HTTPError as refusal:
        return refusal.code
    except TimeoutError:
        return None


def keep_retrying(removal, manager, run_id):
    statuses = set()
    while not concurrent.futures.wait([removal], timeout=1).done:
        statuses.add(remove(manager, run_id, patience=1))
    return statuses


def add_large_run(lab, manager, samples, integrations, **settings):
    run_id = integrate(add_account(lab, "instrument"), samples, noise=0, **settings)["id"]
    for number in [ask(manager, run_id) for _ in range(integrations - 1)]:
        assert wait_for_integration(manager, run_id, number)["peak_count"] == MAX_PEAKS
    return run_id


def check_largest_removal():
    lab, other_lab = (ok(ADMIN_TOKEN, "POST", "/labs", {"name": name})["id"] for name in ["QC", "Other"])
    manager, other = add_account(lab, "manager"), add_account(other_lab, "instrument")
    run_id = add_large_run(lab, manager, ([0, 1] + [0] * 18) * MAX_PEAKS, 100)

    began, slowest = time.monotonic(), 0
    with concurrent.futures.ThreadPoolExecutor() as pool:
        removal = pool.submit(remove, manager, run_id)
        retries = pool.submit(keep_retrying, removal, manager, run_id)
        while not removal.done():
            sent = time.monotonic()
            other_id = ok(other, "POST", "/runs", SMALL)["id"]
            ok(other, "GET", "/lab")
            slowest = max(slowest, time.monotonic() - sent)
            assert wait_for_integration(other, other_id, 1)["peak_count"] == 2

    assert removal.result() == 204 and call(manager, "GET", f"/runs/{run_id}")[0] == 404
    assert slowest < 5, slowest
    assert retries.result() <= {404, 409} and remove(manager, run_id) == 404
    print(f"removed in {time.monotonic() - began:.0f} s, and the slowest upload took {slowest:.2f} s")


def check_removal_with_pending_integrations():
    lab = ok(ADMIN_TOKEN, "POST", "/labs", {"name": "Busy"})["id"]
    manager, instrument = add_account(lab, "manager"), add_account(lab, "instrument")
    run_id = add_large_run(lab, manager, [0, 0, 100, 0, 0, 300] * 25_000 + [0], 50, interval=1)
    for _ in range(4):
        ask(manager, run_id)

    with concurrent.futures.ThreadPoolExecutor() as pool:
        removal = pool.submit(remove, manager, run_id)
        time.sleep(2)
        sent = time.monotonic()
        small_id = ok(instrument, "POST", "/runs", SMALL)["id"]
        wait_for_integration(manager, small_id, 1)
        waited = time.monotonic() - sent

    print(f"the lab's new run took {waited:.2f} s")
    assert waited < 10
    assert [peak["area"] for peak in ok(manager, "GET", f"/runs/{small_id}/peaks")["items"]] == [9325, 225]
    assert removal.result() == 204 and call(manager, "GET", f"/runs/{run_id}/integrations")[0] == 404


if __name__ == "__main__":
    server = subprocess.Popen([os.environ["PROGRAM"]], env={**os.environ, "ADMIN_TOKEN": ADMIN_TOKEN})
    try:
        wait_for("the server", is_up)
        check_largest_removal()
        check_removal_with_pending_integrations()
    finally:
        server.terminate()
        server.wait()
