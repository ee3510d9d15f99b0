#!/usr/bin/env python3
"""Removes runs from the built server while it's sending their matches."""
import collections, http.client, os, subprocess, sys, urllib.request

sys.dont_write_bytecode = True
from largest import ADMIN_TOKEN, WIDE, add_account, call, is_up, ok, upload, wait_for, wait_for_integration

SAMPLES, PEAKS = [0, 0, 100, 0, 0, 300] * 20_000 + [0], 40_000
BROKE_OFF = "broke off"


class Lab:
    def __init__(self, run_count, **labels):
        lab = ok(ADMIN_TOKEN, "POST", "/labs", {"name": "QC"})["id"]
        instrument, self.analyst, self.manager = (add_account(lab, role) for role in ["instrument", "analyst", "manager"])
        body = upload(SAMPLES, interval=1, noise=0, **labels)
        self.run_ids = [ok(instrument, "POST", "/runs", body)["id"] for _ in range(run_count)]
        for run_id in self.run_ids:
            assert wait_for_integration(self.analyst, run_id, 1)["peak_count"] == PEAKS
        self.filter_id = ok(self.analyst, "POST", "/filters", {"name": "all", "expression": "true"})["id"]

    def download(self, sort, then_remove=None):
        """Counts each run's rows. The sheet can't fit in the socket's buffers."""
        url = f"{os.environ['URL']}/filters/{self.filter_id}/peaks.csv?sort={sort}"
        request = urllib.request.Request(url, headers={"authorization": f"Bearer {self.analyst}"})
        with urllib.request.urlopen(request, timeout=120) as reply:
            sheet = reply.read(1000)
            if then_remove:
                assert call(self.manager, "DELETE", f"/runs/{then_remove}")[0] == 204
                self.run_ids.remove(then_remove)
            try:
                sheet += reply.read()
            except (http.client.IncompleteRead, ConnectionResetError):
                return BROKE_OFF
        return collections.Counter(int(row.split(b",")[2]) for row in sheet.splitlines()[1:])

    def remaining(self):
        return {run_id: PEAKS for run_id in self.run_ids}


def check_removals_during_downloads():
    lab = Lab(10)
    assert lab.download("area", then_remove=lab.run_ids[0]) == BROKE_OFF
    counts = lab.download("area")
    assert counts == lab.remaining() and sum(counts.values()) == 360_000

    # It goes on if it hadn't reached that run.
    assert lab.download("", then_remove=lab.run_ids[-1]) == lab.remaining()

    # The first is under keys that are too long to go on from, and the last leaves no rows to read.
    lab = Lab(2, name=WIDE, column=WIDE)
    assert lab.download("run.name,run.column", then_remove=lab.run_ids[0]) == BROKE_OFF
    assert lab.download("run.name,run.column") == lab.remaining()
    assert lab.download("", then_remove=lab.run_ids[0]) == BROKE_OFF


if __name__ == "__main__":
    server = subprocess.Popen([os.environ["PROGRAM"]], env={**os.environ, "ADMIN_TOKEN": ADMIN_TOKEN})
    try:
        wait_for("the server", is_up)
        check_removals_during_downloads()
    finally:
        server.terminate()
        server.wait()
