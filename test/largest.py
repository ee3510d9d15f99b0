#!/usr/bin/env python3
"""Runs the built server on the largest inputs that it allows."""
import collections, csv, io, itertools, json, math, os, random, subprocess, time, urllib.error, urllib.request

ADMIN_TOKEN = "the admin's token for this script"
MAX_SAMPLES, MAX_PEAKS, MAX_COUNT = 1_000_000, 50_000, 10**12
STANDARDS = [{"index": 100 * n, "time": 100 * n} for n in range(1, 1001)]
WIDE = "\N{MUSICAL SYMBOL G CLEF}" * 200  # So that a sheet can't fit in the socket's buffers.


def call(token, method, path, body=None):
    request = urllib.request.Request(
        os.environ["URL"] + path,
        method=method,
        data=None if body is None else json.dumps(body).encode(),
        headers={"authorization": f"Bearer {token}", "content-type": "application/json"},
    )
    try:
        with urllib.request.urlopen(request, timeout=120) as reply:
            return reply.status, reply.read()
    except urllib.error.HTTPError as refusal:
        return refusal.code, refusal.read()


def ok(token, method, path, body=None):
    status, reply = call(token, method, path, body)
    assert status < 300, (method, path, status, reply[:300])
    return json.loads(reply)


def wait_for(what, attempt):
    deadline = time.monotonic() + 120
    while time.monotonic() < deadline:
        if result := attempt():
            return result
        time.sleep(0.1)
    raise AssertionError(f"timed out waiting for {what}")


def is_up():
    try:
        return call(ADMIN_TOKEN, "GET", "/healthz")[0] == 200
    except OSError:
        return False


def add_account(lab, role):
    account = ok(ADMIN_TOKEN, "POST", f"/labs/{lab}/accounts", {"name": role, "role": role})
    return ok(ADMIN_TOKEN, "POST", f"/accounts/{account['id']}/token")["token"]


def upload(samples, **more):
    return {"column": "C18-B", "interval": 0.1, "samples": samples, "standards": STANDARDS, **more}


def integrate(instrument, samples, **more):
    began = time.monotonic()
    path = f"/runs/{ok(instrument, 'POST', '/runs', upload(samples, **more))['id']}"
    wait_for(path, lambda: ok(instrument, "GET", path)["status"] != "pending")
    run = ok(instrument, "GET", path)
    print(f"{run['status']}, with {run['peak_count']} peaks, in {time.monotonic() - began:.1f} s")
    return run


def noisy_trace():
    """A Gaussian every 2,000 samples, on a slow wave, in the widest numbers that are allowed."""
    noise = random.Random(1)
    return [
        round(
            -MAX_COUNT + 100_000 + 20_000 * math.sin(at / 50_000)
            + 100_000 * math.exp(-0.5 * ((at % 2000 - 1000) / 20) ** 2)
            + noise.gauss(0, 30)
        )
        for at in range(MAX_SAMPLES)
    ]


def gradient_trace():
    """A hundred gradients, each with two dips and a peak that has a shoulder."""
    bells = [(30, 1.5, -5000), (290, 1.5, -5000), (300, 2, 100_000), (307, 4, 20_000)]
    one_run = [
        1000 + max(0, min(5 * (time - 60), 3000, 150 * (800 - time)))
        + sum(height * math.exp(-0.5 * ((time - center) / width) ** 2) for center, width, height in bells)
        for time in (at / 10 for at in range(MAX_SAMPLES // 100))
    ]
    noise = random.Random(2)
    return [round(level + noise.gauss(0, 10)) for level in one_run * 100]


def fused_trace():
    """One group of 1,700 peaks that are 35 s wide and 50 s apart, and its true area."""
    rng, width = random.Random(4), 150
    levels, area = [1000 + rng.gauss(0, 10) for _ in range(MAX_SAMPLES)], 0
    for center in range(75_000, 925_000, 500):
        height = rng.uniform(30_000, 60_000)
        area += height * width * math.sqrt(math.tau) * 0.1
        for at in range(center - 6 * width, center + 6 * width):
            levels[at] += height * math.exp(-0.5 * ((at - center) / width) ** 2)
    return [round(level) for level in levels], area


def dipped_trace():
    """555 times over, a clear peak and then two close ones with a dip between them."""
    bells = [(300, 5, 5000), (450, 15, 5000), (498, 15, 5000), (473, 3, -5000)]
    one_run = [
        sum(height * 2 ** (-4 * ((at / 2 - center) / width) ** 2) for center, width, height in bells)
        for at in range(1800)
    ]
    return [round(500 + at / 2 + one_run[at % 1800]) for at in range(555 * 1800)]


def blank_trace(averaged):
    """Nothing but noise with a deviation of 20, which is a moving average of this many draws."""
    rng = random.Random(5)
    sums = list(itertools.accumulate(rng.gauss(0, 20) for _ in range(MAX_SAMPLES + averaged)))
    return [round((sums[at + averaged] - sums[at]) / math.sqrt(averaged)) for at in range(MAX_SAMPLES)]


def check_everything():
    wait_for("the server", is_up)
    lab = ok(ADMIN_TOKEN, "POST", "/labs", {"name": "QC"})["id"]
    instrument, manager = add_account(lab, "instrument"), add_account(lab, "manager")

    noisy = integrate(instrument, noisy_trace())
    assert noisy["peak_count"] == 500, noisy
    true_area = 100_000 * 20 * math.sqrt(math.tau) * 0.1
    for peak in ok(manager, "GET", f"/runs/{noisy['id']}/peaks")["items"]:
        assert peak["split"] == "baseline" and abs(peak["area"] / true_area - 1) < 0.01, peak

    # The estimated noise has to cover the widest swing of a million samples. Its windows grow
    # the most at the shortest interval.
    for interval, averaged in [(1 / 80, 80), (2, 1), (1e-6, 10_000)]:
        blank = integrate(instrument, blank_trace(averaged), interval=interval)
        assert blank["peak_count"] == 0, blank

    # The most peaks, all fused and as tall as can be, and then one too many.
    crowded = [-MAX_COUNT] + ([MAX_COUNT] + [0] * 18) * MAX_PEAKS + [-MAX_COUNT]
    fullest = integrate(instrument, crowded, noise=0)
    assert fullest["peak_count"] == MAX_PEAKS, fullest
    overfull = integrate(instrument, [0, 1, 0] * (MAX_PEAKS + 1), noise=0)
    assert (overfull["status"], overfull["failure"]) == ("failed", "too_many_peaks"), overfull

    # The slowest kind of trace, where no string lies along the signal under any top.
    rough = random.Random(3)
    static = integrate(instrument, [round(rough.gauss(0, 1000)) for _ in range(MAX_SAMPLES)], noise=0)
    assert (static["status"], static["failure"]) == ("failed", "too_many_peaks"), static
    assert call(instrument, "POST", "/runs", upload([0] * (MAX_SAMPLES + 1)))[0] == 400

    # The most comparisons that a filter may have.
    expression = " or ".join(f"number = {n}" for n in range(1, 500))
    longest = ok(manager, "POST", "/filters", {"name": "longest", "expression": expression})["id"]
    assert len(ok(manager, "GET", f"/filters/{longest}/peaks?sort=-area")["items"]) == 998
    checked = ok(manager, "GET", f"/filters/{longest}/runs/{fullest['id']}")["items"]
    assert sum(item["matches"] for item in checked) == 499
    for nested in ["(" * 4990 + "true" + ")" * 4990, "run.any(" + "^run.any(" * 900 + ")" * 901]:
        assert call(manager, "POST", "/filters", {"name": "deep", "expression": nested})[0] == 400

    everything = ok(manager, "POST", "/filters", {"name": "all", "expression": "true"})["id"]
    longest_sort = f"/filters/{everything}/peaks?sort=" + ",".join(["-retention_index"] * 499)
    after = ok(manager, "GET", longest_sort)["next"]
    assert len(ok(manager, "GET", f"{longest_sort}&after={after}")["items"]) == 1000

    status, sheet = call(manager, "GET", f"/filters/{everything}/peaks.csv?sort=-area")
    assert status == 200, sheet[:300]
    areas = [float(row["area"]) for row in csv.DictReader(io.StringIO(sheet.decode("utf-8-sig")))]
    assert len(areas) == 500 + MAX_PEAKS and areas == sorted(areas, reverse=True)

    # A run that's integrated during a download is left out of it.
    url = f"{os.environ['URL']}/filters/{everything}/peaks.csv"
    request = urllib.request.Request(url, headers={"authorization": f"Bearer {manager}"})
    integrate(instrument, crowded, noise=0, name=WIDE, column=WIDE)
    with urllib.request.urlopen(request, timeout=120) as download:
        integrate(instrument, [0, 1, 0])
        assert download.read().count(b"\n") == 1 + 500 + 2 * MAX_PEAKS

    gradients = integrate(instrument, gradient_trace())
    assert gradients["peak_count"] == 100, gradients
    for peak in ok(manager, "GET", f"/runs/{gradients['id']}/peaks")["items"]:
        assert peak["split"] == "baseline" and abs(peak["area"] / 701_856 - 1) < 0.03, peak

    # The most peaks again, and half of them with a parent for the database's rules to check.
    ridden = integrate(instrument, [0, 500, 1000, 300, 60, 99, 20, 10, 5, 0] * (MAX_PEAKS // 2), noise=0)
    assert ridden["peak_count"] == MAX_PEAKS, ridden

    # The widest rider: a triangle on a straight tail.
    half = MAX_SAMPLES // 2 - 2
    tail = [20_000 * (2 * half - at) + 100_000 * (half - abs(at - half)) for at in range(2 * half + 1)]
    widest = integrate(instrument, [0, MAX_COUNT] + tail, noise=0, interval=1e-4)
    _, rider = ok(manager, "GET", f"/runs/{widest['id']}/peaks")["items"]
    assert (rider["split"], rider["height"], rider["tailing"]) == ("skim", 100_000 * half, 1), rider

    samples, true_area = fused_trace()
    fused = integrate(instrument, samples)
    assert fused["peak_count"] == 1700, fused
    its_peaks = {"name": "fused", "expression": f"run_id = {fused['id']} and split = \"drop\""}
    _, sheet = call(manager, "GET", f"/filters/{ok(manager, 'POST', '/filters', its_peaks)['id']}/peaks.csv")
    areas = [float(row["area"]) for row in csv.DictReader(io.StringIO(sheet.decode("utf-8-sig")))]
    assert len(areas) == 1700 and abs(sum(areas) / true_area - 1) < 0.01, sum(areas)

    dipped = integrate(instrument, dipped_trace(), interval=0.5)
    assert dipped["peak_count"] == 3 * 555, dipped
    for peak in ok(manager, "GET", f"/runs/{dipped['id']}/peaks")["items"]:
        true_area = 26_612 if peak["number"] % 3 == 1 else 79_835
        assert peak["split"] == "baseline" and abs(peak["area"] / true_area - 1) < 0.03, peak


def wait_for_integration(token, run_id, number):
    path = f"/runs/{run_id}/integrations/{number}"
    wait_for(path, lambda: ok(token, "GET", path)["status"] != "pending")
    return ok(token, "GET", path)


def ask(token, run_id, **settings):
    return ok(token, "POST", f"/runs/{run_id}/integrations", {"reason": "Disputed", **settings})["number"]


def check_longest_integration():
    lab = ok(ADMIN_TOKEN, "POST", "/labs", {"name": "Blanks"})["id"]
    instrument, manager = add_account(lab, "instrument"), add_account(lab, "manager")
    background = [-MAX_COUNT + at % 7 for at in range(MAX_SAMPLES)]
    samples = [level + MAX_COUNT * (at % 2000 == 1000) for at, level in enumerate(background)]
    run_id, blank = (integrate(instrument, trace, noise=7)["id"] for trace in [samples, background])
    trace = ok(instrument, "GET", f"/runs/{run_id}/trace")
    assert trace == {"interval": 0.1, "samples": samples, "standards": STANDARDS}

    number = ask(manager, run_id, blank=blank, **{"from": 200, "to": 1e300})
    assert wait_for_integration(manager, run_id, number)["noise"] == 4
    ok(manager, "PUT", f"/runs/{run_id}/current", {"integration": number})
    peaks = ok(manager, "GET", f"/runs/{run_id}/peaks")["items"]
    assert [(peak["apex"], peak["height"]) for peak in peaks] == [(at, MAX_COUNT) for at in range(3000, MAX_SAMPLES, 2000)]


def check_choices_during_downloads():
    lab = ok(ADMIN_TOKEN, "POST", "/labs", {"name": "Downloads"})["id"]
    instrument, analyst, manager = (add_account(lab, role) for role in ["instrument", "analyst", "manager"])
    samples = [0, 0, 100, 0, 0, 300] * 20_000 + [0]
    run_ids = [ok(instrument, "POST", "/runs", upload(samples, interval=1, noise=0))["id"] for _ in range(10)]
    for run_id in run_ids:
        ask(analyst, run_id, noise=200)
    for run_id in run_ids:
        assert [wait_for_integration(analyst, run_id, n)["peak_count"] for n in [1, 2]] == [40_000, 20_000]

    def download(expression, sort, then_choose):
        """Counts each integration's rows. The sheet can't fit in the socket's buffers."""
        saved = ok(analyst, "POST", "/filters", {"name": f"{expression} {then_choose}", "expression": expression})
        url = f"{os.environ['URL']}/filters/{saved['id']}/peaks.csv?sort={sort}"
        request = urllib.request.Request(url, headers={"authorization": f"Bearer {analyst}"})
        with urllib.request.urlopen(request, timeout=120) as reply:
            sheet = reply.read(1000)
            for run_id in run_ids:
                ok(manager, "PUT", f"/runs/{run_id}/current", {"integration": then_choose})
            rows = (sheet + reply.read()).splitlines()[1:]
        assert len(set(rows)) == len(rows)
        return collections.Counter(int(row.split(b",")[-1]) for row in rows)

    assert download("true", "", then_choose=2) == {1: 400_000}
    assert download("true", "", then_choose=1) == {2: 200_000}

    # The filter and the order see each run as it was, too.
    run_ids = [integrate(instrument, samples, interval=1, noise=0, name=WIDE, column=WIDE)["id"]]
    wait_for_integration(analyst, run_ids[0], ask(analyst, run_ids[0], noise=200, skim_ratio=0.5))
    sort = "run.name,run.column,run.peak_count"
    first = "integration = 1 and noise = 0 and skim_ratio = 0.1 and peak_count = 40000"
    assert download(f"run.any(name != null and {first})", sort, then_choose=2) == {1: 40_000}
    second = "integration = 2 and noise = 200 and skim_ratio = 0.5 and peak_count = 20000"
    assert download(f"run.any(name != null and {second})", sort, then_choose=1) == {2: 20_000}
    spelled_out = f"run.name != null and {first}".replace(" and ", " and run.")
    assert download(spelled_out, sort, then_choose=2) == {1: 40_000}


if __name__ == "__main__":
    server = subprocess.Popen([os.environ["PROGRAM"]], env={**os.environ, "ADMIN_TOKEN": ADMIN_TOKEN})
    try:
        check_everything()
        check_longest_integration()
        check_choices_during_downloads()
    finally:
        server.terminate()
        server.wait()
