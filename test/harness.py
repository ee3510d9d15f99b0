"""What the scripts in test/ and slow/ share. It has no #! line, so it isn't run as a test."""
import contextlib, csv, io, json, os, subprocess, time, urllib.error, urllib.request

ADMIN_TOKEN = "the admin's token for this script"
MAX_SAMPLES, MAX_PEAKS, MAX_COUNT = 1_000_000, 50_000, 10**12
STANDARDS = [{"index": 100 * n, "time": 100 * n} for n in range(1, 1001)]

# The longest name and column, with which even one run's sheet can't fit in the socket's buffers.
WIDE_LABELS = dict.fromkeys(["name", "column"], "\N{MUSICAL SYMBOL G CLEF}" * 200)


class Client:
    def __init__(self, token):
        self.token = token

    def open(self, method, path, body=None, timeout=120, headers=None):
        """The reply, with its body still unread. A refusal raises HTTPError."""
        request = urllib.request.Request(
            os.environ["URL"] + path,
            method=method,
            data=None if body is None else json.dumps(body).encode(),
            headers={"authorization": f"Bearer {self.token}", "content-type": "application/json", **(headers or {})},
        )
        return urllib.request.urlopen(request, timeout=timeout)

    def call(self, method, path, body=None, **options):
        """The reply's status and its bytes."""
        try:
            with self.open(method, path, body, **options) as reply:
                return reply.status, reply.read()
        except urllib.error.HTTPError as refusal:
            return refusal.code, refusal.read()

    def ok(self, method, path, body=None):
        """The JSON of a reply that has to succeed."""
        status, reply = self.call(method, path, body)
        assert status < 300, (method, path, status, reply[:300])
        return json.loads(reply)


ADMIN = Client(ADMIN_TOKEN)


def wait_until(what, is_done):
    deadline = time.monotonic() + 120
    while not is_done():
        assert time.monotonic() < deadline, f"timed out waiting for {what}"
        time.sleep(0.1)


def is_up():
    try:
        return ADMIN.call("GET", "/healthz")[0] == 200
    except OSError:
        return False


@contextlib.contextmanager
def server():
    """Runs the built program until the block ends."""
    process = subprocess.Popen([os.environ["PROGRAM"]], env={**os.environ, "ADMIN_TOKEN": ADMIN_TOKEN})
    try:
        wait_until("the server", is_up)
        yield
    finally:
        process.terminate()
        process.wait()


def run_body(samples, **fields):
    return {"column": "C18-B", "interval": 0.1, "samples": samples, "standards": STANDARDS, **fields}


def rows_in(sheet):
    return csv.DictReader(io.StringIO(sheet.decode("utf-8-sig")))


class Lab:
    """A new lab, with an account of each role. A check that has its own sees no other's runs."""

    def __init__(self):
        self.id = ADMIN.ok("POST", "/labs", {"name": "QC"})["id"]
        self.instrument, self.analyst, self.manager = map(self.add_account, ["instrument", "analyst", "manager"])
        self.filter_count = 0

    def add_account(self, role):
        account = ADMIN.ok("POST", f"/labs/{self.id}/accounts", {"name": role, "role": role})
        return Client(ADMIN.ok("POST", f"/accounts/{account['id']}/token")["token"])

    def upload(self, samples, **fields):
        """The new run's id."""
        return self.instrument.ok("POST", "/runs", run_body(samples, **fields))["id"]

    def ask(self, run_id, **settings):
        """Asks for another integration, and returns its number."""
        return self.analyst.ok("POST", f"/runs/{run_id}/integrations", {"reason": "Disputed", **settings})["number"]

    def wait_for(self, run_id, number=1):
        """The integration, once it's no longer pending."""
        path = f"/runs/{run_id}/integrations/{number}"
        wait_until(path, lambda: self.analyst.ok("GET", path)["status"] != "pending")
        return self.analyst.ok("GET", path)

    def integrate(self, samples, **fields):
        """Uploads a run, and returns it once it's integrated or has failed."""
        began = time.monotonic()
        run_id = self.upload(samples, **fields)
        self.wait_for(run_id)
        run = self.instrument.ok("GET", f"/runs/{run_id}")
        print(f"{run['status']}, with {run['peak_count']} peaks, in {time.monotonic() - began:.1f} s")
        return run

    def peaks(self, run_id):
        """The first page of the run's current peaks."""
        return self.analyst.ok("GET", f"/runs/{run_id}/peaks")["items"]

    def save_filter(self, expression):
        """The path of the analyst's new filter."""
        self.filter_count += 1
        saved = self.analyst.ok("POST", "/filters", {"name": f"Filter {self.filter_count}", "expression": expression})
        return f"/filters/{saved['id']}"

    def download(self, expression, sort="", meanwhile=lambda: None):
        """The sheet's bytes. `meanwhile` runs during it, if it's too large for the socket's buffers."""
        with self.analyst.open("GET", f"{self.save_filter(expression)}/peaks.csv?sort={sort}") as reply:
            assert reply.status == 200
            beginning = reply.read(1000)
            meanwhile()
            return beginning + reply.read()
