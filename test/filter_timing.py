"""Times filters that say `run.` many times, for test/filters.py and slow/many_runs.py."""
import random, time

from harness import STANDARDS, Lab, rows_in


class BatchLab(Lab):
    """Run k is named "Batch k.", and has 50 peaks whose areas count up from 100 + 50k."""

    def __init__(self, run_count):
        super().__init__()
        self.run_ids = []
        for k in range(run_count):
            samples = [level for j in range(50) for level in [0, 0, 100 + 50 * k + j]] + [0, 0]
            self.run_ids.append(self.upload(samples, interval=1, noise=0, name=f"Batch {k}.", standards=STANDARDS[:2]))
        for run_id in self.run_ids:
            assert self.wait_for(run_id)["peak_count"] == 50

    def check_first_page(self, expression):
        path = f"{self.save_filter(expression)}/peaks?sort=-area"

        # It has three tries, since other scripts share the machine.
        assert any(timed(lambda: self.analyst.ok("GET", path))[1] < 2 for _ in range(3)), f"slow: {expression}"

    def check(self, expression, areas):
        self.check_first_page(expression)
        sheet, seconds = timed(lambda: self.download(expression, "-area"))
        assert [int(row["area"]) for row in rows_in(sheet)] == areas, expression
        print(f"{len(areas)} rows in {seconds:.1f} s")
        return sheet, seconds


def timed(work):
    """Its result, and the seconds that it took."""
    began = time.monotonic()
    return work(), time.monotonic() - began


def check_48_runs(lab):
    """Returns how many times as long `!=` takes to download as `not in`."""
    named, everything = lab.run_ids[:48], list(range(99 + 50 * len(lab.run_ids), 99, -1))
    once = lab.check(f"run.id not in ({', '.join(map(str, named))})", everything[:-2400])
    often = lab.check(" and ".join(f"run.id != {run_id}" for run_id in named), everything[:-2400])
    assert often[0] == once[0]

    lab.check(" or ".join(f'run.name contains "Batch {k}."' for k in range(48)), everything[-2400:])
    lab.check(
        " and ".join(f"(run.id != {run_id} or number > 1)" for run_id in named),
        [area for area in everything if area >= 2500 or area % 50],
    )
    return often[1] / once[1]


def drawn_filter(rng, mentions):
    """Any mix of a run's columns and a peak's, which says `run.` this many times."""
    if mentions == 1:
        n = rng.randrange(50)
        of_run = rng.choice([
            f"run.id != {n}", f"run.id in ({n}, {2 * n})", f'run.name contains "{n}."', "run.blank = null",
            "run.id > number", f"run.any(noise = 0 and ^area > {100 * n})",
        ])
        return rng.choice([of_run, f"({of_run} or number > {n})", f"({of_run} and area > {n})"])
    left = rng.randint(mentions // 3 or 1, mentions // 2)
    joined = f"{drawn_filter(rng, left)} {rng.choice(['and', 'or'])} {drawn_filter(rng, mentions - left)}"
    return rng.choice([f"({joined})", f"not ({joined})"])


def check_drawn_filters(lab):
    rng = random.Random(1)
    for mentions in [5, 10, 20, 30] + [50] * 8:
        lab.check_first_page(drawn_filter(rng, mentions))
