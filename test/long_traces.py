"""Long traces, for the scripts to upload."""
import itertools, math, random

from harness import MAX_COUNT, MAX_PEAKS, MAX_SAMPLES

PAIRED_PEAKS = [0, 0, 100, 0, 0, 300] * 20_000 + [0]  # It has 40,000, and a noise of 200 hides half of them.


def crowded_trace():
    """The most peaks, all fused and as tall as can be."""
    return [-MAX_COUNT] + ([MAX_COUNT] + [0] * 18) * MAX_PEAKS + [-MAX_COUNT]


def noisy_trace():
    """A Gaussian every 2,000 samples, on a slow wave, in the widest numbers that are allowed."""
    noise = random.Random(1)
    return [
        round(
            -MAX_COUNT + 100_000 + 20_000 * math.sin(at / 50_000)
            + 100_000 * math.exp(-0.5 * ((at % 2000 - 1000) / 20) ** 2)
            + noise.gauss(0, 30)
        )
        for at in range(MAX_SAMPLES)
    ]


def gradient_trace():
    """A hundred gradients, each with two dips and a peak that has a shoulder."""
    bells = [(30, 1.5, -5000), (290, 1.5, -5000), (300, 2, 100_000), (307, 4, 20_000)]
    one_run = [
        1000 + max(0, min(5 * (time - 60), 3000, 150 * (800 - time)))
        + sum(height * math.exp(-0.5 * ((time - center) / width) ** 2) for center, width, height in bells)
        for time in (at / 10 for at in range(MAX_SAMPLES // 100))
    ]
    noise = random.Random(2)
    return [round(level + noise.gauss(0, 10)) for level in one_run * 100]


def fused_trace():
    """One group of 1,700 peaks that are 35 s wide and 50 s apart, and its true area."""
    rng, width = random.Random(4), 150
    levels, area = [1000 + rng.gauss(0, 10) for _ in range(MAX_SAMPLES)], 0
    for center in range(75_000, 925_000, 500):
        height = rng.uniform(30_000, 60_000)
        area += height * width * math.sqrt(math.tau) * 0.1
        for at in range(center - 6 * width, center + 6 * width):
            levels[at] += height * math.exp(-0.5 * ((at - center) / width) ** 2)
    return [round(level) for level in levels], area


def dipped_trace():
    """555 times over, a clear peak and then two close ones with a dip between them."""
    bells = [(300, 5, 5000), (450, 15, 5000), (498, 15, 5000), (473, 3, -5000)]
    one_run = [
        sum(height * 2 ** (-4 * ((at / 2 - center) / width) ** 2) for center, width, height in bells)
        for at in range(1800)
    ]
    return [round(500 + at / 2 + one_run[at % 1800]) for at in range(555 * 1800)]


def blank_trace(averaged):
    """Nothing but noise with a deviation of 20, which is a moving average of this many draws."""
    rng = random.Random(5)
    sums = list(itertools.accumulate(rng.gauss(0, 20) for _ in range(MAX_SAMPLES + averaged)))
    return [round((sums[at + averaged] - sums[at]) / math.sqrt(averaged)) for at in range(MAX_SAMPLES)]
