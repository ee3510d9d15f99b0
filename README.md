# Saved Peak Queries

An HTTP service on Postgres for chromatography labs. Instruments upload traces. In the background it finds their peaks, and splits each fused pair by a perpendicular drop or a tangent skim, as the lab's height ratio says. Analysts save filters on the peaks, rerun them as runs arrive, and download the matches. [NOTES.md](NOTES.md) has the finer rules.

## Running it

    stet build
    export ADMIN_TOKEN=$(openssl rand -hex 16)
    kit/bin/with-database tmp/main &

That serves http://127.0.0.1:8080 on a development database, and needs Postgres 14 or later to be installed. For a database of your own, set `DATABASE_URL` and run the program by itself. `HOST` and `PORT` say where it listens, and `HOSTS` lists the names that it answers to.

Once it's listening, set up a lab, upload a run, and save a filter:

    api() {  # api TOKEN PATH [JSON]
      curl -s "127.0.0.1:8080$2" -H "Authorization: Bearer $1" ${3:+-H "Content-Type: application/json" -d "$3"}
    }
    api $ADMIN_TOKEN /labs '{"name": "QC", "skim_ratio": 0.1}'
    api $ADMIN_TOKEN /labs/1/accounts '{"name": "HPLC 1", "role": "instrument"}'
    api $ADMIN_TOKEN /labs/1/accounts '{"name": "Ann", "role": "analyst"}'
    HPLC=$(api $ADMIN_TOKEN /accounts/1/token '{}' | cut -d'"' -f4)
    ANN=$(api $ADMIN_TOKEN /accounts/2/token '{}' | cut -d'"' -f4)

    api $HPLC /runs '{"name": "Batch 7", "column": "C18-B", "interval": 0.5,
      "samples": [0, 0, 9000, 5000, 2500, 1000, 500, 800, 200, 100, 0],
      "standards": [{"index": 800, "time": 0.5}, {"index": 900, "time": 4.5}]}'
    api $ANN /filters '{"name": "Tailing",
      "expression": "area >= 5000 and tailing > 1.8 and run.column = \"C18-B\""}'
    sleep 1
    api $ANN /runs/1/peaks
    api $ANN '/filters/1/peaks?sort=-area'
    api $ANN /filters/1/peaks.csv

## Routes

| Route | Who | What |
|-|-|-|
| `POST /labs` | admin | Adds a lab: `name`, and `skim_ratio` (0 to 1 with four places at most, 0.1 by default) |
| `POST /labs/:id/accounts` | admin | Adds an account: `name`, and a `role` of `instrument`, `analyst` or `manager` |
| `POST /accounts/:id/token` | admin | Gives the account a new token, and ends its last |
| `GET /lab` | anyone in the lab | Its name and ratio |
| `PUT /lab` | manager | Sets `skim_ratio`. A manager is an analyst too |
| `POST /runs` | instrument | Uploads a run, and answers 202. With an `Idempotency-Key` header, a retry is stored once |
| `GET /runs`, `GET /runs/:id` | anyone in the lab | Runs, newest first. `status` is `pending`, `integrated` or `failed` |
| `GET /runs/:id/peaks` | anyone in the lab | A run's peaks |
| `POST /filters`, `PUT /filters/:id` | analyst | Saves a `name` and an `expression` |
| `GET /filters`, `GET /filters/:id`, `DELETE /filters/:id` | analyst | Their own filters |
| `GET /filters/:id/peaks` | analyst | The matches, in the order of `?sort=-area,run.column` |
| `GET /filters/:id/peaks.csv` | analyst | All of them as a spreadsheet, with the same `sort` |
| `GET /filters/:id/runs/:run_id` | analyst | Each peak of one run, and whether it `matches`, worked out in memory |

A list has `items`, and `next` if there are more. It takes `?limit=` (1,000 at most), and `?after=` with the previous page's `next`.

An upload has `column`, `interval` (seconds between samples), `samples` (3 to 1,000,000 whole detector counts, within ±10¹²) and `standards` (2 to 1,000, each an `index` and a `time` in seconds). It may have a `name`, and `noise`, the detector's peak-to-peak noise in counts.

## Peak or baseline

A trace can't always tell a broad peak from a swell of the baseline, or a dip from a valley, so these rules decide. Where one of their times is under 16 samples, read 16 samples.

**A lone top that's over about 3 minutes wide at half its height is baseline.** So a gradient isn't a peak.
- A real peak that's as broad is missed.
- A narrower swell is a peak, or part of a peak that stands on it. That goes for a gradient too, if it spends under 3 minutes in its upper half, or if taller peaks cover most of that time.

**A top's width ends at the valley before a peak that's fused with it,** where a drop would split them. So a group keeps every top that's not too wide by itself, however long it goes on. A peak or a group that stands on the top's flank, with the same straight line on both sides of it, neither ends its width nor adds to it. Where the trace can't tell a member of a group from a swell, the top is kept as a peak.
- So the top of a gradient or a swell may be stored as a peak, if a peak that isn't clear cuts it to under 3 minutes. That takes a peak on a bend or a curve, a crowd with no straight baseline in it, or a dip that isn't bridged. The peaks on that gradient are then fused with it, even clear ones, and gain area.
- A broad top that's under 10 times as high as the noise may be taken for a swell, if its flank looks straight up to a much taller neighbor.
- A group's area may be off by more than a few percent, if one of its tops is under 15 times as high as the noise.
- Broad peaks that have merged into one top count as one, which is baseline if it's over 3 minutes wide.

**A peak is measured from a straight line between its own feet,** or those of its whole group if it's fused. It's clear if it has straight baseline to itself for three of its widths at half height, on each side of its apex. The baseline's slope then makes no more than a few percent of difference to its area.
- A peak or a fused group that's nearer than that to a bend or a curve gains or loses what the line cuts off. It may be fused with peaks that are minutes away, even clear ones, which then gain area too.
- A peak on a bend may be missed, if the baseline there moves by more than the peak's height.

**A shoulder with no top belongs to its peak,** which goes on until the signal is back at the baseline.
- A shoulder or a tail that has kept over a quarter of its own height, 2 minutes from the apex, may be taken for baseline.

**A dip is bridged, as if the baseline had gone straight on.** Take the nearest stretch on each side where the trace runs straight, within the noise, for 15 seconds. A dip goes below the lines of both by more than the noise, and lies within 30 seconds of one of them. If either line misses the other stretch by more than the dip's depth, the nearer stretch has to be straight for 24 seconds, and its line has to move by less than half of that depth on its way to the dip. Anything else is a valley.
- A dip may still add area or make a peak if it's deep in a crowd of peaks, if there's a bend between its two stretches, or if it's so slow or shallow that 12 seconds of it are straight.
- A dip that lands on a peak takes area from it, and may cut off its foot as a small peak.
- A valley may be bridged if it's between two peaks whose tops or flanks are straight, and pass those tests.

## Filters

- **A peak's columns** are `retention_index`, `retention_time` (seconds), `area` (count-seconds), `height`, `tailing` (USP, at 5% of the height), `start`, `apex` and `end` (sample positions from 0, with both ends included), `split` (`baseline`, `drop` or `skim`), `run_id`, `number` (from 1, in order of apex) and `parent` (the number of the peak that it's skimmed off).
- **A run's columns** follow `run.`, and are `id`, `name`, `column`, `interval`, `sample_count`, `noise`, `skim_ratio`, `uploaded_at`, `status`, `peak_count` and `failure`.
- **Compare** with `=`, `!=`, `<`, `<=`, `>`, `>=`, `in (…)`, `contains`, `starts_with`, `like` or `= null`, and combine with `and`, `or`, `not` and brackets. Texts go in quotes, and dates such as `2027-01-07` don't.

Any other name gets a 400. For `area > 1 and width > 3` that has `"code": "unknown_column"`, `"name": "width"` and `"position": 13`, which counts bytes from 0.

## What's proved, and what's tested

Proved of the integration, for any trace that it finishes:
- Every peak lies inside its trace, with start < apex < end.
- Peaks that a drop splits never share a sample. A skimmed peak lies entirely inside its parent's range, and never covers its parent's apex.
- A skimmed peak's apex is below the set fraction of its parent's, and of two peaks that a drop splits, neither is below that fraction of the other. The comparison is exact.

Those are about the trace with its dips bridged, which is proved to keep its length.

Only tested:
- Finding the apexes, the baseline and which peaks are fused, that every apex but a swell's becomes a peak, and the four measurements.
- The rules under "Peak or baseline", on synthetic traces with and without noise. Drawn gradients, dips and shoulders that keep to those limits have to give the true areas within 3%.
- That a fused group on a level baseline keeps every top, and its area within 3%. The drawn groups have up to 30 peaks, each under 90 seconds wide, with no noise or with a deviation of 10. Their tops go down to 10 times the noise, or 15 times for the area.
- Storing the peaks, with their parents' numbers, by the ratio that the run was uploaded under. The database also checks start < apex < end on every row.
- That an unknown name is refused with its position.
- That the database and memory find the same peaks, on each column, on odd values and on random filters.
- That an accepted run gets its peaks exactly once, under simulated crashes and lost replies.
- That labs, analysts and roles are kept apart.
- The largest inputs, on the built server (test/largest.py).
