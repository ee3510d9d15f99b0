# Saved Peak Queries

An HTTP service on Postgres for chromatography labs. Instruments upload traces. In the background it finds their peaks, and splits each fused pair by a perpendicular drop or a tangent skim, as the lab's height ratio says. Analysts save filters on the peaks, rerun them as runs arrive, and download the matches. They can also integrate a run again, and a manager chooses which integration counts, or removes a run that was uploaded by mistake. [NOTES.md](NOTES.md) has the finer rules.

## Running it

    stet build
    export ADMIN_TOKEN=$(openssl rand -hex 16)
    kit/bin/with-database tmp/main &

That serves http://127.0.0.1:8080 on a development database, and needs Postgres 14 or later to be installed. For a database of your own, set `DATABASE_URL` and run the program by itself. `HOST` and `PORT` say where it listens, and `HOSTS` lists the names that it answers to.

To upgrade from a build that couldn't remove runs, stop all of its copies first. One that's left running would ignore a removed blank, and could send part of a removed run. If it had no integrations, it also fails its uploads, and mixes a run's integrations. It won't start again on the new tables.

Once it's listening, set up a lab, upload a run, and save a filter:

    api() {  # api TOKEN PATH [JSON]
      curl -s "127.0.0.1:8080$2" -H "Authorization: Bearer $1" ${3:+-H "Content-Type: application/json" -d "$3"}
    }
    api $ADMIN_TOKEN /labs '{"name": "QC", "skim_ratio": 0.1}'
    api $ADMIN_TOKEN /labs/1/accounts '{"name": "HPLC 1", "role": "instrument"}'
    api $ADMIN_TOKEN /labs/1/accounts '{"name": "Ann", "role": "analyst"}'
    HPLC=$(api $ADMIN_TOKEN /accounts/1/token '{}' | cut -d'"' -f4)
    ANN=$(api $ADMIN_TOKEN /accounts/2/token '{}' | cut -d'"' -f4)

    api $HPLC /runs '{"name": "Batch 7", "column": "C18-B", "interval": 0.5,
      "samples": [0, 0, 9000, 5000, 2500, 1000, 500, 800, 200, 100, 0],
      "standards": [{"index": 800, "time": 0.5}, {"index": 900, "time": 4.5}]}'
    api $ANN /filters '{"name": "Tailing",
      "expression": "area >= 5000 and tailing > 1.8 and run.column = \"C18-B\""}'
    sleep 1
    api $ANN /runs/1/peaks
    api $ANN '/filters/1/peaks?sort=-area'
    api $ANN /filters/1/peaks.csv

## Routes

| Route | Who | What |
|-|-|-|
| `POST /labs` | admin | Adds a lab: `name`, and `skim_ratio` (0 to 1 with four places at most, 0.1 by default) |
| `POST /labs/:id/accounts` | admin | Adds an account: `name`, and a `role` of `instrument`, `analyst` or `manager` |
| `POST /accounts/:id/token` | admin | Gives the account a new token, and ends its last |
| `GET /lab` | anyone in the lab | Its name and ratio |
| `PUT /lab` | manager | Sets `skim_ratio`. A manager is an analyst too |
| `POST /runs` | instrument | Uploads a run, and answers 202. With an `Idempotency-Key` header, a retry is stored once |
| `GET /runs`, `GET /runs/:id` | anyone in the lab | Runs, newest first. `status` is `pending`, `integrated` or `failed` |
| `DELETE /runs/:id` | manager | Removes a run, whatever its status, and answers 204 |
| `GET /runs/:id/peaks` | anyone in the lab | The peaks of a run's current integration |
| `GET /runs/:id/trace` | anyone in the lab | Its `interval`, `samples` and `standards`, as uploaded |
| `POST /runs/:id/integrations` | analyst | Integrates it again, and answers 202. It takes an `Idempotency-Key` too |
| `GET /runs/:id/integrations`, `GET /runs/:id/integrations/:number` | anyone in the lab | Its integrations, oldest first |
| `GET /runs/:id/integrations/:number/peaks` | anyone in the lab | One's peaks, whether or not it's current |
| `PUT /runs/:id/current` | manager | Chooses one, as in `{"integration": 2}`, and answers with the run |
| `POST /filters`, `PUT /filters/:id` | analyst | Saves a `name` and an `expression` |
| `GET /filters`, `GET /filters/:id`, `DELETE /filters/:id` | analyst | Their own filters |
| `GET /filters/:id/peaks` | analyst | The matches, in the order of `?sort=-area,run.column` |
| `GET /filters/:id/peaks.csv` | analyst | All of them as a spreadsheet, with the same `sort` |
| `GET /filters/:id/runs/:run_id` | analyst | Each peak of one run, and whether it `matches`, worked out in memory |

A list has `items`, and `next` if there are more. It takes `?limit=` (1,000 at most), and `?after=` with the previous page's `next`. That gets a 400 under another order, even if only a key's direction has changed.

An upload has `column`, `interval` (seconds between samples), `samples` (3 to 1,000,000 whole detector counts, within ±10¹²) and `standards` (2 to 1,000, each an `index` and a `time` in seconds). It may have a `name`, and `noise`, the detector's peak-to-peak noise in counts. One that's given is used as it is.

## Integrating again

A run has up to 100 integrations, and the upload's is number 1. An analyst can ask for another whatever the run's status. That needs a `reason`, of 1 to 200 characters, and may have:

| Field | What | Default |
|-|-|-|
| `skim_ratio` | The ratio to split by | The lab's at that moment |
| `blank` | The id of another of the lab's runs, with the same `interval` and at least as many samples. Its uploaded samples are subtracted first. The differences that are integrated have to be within ±10¹² | None |
| `from`, `to` | Seconds. Only the samples between them, both included, are integrated, as if they were the whole trace. There must be three at least. Positions, times and indexes still count from the uploaded trace's start | The trace's ends |
| `noise` | Counts, or `"estimate"` to estimate it from the samples that are integrated | Integration 1's, or with a blank `"estimate"` |

An integration has those, with the `noise` in counts, and `number`, `current`, `status`, `peak_count`, `failure`, `requested_by` (an account's id) and `requested_at`. What doesn't apply is null.

**Number 1 is current until a manager chooses another,** which has to be `integrated`. A run's `integration` is that number, and its `status`, `noise`, `skim_ratio`, `blank`, `peak_count`, `failure` and peaks are that integration's. Filters see only current peaks.
- A page shows what's current when it's read. Its `next` stays usable after a choice, apart from one limit below, but later pages may then show another integration.
- A spreadsheet has each run as it was when the download began. Its last column is `run.integration`.

## Removing a run

**Its trace, integrations and peaks are deleted for good,** and it's then answered like a run that never existed. So a later removal gets a 404, even under the same `Idempotency-Key`. Its id is never used again, and a retry of its upload under the same key gets a 409, for a day. Saved filters stay.
- A page's `next` stays usable, apart from one limit below.
- A download that's under way leaves the run out, if it hadn't reached any of its matches. Otherwise it has them all, or breaks off just before its end, which an HTTP client reports as an error. Download it again.
- Another run's integration that had it as its `blank` keeps its peaks, and still shows that id. One that's still waiting fails with `blank_removed`. The filter `run.blank = 7` finds the current peaks that were worked out against run 7.

**A large run takes a while to remove, and a write to it meanwhile gets a 409** with the code `being_removed`, and changes nothing. That's a second removal, a choice or a request to integrate it. Just one removal gets the 204, and nothing gets a 404 until the run is gone. Until then it can still be read. Its pending integrations are put off, and are done if the removal fails. Other requests and other runs' integrations go on as usual, apart from one limit below.

## The estimated noise

**If an upload gives no `noise`, it's four times the spread of the trace's quietest tenth,** plus 4 for rounding. The spread is a window's range, apart from any steady drift, and saturated tops are left out.

The windows start at 32 samples, or 15 seconds if that's less, and 8 samples at least. They double for as long as that widens the spread by a quarter, up to 15 seconds or 32 samples, whichever is more. If a doubling more than doubles the spread, they've run into peaks, and the first size is used. The exception is a window of up to 4 seconds that goes as far below its mean as above it, as smoothed noise does.

That serves traces of 256 samples or more, from 80 samples a second to one every 2 seconds, with up to a second of smoothing, if a quarter of the trace is quiet baseline in stretches of 30 seconds. With no smoothing, it's enough that a tenth is quiet, 32 samples at a time, as in a fast, crowded run.

Otherwise, or in any of these cases, give the `noise`. The run ends as `integrated` even if the estimate is wrong.
- A trace of under 256 samples gets a noise of 0, so every wobble is a peak.
- Padding with a constant, or counts that move in steps larger than their noise, make the estimate too low, and noise is stored as peaks.
- So may a run that's short beside its smoothing: under 120 times as long, or 600 times for a bell-shaped filter such as a Gaussian. At 80 samples a second, a blank run of 30 seconds had false peaks 1 time in 500 under a moving average of a second, and 4 times in 10 under a bell-shaped one.
- In a crowded run, peaks that are under about 50 standard deviations of the noise high may be taken for smoothed noise, and lost. With no quiet tenth, so may taller ones.

## Peak or baseline

A trace can't always tell a broad peak from a swell of the baseline, or a dip from a valley, so these rules decide. Where one of their times is under 16 samples, read 16 samples.

**A lone top that's over about 3 minutes wide at half its height is baseline.** So a gradient isn't a peak.
- A real peak that's as broad is missed.
- A narrower swell is a peak, or part of a peak that stands on it. That goes for a gradient too, if it spends under 3 minutes in its upper half, or if taller peaks cover most of that time.

**A top's width ends at the valley before a peak that's fused with it,** where a drop would split them. So a group keeps every top that's not too wide by itself, however long it goes on. A peak or a group that stands on the top's flank, with the same straight line on both sides of it, neither ends its width nor adds to it. Where the trace can't tell a member of a group from a swell, the top is kept as a peak.
- So the top of a gradient or a swell may be stored as a peak, if a peak that isn't clear cuts it to under 3 minutes. That takes a peak on a bend or a curve, a crowd with no straight baseline in it, or a dip that isn't bridged. The peaks on that gradient are then fused with it, even clear ones, and gain area.
- Rarely, a bend is kept as a peak though the peaks near it are clear. That takes a peak about 30 seconds before a gradient's sharp top, or a dip beside a peak on a gradient. It was about one drawn run in 60,000, and a clear peak that was fused with the bend gained up to 19%.
- A broad top that's under 10 times as high as the noise may be taken for a swell, if its flank looks straight up to a much taller neighbor.
- A group's area may be off by more than a few percent (16% has been seen), if one of its tops is under 15 times as high as the noise. In these two limits, read a noise of under 8 counts as 8, since the samples are rounded.
- Broad peaks that have merged into one top count as one, which is baseline if it's over 3 minutes wide.

**A peak is measured from a straight line between its own feet,** or those of its whole group if it's fused. It's clear if it has straight baseline to itself for three of its widths at half height, on each side of its apex. The baseline's slope then makes no more than a few percent of difference to its area.
- A peak or a fused group that's nearer than that to a bend or a curve gains or loses what the line cuts off. It may be fused with peaks that are minutes away, even clear ones, which then gain area too.
- A peak on a bend may be missed, if the baseline there moves by more than the peak's height.
- A peak that the trace cuts off isn't marked. It's measured from a line to the trace's first or last sample, however high that is. So it can lose much of its area, and so can a peak that's fused with a cut-off top.

**A shoulder with no top belongs to its peak,** which goes on until the signal is back at the baseline.
- A shoulder or a tail that has kept over a quarter of its own height, 2 minutes from the apex, may be taken for baseline.
- Where a low shoulder can't be told from a gentle gradient, it's baseline. That's one that's only a few times as high as the noise, and ends just before a bend, the trace's end or a neighbor's shoulder. It was under 1% of such drawn runs.

**A dip is bridged, as if the baseline had gone straight on.** Take the nearest stretch on each side where the trace runs straight, within the noise, for 15 seconds. A dip lies within 30 seconds of one of them, and goes below the baseline between them by more than the noise. One of their two lines has to stay above it for 3 minutes outward, which a peak's straight flank doesn't. Both lines have to miss the other stretch by less than the dip's depth. If the nearer stretch is straight for 24 seconds, it's enough that its own line does, or that it moves by less than that depth in 3 minutes. Anything else is a valley.
- A saturated top isn't a straight stretch. That's one at the trace's highest level, if the signal is halfway down or at a valley within 90 seconds, both before the first such top and after the last.
- A dip may still add area or make a peak if it's deep in a crowd of peaks, if there's a bend between its two stretches, if one of them is a peak's straight flank and the other a curve, or if it's so slow or shallow that 12 seconds of it are straight.
- A dip that isn't bridged can add area to a clear peak minutes away, and even multiply it. The clear peak is then fused with those beside the dip. That was up to one drawn run in 100 where one of a close pair tails or has a shoulder, one in 500 where neither does, and one in 70 with three to five close peaks. The peaks beside such a dip may gain area, or lose what it cuts off.
- To find a dip, a noise of 0 is read as 1, since the samples are rounded. Its bridge may then leave a peak that's a few counts high.
- A dip that lands on a peak takes area from it, and may cut off its foot as a small peak.
- A valley may still be bridged beside a flat top that's below the trace's highest level, or, rarely, where the straight flanks of several peaks overlap and look like a baseline. That was one in 2,000 drawn groups that mix tailing and fronting triangles. A peak may then be lost.

## Filters

- **A peak's columns** are `retention_index`, `retention_time` (seconds), `area` (count-seconds), `height`, `tailing` (USP, at 5% of the height), `start`, `apex` and `end` (sample positions from 0, with both ends included), `split` (`baseline`, `drop` or `skim`), `run_id`, `number` (from 1, in order of apex) and `parent` (the number of the peak that it's skimmed off).
- **A skimmed peak's `height`** is its greatest above its tangent, which on a steep flank isn't at its `apex`. Its `tailing` is measured from that sample. On a tie, that's the one nearest its apex, and then the earlier. Any other peak is measured at its apex. So were the riders of older runs, since a stored integration keeps its noise and its peaks. Integrate one again to have it measured as it would be now.
- **A run's columns** follow `run.`, and are `id`, `name`, `column`, `interval`, `sample_count`, `noise`, `skim_ratio`, `uploaded_at`, `status`, `peak_count`, `failure`, `integration` and `blank`.
- **Compare** with `=`, `!=`, `<`, `<=`, `>`, `>=`, `in (…)`, `contains`, `starts_with`, `like` or `= null`, and combine with `and`, `or`, `not` and brackets. Texts go in quotes, and dates such as `2027-01-07` don't.

Any other name gets a 400. For `area > 1 and width > 3` that has `"code": "unknown_column"`, `"name": "width"` and `"position": 13`, which counts bytes from 0.

## Limits of the service

- Labs have no quotas. Nothing limits how much one stores, and its runs may hold three of the four workers.
- A contrived nest of riders, tens of thousands deep, may end as `gave_up`.
- Ids come from one counter for all labs. So the gaps in a lab's ids show how many runs or filters others have added, but nothing about them.
- A filter has to pass over the peaks that aren't current, so those slow it too. With 100 integrations of 50,000 peaks each, a run's spreadsheet took 2 seconds. Storing several of that size at once, for one run, held up other writes for up to 1.5 seconds at a time.
- Under a `sort` by both `run.name` and `run.column`, a page's `next` may get a 400 once its last peak has been replaced or removed, if that run's name and column come to over 800 bytes. Start again from the first page. A download may break off for the same reason. Sorting by nearly every other column too can lower that by a few dozen bytes, if their numbers are very long.
- Removing a run of 50,000 peaks took half a second, and one with 100 integrations of that size took 78 seconds. Each copy of the server removes up to eight runs at once, and four of one lab's, which leaves half of its 16 connections free. Any other removal waits its turn, even a retry.
- A filter that mixes dozens of searches of a run's texts with a peak's columns makes each search for each peak. With 48 of them and 400,000 peaks, a sorted page took 0.7 seconds, where other filters that say `run.` as often took 0.1 to 0.2.
- A sorted download of over a million rows may be slow, since its time grows with the square of its size. A million took 54 seconds with a `sort`, and 5 without.

## What's proved, and what's tested

### Proved

Of the peaks that are handed to the database, for any trace whose integration finishes:
- Every peak lies inside its trace, with start < apex < end. They're numbered from 1, in order of apex.
- Peaks that a drop splits never share a sample, and nor do any two with the same `parent`, or with none. A skimmed peak lies entirely inside its `parent`, and never covers that peak's apex.
- A skimmed peak's apex is below the set fraction of its parent's. Of two peaks that a drop splits, neither is below that fraction of the other. Both apexes are measured exactly, from the baseline that the pair shares. That goes for riders on riders too.
- `split` is `skim` just when a peak has a parent. Otherwise it's `drop` just when the peak shares its baseline with a neighbor. Which peaks count as fused, and so share a baseline, is only tested.
- Every apex is a top, which the signal rises to and falls from by more than the noise. Every such rise and fall has a top, and that becomes exactly one peak, unless a top that's at least as tall is within two samples, or it's taken for a swell of the baseline.
- A top is only taken for a swell if the signal around it stays above about half its height for over 3 minutes, measured from some line between two samples. It's never taken for one if the signal comes down to the trace's very lowest level on both sides, within 3 minutes in all. That a narrow peak is kept on a gradient, or in a long fused group, is only tested.
- The answer is `too_many_peaks` just when there are over 50,000. Storing that as the run's `failure` is only tested.

Those peaks are found in the samples that `from`, `to` and `blank` leave, once their dips are bridged. Their positions still count from the uploaded trace's start. Of those samples:
- They're three or more in a row of those that were uploaded, each less the blank's sample at the same position.
- The first isn't before `from`, the last isn't after `to`, and any that's left out is before `from` or after `to`. So with neither, they're the whole trace. Working out a sample's time, and which settings are refused, are only tested.
- Bridging never adds, removes or lowers a sample. It only raises one that's within about 36 seconds of a straight stretch or an end of the trace, and no higher than the trace's highest such stretch or end. That it doesn't fill a valley and bury a peak is only tested.

Those times are longer in a slowly sampled trace, as "Peak or baseline" says.

Of measuring a peak:
- A skimmed peak's height is taken at the sample inside it where it's highest above its own baseline, leaving out its own riders, with ties settled as under "Filters". Any other peak's is taken at its apex. Just the choice of that sample is proved. The `height` and `tailing` that are stored are only tested.

Of the server:
- An upload or a request for an integration that's accepted has queued a job for its lab. That the job names the right run and integration is only tested.
- A job integrates the trace that it loads, under the settings that it loads with it. It inserts just the peaks that it found, once in each transaction, and none unless its lookup says that the run is still there. That the lookup keeps a removal out is only tested.
- The check for uploading passes only an instrument. Those for changing the lab, choosing an integration and removing a run pass only a manager. Those for filters and for integrating again pass only an analyst or a manager. That each route makes the right check, on the caller's true role, is only tested.
- A caller is let in as their own account, and filters are only asked for in that account's name. The admin is let into no lab, and only gets the lists of labs and accounts. Routes and jobs ask for a lab's data only through the functions that src/main.stet lists. That it's the caller's own lab is only tested.

**The proofs stop** at each SQL statement, since they can't see which rows it reads or writes. So they don't cover what a filter finds, the order of its matches or what a removal deletes. They trust the libraries and sign-in. They don't say that an integration finishes, that a real swell or dip is noticed, or that the noise or a baseline is the right one. They take the limits of 3 minutes, 36 seconds, two samples and 50,000 from the code's own constants.

### Checked by the database, at each commit

- An integration has just `peak_count` peaks, numbered from 1, and none unless it's `integrated`. It has a `failure` just when it's `failed`.
- An integration leaves `pending` once, and keeps its settings. Its peaks never change. It and they can only be removed with the run.
- A run keeps its name, column, interval and number of samples. Its integrations are numbered from 1 without gaps.
- A run has exactly one current integration, and has that one's status, noise, ratio, blank, peak count and failure. It can only change to one that's `integrated`.
- Every peak has 0 <= start < apex < end < `sample_count`. Just the skimmed ones have a parent, which is another peak of the same integration.
- A trace, an integration or a peak is in its run's lab, and can't outlast that run. A blank is one of that lab's runs when it's named. A filter is in its owner's lab.

An integration whose peaks are refused is tried again, and ends as `gave_up`.

### Only tested

- That any upload's integration finishes, where each baseline lies and so which peaks are fused, that a drop is at the valley, and the four measurements.
- The rules under "Peak or baseline", on synthetic traces of ten samples a second, with and without noise. Drawn gradients, dips and shoulders that keep to those limits have to give the true areas within 3%. They don't leave out the rare bend that's kept as a peak, so a long search can fail on one.
- That a brief dip changes nothing, anywhere off the peak on a level, rising or falling baseline, down to one sample that's a little deeper than the noise. That a shoulder on such a baseline keeps its area, down to the height of the noise. That's within 3%, plus what the noise in its two feet cuts off. About one draw in 70,000 of each is wrong, so a long search can fail on one.
- That a clear peak keeps its feet and its area, 150 seconds or more from two close, symmetric peaks with a dip between them, or 4 minutes if it has a shoulder. That a dip among peaks doesn't make straight baseline part of a shoulder. One draw in 200,000 of the second is wrong.
- That a fused group on a level baseline keeps every top, and its area within 3%. The drawn groups have up to 30 peaks, each under 90 seconds wide, with no noise or with a deviation of 10. Their tops go down to 10 times the noise, or 15 times for the area.
- That the same goes for groups that saturate the detector, or whose peaks are triangles. Those don't leave out straight flanks that overlap, so a long search can fail on them too.
- That with an estimated noise, the peaks are just those that eluted, on drawn detectors of any rate and smoothing that it serves, and on crowded runs. The drawn peaks go down to 50 standard deviations of the noise, or 375 for their total area and 500 for each one's.
- That saturation doesn't lower the estimated noise, and that a clean trace keeps its areas when its upload gives a noise of 0 to 3.
- That a run is stored with its trace's number of samples and its lab's ratio, and that each value goes in its own column.
- That an unknown name is refused with its position, on examples and drawn filters.
- That the database and memory find the same peaks, on each column, on odd values, on random filters and under a second collation.
- That a filter that says `run.` up to 50 times has the same matches and order, and a first page in under 2 seconds, on drawn filters (test/filters.py, and slow/many_runs.py, which is run by hand).
- That a page's `next` is refused under another order, on every pair of some thirty orders.
- That integrating again finds the same peaks and measurements as uploading those samples, apart from the shift, on drawn traces, blanks and windows.
- That an integration gets the right defaults, that only a choice changes which is current, and that a run that was stored earlier gets its first.
- That no page mixes two integrations of a run, and that its `next` outlasts a choice. That a spreadsheet keeps each run as it was is tested on the built server.
- That long names and columns are sorted by their whole texts, in pages and spreadsheets.
- That a run is removed whole or not at all, and its jobs end, under simulated crashes and races. That no later page or spreadsheet has it, that a page's `next` outlasts it, and that a retry doesn't bring it back. That an integration is never worked out without its blank.
- That a slow removal holds up no other request or job, however many writes and jobs are for its run.
- That a download doesn't end well with part of a removed run, on the built server (test/removal.py).
- That an accepted integration is never left waiting, under simulated crashes and lost replies.
- That each route keeps labs, analysts and roles apart, and that no reply depends on another lab's run or another analyst's filter, apart from the id of a new one.
- The largest inputs, on the built server (test/largest.py, and slow/largest_removal.py, which is run by hand).
