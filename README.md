# Saved Peak Queries

This is an HTTP service for chromatography labs, which keeps its data in Postgres. Instruments upload their detectors' traces, and the service finds and measures the peaks. It splits overlapping peaks by a rule that the lab sets, so that every analyst gets the same areas. Analysts save filters on those peaks, run them again as new runs arrive, and download the matches as a spreadsheet.

Start with [the example](#an-example), and read [when to check a result](#when-to-check-a-result) before you rely on an area. The last two parts cover [running a server](#running-a-server), and [what's proved and what's only tested](#whats-proved-and-whats-only-tested). [NOTES.md](NOTES.md) has the finer rules, and [AGENTS.md](AGENTS.md) has a map of the code.

## An example

You need Stet, and Postgres 14 or later. These commands build the server, start it on a new development database, and wait until it's up.

```sh
stet build
export ADMIN_TOKEN=$(openssl rand -hex 16)
DATA=$(mktemp -d) kit/bin/with-database tmp/main > server.log 2>&1 &
curl -s --retry 30 --retry-delay 1 --retry-connrefused -o /dev/null 127.0.0.1:8080/healthz
```

The admin adds a lab with two accounts. Its instrument then uploads a run, and its analyst saves a filter.

```sh
api() {  # api TOKEN PATH [JSON]
  curl -s -w '\n' "127.0.0.1:8080$2" -H "Authorization: Bearer $1" \
    ${3:+-H "Content-Type: application/json" -d "$3"}
}
api $ADMIN_TOKEN /labs '{"name": "QC", "skim_ratio": 0.1}'
api $ADMIN_TOKEN /labs/1/accounts '{"name": "HPLC 1", "role": "instrument"}'
api $ADMIN_TOKEN /labs/1/accounts '{"name": "Ann", "role": "analyst"}'
HPLC=$(api $ADMIN_TOKEN /accounts/1/token '{}' | cut -d'"' -f4)
ANN=$(api $ADMIN_TOKEN /accounts/2/token '{}' | cut -d'"' -f4)

api $HPLC /runs '{"name": "Batch 7", "column": "C18-B", "interval": 0.5,
  "samples": [0, 0, 9000, 5000, 2500, 1000, 500, 800, 200, 100, 0],
  "standards": [{"index": 800, "time": 0.5}, {"index": 900, "time": 4.5}]}'
api $ANN /filters '{"name": "Tailing",
  "expression": "area >= 5000 and tailing > 1.8 and run.column = \"C18-B\""}'
```

That prints three new ids, the run and the filter. The run is `pending` for a moment, and then the analyst can read its peaks and download the filter's matches.

```sh
sleep 2
api $ANN /runs/1/peaks
api $ANN /filters/1/peaks.csv
```

Those print the lines below. The second peak is under a tenth as high as the first, so it's skimmed off that one's tail. Only the first matches the filter.

```text
{"items":[{"number":1,"parent":null,"split":"baseline","start":1,"apex":2,"end":10,"retention_time":1,"retention_index":812.5,"area":9325,"height":9000,"tailing":2.780702},{"number":2,"parent":1,"split":"skim","start":6,"apex":7,"end":8,"retention_time":3.5,"retention_index":875,"area":225,"height":450,"tailing":1}]}
run.name,run.column,run_id,number,parent,split,start,apex,end,retention_time,retention_index,area,height,tailing,run.integration
Batch 7,C18-B,1,1,,baseline,1,2,10,1,812.5,9325,9000,2.780702,1
```

## The words used here

- A **run** is one upload. Its **trace** is the detector's readings, or **samples**, which are in whole **counts**.
- An **integration** is one working out of a run's peaks. A run may have several, and filters see only the **current** one.
- The **baseline** is what the detector would read with no peaks, and the **noise** is how far it wobbles, from lowest to highest.
- A **top** is a place that the signal rises to and falls from by more than the noise. Every peak has one, which is its **apex**. Its **feet** are where it meets the baseline, and its **width** is taken at half its height.
- Peaks are **fused** if the **valley** between them stays above the baseline. A peak is **clear** if it has straight baseline to itself for three widths on each side of its apex.
- A **rider** is a peak that's fused with a larger one, its **parent**, and whose apex is below the `skim_ratio` times that one's. It's **skimmed** off by a tangent. Any other fused pair is split by a **drop**, which is a perpendicular line at the valley.
- A **shoulder** is a bulge on a peak's side that has no top of its own.
- A **swell** is a slow rise and fall of the baseline, such as a solvent **gradient** makes.
- A **dip** is a brief fall below the baseline. It's **bridged** by filling it in, as if the baseline had gone straight on.
- A **saturated** peak has a flat top, since it went past what the detector can read.
- A **blank** is a run of the background alone, to subtract from another.

## Using it

Each caller sends a bearer token. The admin belongs to no lab, and a manager may do all that an analyst may.

| Route | Who | What it does |
|-|-|-|
| `POST /labs` | admin | Adds a lab, with a `name` and a `skim_ratio` (0 to 1 with four places at most, and 0.1 by default) |
| `POST /labs/:id/accounts` | admin | Adds an account, with a `name` and a `role` of `instrument`, `analyst` or `manager` |
| `POST /accounts/:id/token` | admin | Gives the account a new token, and ends its last |
| `GET /lab` | anyone in the lab | Shows its name and ratio |
| `PUT /lab` | manager | Sets its `skim_ratio` |
| `POST /runs` | instrument | Uploads a run, and answers 202 |
| `GET /runs`, `GET /runs/:id` | anyone in the lab | Shows runs, newest first |
| `DELETE /runs/:id` | manager | Removes a run, whatever its status, and answers 204 |
| `GET /runs/:id/peaks` | anyone in the lab | Lists the peaks of its current integration |
| `GET /runs/:id/trace` | anyone in the lab | Shows its `interval`, `samples` and `standards`, as uploaded |
| `POST /runs/:id/integrations` | analyst | Integrates it again, whatever its status, and answers 202 |
| `GET /runs/:id/integrations`, `GET /runs/:id/integrations/:number` | anyone in the lab | Shows its integrations, oldest first |
| `GET /runs/:id/integrations/:number/peaks` | anyone in the lab | Lists one's peaks, whether or not it's current |
| `PUT /runs/:id/current` | manager | Chooses one, as in `{"integration": 2}`, and answers with the run |
| `POST /filters`, `PUT /filters/:id` | analyst | Saves a `name` and an `expression` |
| `GET /filters`, `GET /filters/:id`, `DELETE /filters/:id` | analyst | Shows or deletes their own filters |
| `GET /filters/:id/peaks` | analyst | Lists the matches, in an order such as `?sort=-area,run.column` |
| `GET /filters/:id/peaks.csv` | analyst | Sends all of them as a spreadsheet, with the same `sort` |
| `GET /filters/:id/runs/:run_id` | analyst | Lists each peak of one run and whether it `matches`, worked out in memory |
| `GET /healthz` | anyone, with no token | Answers 200 while the server is up |

A list has `items`, and `next` if there are more. It takes `?limit=` (1,000 at most), and `?after=` with the previous page's `next`. That gets a 400 under another order, even if only a key's direction has changed.

If an upload or a request to integrate again has an `Idempotency-Key` header, it's stored once however often it's retried.

### Uploading a run

| Field | What it is |
|-|-|
| `column` | The column's name |
| `interval` | The seconds between samples |
| `samples` | 3 to 1,000,000 whole counts, within ±10¹². An instrument that reports 1.234 mAU sends a smaller unit |
| `standards` | 2 to 1,000 reference standards, each with an `index` and a `time` in seconds |
| `name` | The run's name, which is optional |
| `noise` | The noise in counts, which is used as it's given. If it's left out, it's [estimated](#the-estimated-noise) |

A run's `status` goes from `pending` to `integrated` or `failed`. A failed one has no peaks. Its `failure` is `too_many_peaks` if there were over 50,000, or `gave_up` if ten tries all broke.

### Writing a filter

A filter may name these columns of a peak.

| Column | What it is |
|-|-|
| `retention_time`, `retention_index` | When its apex came, in seconds and on the standards' scale |
| `area`, `height` | Its size, in count-seconds and in counts |
| `tailing` | The USP tailing factor, at 5% of the height. A symmetric peak has 1 |
| `start`, `apex`, `end` | Sample positions, from 0, with both ends included |
| `split` | `baseline`, `drop` or `skim` |
| `run_id`, `number` | Its run, and its place there in order of apex, from 1 |
| `parent` | The number of the peak that it's skimmed off |

A peak's height and tailing are measured at its apex, unless it's a rider. A rider's are measured where it's furthest above its tangent, which on a steep flank isn't its apex. On a tie, that's the sample nearest its apex, and then the earlier.

A run's columns follow `run.`, and are `id`, `name`, `column`, `interval`, `sample_count`, `noise`, `skim_ratio`, `uploaded_at`, `status`, `peak_count`, `failure`, `integration` and `blank`.

Compare with `=`, `!=`, `<`, `<=`, `>`, `>=`, `in (…)`, `contains`, `starts_with`, `like` or `= null`, and combine with `and`, `or`, `not` and brackets. Texts go in quotes, and dates such as `2027-01-07` don't.

Any other name gets a 400. For `area > 1 and width > 3` that has `"code": "unknown_column"`, `"name": "width"` and `"position": 13`, which counts bytes from 0.

### Integrating again

A run has up to 100 integrations, and the upload's is number 1. A request for another needs a `reason`, of 1 to 200 characters, and may have these settings.

| Field | What it is | Default |
|-|-|-|
| `skim_ratio` | The ratio to split by | The lab's at that moment |
| `blank` | The id of another of the lab's runs, with the same `interval` and at least as many samples. Its uploaded samples are subtracted first. The differences that are integrated have to be within ±10¹² | None |
| `from`, `to` | Seconds. Only the samples between them, both included, are integrated, as if they were the whole trace. There must be three at least. Positions, times and indexes still count from the uploaded trace's start | The trace's ends |
| `noise` | Counts, or `"estimate"` to estimate it from the samples that are integrated | Integration 1's, or with a blank `"estimate"` |

An integration shows those, with the `noise` in counts. It also has `number`, `current`, `status`, `peak_count`, `failure`, `requested_by` (an account's id) and `requested_at`. What doesn't apply is null.

**Number 1 is current until a manager chooses another,** which has to be `integrated`. A run's `integration` is that number, and its `status`, `noise`, `skim_ratio`, `blank`, `peak_count`, `failure` and peaks are that integration's.

A spreadsheet has each run as it was when the download began, but a page shows what's current when it's read. A page's `next` stays usable after a choice or a removal, apart from [one limit](#limits-of-the-service).

### Removing a run

**Its trace, integrations and peaks are deleted for good,** and it's then answered like a run that never existed. So a later removal gets a 404, even under the same `Idempotency-Key`. Its id is never used again, and a retry of its upload under the same key gets a 409, for a day. Saved filters stay.
- A download that's under way leaves the run out, if it hadn't reached any of its matches. Otherwise it has them all, or breaks off just before its end, which an HTTP client reports as an error. Download it again.
- An integration that had it as its `blank` keeps its peaks, still shows that id, and stays current if it was. One that hasn't read the blank yet fails with `blank_removed`. The filter `run.blank = 7` finds the current peaks that were worked out against run 7.

**A large run takes a while to remove,** and can still be read until it's gone. Meanwhile a second removal, a choice or a request to integrate it gets a 409 with the code `being_removed`, and changes nothing. Its pending integrations are put off, and are done if the removal fails. Everything else goes on as usual, apart from [a limit on removals at once](#limits-of-the-service).

## When to check a result

A trace can't always tell a small peak from noise, a broad peak from a swell, or a dip from a valley. The rules below decide, and each is followed by the cases that it gets wrong. **The run still ends as `integrated` in those cases, with no warning.** The odds come from drawn runs, which are traces that the tests make up at random.

### The estimated noise

The estimate is four times the spread of the trace's quietest tenth, plus 4 for rounding. It serves traces of 256 samples or more, from 80 samples a second to one every 2 seconds, with up to a second of smoothing, if a quarter of the trace is quiet baseline, 30 seconds at a time. With no smoothing, it's enough that a tenth is quiet, 32 samples at a time, as in a fast, crowded run.

Otherwise, or in any of these cases, give the `noise` yourself.
- A trace of under 256 samples gets a noise of 0, so every wobble is a peak.
- Padding with a constant, or counts that move in steps larger than their noise, make the estimate too low, and noise is stored as peaks.
- So may a run that's short beside its smoothing: under 120 times as long, or 600 times for a bell-shaped filter such as a Gaussian. At 80 samples a second, a blank run of 30 seconds had false peaks 1 time in 500 under a moving average of a second, and 4 times in 10 under a bell-shaped one.
- In a crowded run, peaks that are under about 50 standard deviations of the noise high may be taken for smoothed noise, and lost. With no quiet tenth, so may taller ones.

### Peak or baseline

Where one of the times in this section comes to under 16 samples, read 16 samples.

**A peak is found and timed by its top.**
- On a steep, straight gradient, a peak with no top is missed. One that has a top keeps its area, but its apex and tailing shift.
- A spike is a peak, and may become the parent of the one that it lands on.
- Subtracting a noisy blank from a saturated peak scrambles its time and tailing, though not its area.

**A lone top that's over about 3 minutes wide is a swell,** so a gradient isn't a peak.
- A real peak that's as broad is missed. So are broad peaks that have merged into one such top.
- A narrower swell is a peak, or part of a peak that stands on it. That goes for a gradient too, if it spends under 3 minutes in its upper half, or if taller peaks cover most of that time.
- A baseline that wanders every few minutes may be stored as peaks.

**A top's width ends at the valley before a peak that's fused with it,** so a group keeps every top that's not too wide by itself, however long it goes on. A peak or a group that stands on the top's flank, with the same straight line on both sides of it, neither ends its width nor adds to it. Where the trace can't tell a member of a group from a swell, the top is kept as a peak.
- So the top of a swell may be stored as a peak, if a peak that isn't clear cuts it to under 3 minutes. That takes a peak on a bend or a curve, a crowd with no straight baseline in it, or a dip that isn't bridged. The peaks on that swell are then fused with it, even clear ones, and gain area.
- Rarely, a bend is kept as a peak though the peaks near it are clear. That takes a peak about 30 seconds before a gradient's sharp top, or a dip beside a peak on a gradient. It was about one drawn run in 60,000, and a clear peak that was fused with the bend gained up to 19%.
- A broad top that's under 10 times as high as the noise may be taken for a swell, if its flank looks straight up to a much taller neighbor.
- A group's area may be off by more than a few percent (16% has been seen), if one of its tops is under 15 times as high as the noise. In these last two cases, read a noise of under 8 counts as 8, since the samples are rounded.

**A peak is measured from a straight line between its own feet,** or those of its whole group if it's fused. The baseline's slope makes no more than a few percent of difference to a clear peak's area.
- A peak or a fused group that's within three widths of a bend or a curve gains or loses what the line cuts off. It may be fused with peaks that are minutes away, even clear ones, which then gain area too.
- A peak on a bend may be missed, if the baseline there moves by more than the peak's height.
- A peak that the trace cuts off isn't marked, and is missed if its top is cut off. Otherwise it's measured from a line to the trace's first or last sample, however high that is. So it can lose much of its area, and so can a peak that's fused with a cut-off top.

**A shoulder belongs to its peak,** which goes on until the signal is back at the baseline.
- A shoulder or a tail that has kept over a quarter of its own height, 2 minutes from the apex, may be taken for baseline.
- Where a low shoulder can't be told from a gentle gradient, it's baseline. That's one that's only a few times as high as the noise, and ends just before a bend, the trace's end or a neighbor's shoulder. It was under 1% of such drawn runs.

**A dip is bridged if it's near straight baseline.** Take the nearest stretch on each side where the trace runs straight, within the noise, for 15 seconds. A dip lies within 30 seconds of one of them, and goes below the baseline between them by more than the noise. The stretches also have to look like baseline, and not like a peak's flank or a saturated top, by tests that NOTES.md gives. Anything else is a valley.
- A wide negative peak isn't bridged, and the baseline between two may be stored as a peak.
- A dip may still add area or make a peak if it's deep in a crowd of peaks, if there's a bend between its two stretches, if one of them is a peak's straight flank and the other a curve, or if it's so slow or shallow that 12 seconds of it are straight.
- A dip that isn't bridged can add area to a clear peak minutes away, and even multiply it. The clear peak is then fused with those beside the dip. That was up to one drawn run in 100 where one of a close pair tails or has a shoulder, one in 500 where neither does, and one in 70 with three to five close peaks. The peaks beside such a dip may gain area, or lose what it cuts off.
- To find a dip, a noise of 0 is read as 1, since the samples are rounded. Its bridge may then leave a peak that's a few counts high.
- A dip that lands on a peak takes area from it, and may cut off its foot as a small peak.
- A valley may still be bridged beside a flat top that's below the trace's highest level, or, rarely, where the straight flanks of several peaks overlap and look like a baseline. That was one in 2,000 drawn groups that mix tailing and fronting triangles. A peak may then be lost.

## Running a server

To use a database of your own, run tmp/main by itself, with these environment variables. Several copies can share one database.

| Variable | What it is |
|-|-|
| `DATABASE_URL` | The database's address |
| `ADMIN_TOKEN` | The admin's token, of 16 bytes at least. Without that, the program exits with the status 2 |
| `HOST`, `PORT` | Where it listens, which is 127.0.0.1 and 8080 by default |
| `HOSTS` | The names that it answers to |

### Limits of the service

- Labs have no quotas. Nothing limits how much one stores, and its runs may hold three of the four workers.
- A contrived nest of riders, tens of thousands deep, may end as `gave_up`.
- Ids come from one counter for all labs. So the gaps in a lab's ids show how many runs or filters others have added, but nothing about them.
- Removing a run of 50,000 peaks took half a second, and one with 100 integrations of that size took 78 seconds. Each copy of the server removes up to eight runs at once, and four of one lab's, which leaves half of its 16 connections free. Any other removal waits its turn, even a retry.
- Under a `sort` by both `run.name` and `run.column`, a page's `next` may get a 400 once its last peak has been replaced or removed, if that run's name and column come to over 800 bytes. Start again from the first page. A download may break off for the same reason. Sorting by nearly every other column too can lower that by a few dozen bytes, if their numbers are very long.
- A filter has to pass over the peaks that aren't current, so those slow it too. With 100 integrations of 50,000 peaks each, a run's spreadsheet took 2 seconds. Storing several of that size at once, for one run, held up other writes for up to 1.5 seconds at a time.
- A filter that mixes dozens of searches of a run's texts with a peak's columns makes each search for each peak. With 48 of them and 400,000 peaks, a sorted page took 0.7 seconds, where other filters that say `run.` as often took 0.1 to 0.2.
- For a large new lab that Postgres has no statistics on yet, a filter such as `run.noise = 0` can take minutes to download. That was seen with autovacuum off.
- A sorted download of over a million rows may be slow, since its time grows with the square of its size. A million took 54 seconds with a `sort`, and 5 without.

### Upgrading

A stored integration keeps its noise and its peaks, so the riders of older runs are still measured at their apexes. Integrate such a run again to have it measured as it would be now.

To upgrade from a build that couldn't remove runs, stop all of its copies first. One that's left running would ignore a removed blank, and could send part of a removed run. If it had no integrations, it also fails its uploads, and mixes a run's integrations. It won't start again on the new tables.

## What's proved, and what's only tested

`stet prove --thorough` checks the proofs, and `stet test --thorough --scripts` runs the tests. The two scripts in slow/ are run by hand, and each says how.

### Proved

These hold of the peaks that are handed to the database, for any trace whose integration finishes.
- Every peak lies inside its trace, with start < apex < end. They're numbered from 1, in order of apex.
- Peaks that a drop splits never share a sample, and nor do any two with the same parent, or with none. A rider lies entirely inside its parent, and never covers that peak's apex.
- A rider's apex is below the set fraction of its parent's. Of two peaks that a drop splits, neither is below that fraction of the other. Both apexes are measured exactly, from the baseline that the pair shares. That goes for riders on riders too.
- `split` is `skim` just when a peak has a parent. Otherwise it's `drop` just when the peak shares its baseline with a neighbor.
- Every apex is a top. Every rise and fall of more than the noise has a top, and that becomes exactly one peak, unless a top that's at least as tall is within two samples, or it's taken for a swell.
- A top is only taken for a swell if the signal around it stays above about half its height for over 3 minutes, measured from some line between two samples. It's never taken for one if the signal comes down to the trace's very lowest level on both sides, within 3 minutes in all. That a narrow peak is kept on a gradient, or in a long fused group, is only tested.
- A peak's height is taken at the sample that "Writing a filter" says, leaving out its own riders. Just the choice of that sample is proved.
- The answer is `too_many_peaks` just when there are over 50,000. Storing that as the run's `failure` is only tested.

Those peaks are found in the samples that `from`, `to` and `blank` leave, once their dips are bridged, and their positions count from the uploaded trace's start. These hold of those samples.
- They're three or more in a row of those that were uploaded, each less the blank's sample at the same position.
- The first isn't before `from`, the last isn't after `to`, and any that's left out is before `from` or after `to`. So with neither, they're the whole trace. Working out a sample's time, and which settings are refused, are only tested.
- Bridging never adds, removes or lowers a sample. It only raises one that's within about 36 seconds of a straight stretch or an end of the trace, and no higher than the trace's highest such stretch or end.

Those times are longer in a slowly sampled trace, as "Peak or baseline" says.

These hold of the server.
- An upload or a request for an integration that's accepted has queued a job for its lab. That the job names the right run and integration is only tested.
- A job integrates the trace that it loads, under the settings that it loads with it. It inserts just the peaks that it found, once in each transaction, and none unless its lookup says that the run is still there. That the lookup keeps a removal out is only tested.
- The check for uploading passes only an instrument. Those for changing the lab, choosing an integration and removing a run pass only a manager. Those for filters and for integrating again pass only an analyst or a manager. That each route makes the right check, on the caller's true role, is only tested.
- A caller is let in as their own account, and filters are only asked for in that account's name. The admin is let into no lab, and only gets the lists of labs and accounts. Routes and jobs ask for a lab's data only through the functions that src/main.stet lists. That it's the caller's own lab is only tested.

**The proofs stop** at each SQL statement, since they can't see which rows it reads or writes. So they don't cover what a filter finds, the order of its matches or what a removal deletes. They trust the libraries and sign-in. They don't say that an integration finishes, that a real swell or dip is noticed, or that the noise or a baseline is the right one. They take the limits of 3 minutes, 36 seconds, two samples and 50,000 from the code's own constants.

### Checked by the database, at each commit

Postgres refuses any change that breaks one of these rules. An integration whose peaks it refuses ends as `gave_up`.
- An integration leaves `pending` once, and its peaks and its `failure` agree with its `status` and `peak_count`. Its settings and its peaks never change, and are only removed with the run.
- A run keeps its name, column, interval and number of samples. Its integrations are numbered from 1 without gaps. It shows exactly one of them, and can only change to one that's `integrated`.
- Every peak has 0 <= start < apex < end < `sample_count`. Just the riders have a parent, which is another peak of the same integration.
- A run's trace, integrations and peaks are in its lab, and can't outlast it. A blank is one of that lab's runs when it's named, and a filter is in its owner's lab.

### Only tested

**Where each baseline lies, which peaks are fused and what they measure** are tested on synthetic traces, with noise, gradients, shoulders, dips, saturation and fused groups of up to 30 peaks. Drawn runs that keep to the limits above have to give their true areas within 3%, apart from what the noise in a long shoulder's feet cuts off. Other tests check that a drop is at the valley, that any upload's integration finishes, and that integrating again agrees with uploading those samples. The draws have limits of their own.
- Under an estimated noise, the peaks go down to 50 standard deviations of it, or 375 for their total area and 500 for each one's.
- A clear peak is drawn 150 seconds or more from two close, symmetric peaks with a dip between them, or 4 minutes if it has a shoulder.
- A long search can fail. About one draw in 70,000 of a brief dip is wrong, as is one in 70,000 of a low shoulder. In one of 200,000, a dip among peaks makes straight baseline part of a shoulder. Nor do the draws leave out the rare bend that's kept as a peak, or straight flanks that overlap.

**What the routes do** is tested against a real database. That includes these rules.
- A filter's unknown name is refused with its position, and the database finds just the peaks that match in memory.
- Matches come in the order that was asked for, and no page or spreadsheet mixes two integrations of a run.
- Under simulated crashes, lost replies and races, an accepted integration is never left waiting or worked out without its blank, and a run is removed whole or not at all. A slow removal holds up no other request or job.
- Each route keeps labs, analysts and roles apart. No reply depends on another lab's run or another analyst's filter, apart from the id of a new one.

**The largest inputs** are tested on the built server, as are choices and removals during a download. Drawn filters that say `run.` up to 50 times have to give a first page there in under 2 seconds.
