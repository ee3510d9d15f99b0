# Reviews

## 2027-01-07, at 28e7229

Two bugs, both of which take a lot of data. I saw no lost data, no answer that the spec rules out, and nothing that crossed between labs.

### Bugs

**1. Retrying a slow removal shuts out every other lab.**
- Input: a run of 0, 0, 100, 0, 0, 300, repeated 25,000 times, and then 0, with an `interval` of 1 and a `noise` of 0, is integrated 99 more times. Its manager sends `DELETE /runs/:id` from a client that hangs up after 2 s and tries again, under one `Idempotency-Key`. Another lab uploads a run of 11 samples every 5 s.
- Right answer: the other lab goes on getting 202s. README.md says only that "other writes to that run wait meanwhile".
- What it did: from 30 s in, the other lab's upload hung for 30 s and got a 503. Its `GET /lab` then waited until the removal ended, at 64 s. With a retry every second, that lab got no service for 52 s. With one every 5 s, which came to 12 tries, it wasn't held up.

**2. A filter that says `run.` many times takes minutes to download.**
- Input: a lab has 8,000 runs of 50 peaks each, in a freshly analyzed database. A filter leaves out 48 of them, as `run.id != 1 and run.id != 2 and …`, which is within the limit of 50. It's downloaded with `?sort=-area`.
- Right answer: 397,600 rows in seconds. Written as `run.id not in (1, 2, …)`, it gives the same file in 9 s, and a page in 0.2 s. README.md only warns of sorted downloads of over a million rows.
- What it did: 206 s for the file, and 11 s for a page. With 20 runs left out the file took 72 s, and with 10 it took 33 s. A page of 48 `run.name contains …` joined by `or` took 4 to 5 s.

### For the owner to decide

README.md or NOTES.md allows each of these, but each could hurt a user. In all but the last, the run is `integrated`, with no warning. The traces have ten samples a second, noise with a deviation of 10 and no `noise` given. Widths are at half height.
- **A removed blank still shapes another run's peaks.** The ticket's run A, integrated against the blank 0, 0, 4000, 2000, 1000, 0, 0, 0, 0, 0, 0 and chosen, keeps the areas 5250 and 800 once that blank is removed. The manager isn't told that it was in use. This is NOTES.md's open question.
- **A clear peak on a steep, straight gradient is lost or moved.** On a slope of 100 counts a second, a peak 20 s wide and 1,000 high has no top, and isn't stored. One that's 2,000 high has the right area, but comes 4 s late, with a tailing of 0.84 in place of 1. The loss follows from NOTES.md, but README.md only warns of it on a bend.
- **A peak that's cut off isn't marked.** One that's 5 s wide, with an area of 53,223, got 17,602 when the trace ended 2 s after its apex, and 18,892 when `to` did.
- **A broad peak is dropped.** A lone one that's 200 s wide and 100,000 high gave no peaks.
- **A wrong estimate stores noise as peaks.** One peak in 600 s gave 1,278 once the trace was padded with 1,000 zeros. One peak in 255 samples gave 45, and in 256 gave one.
- **A drop or a dip skews the tailing.** Two equal, symmetric peaks, 5 s wide and 7 s apart, got 0.82 and 1.3. One sample that fell to 0 on a peak's flank made a false peak with a tailing of 17.
- **An index outside the standards may be negative.** With 800 at 300 s and 900 at 320 s, a peak at 1 s got -695.
- **A large removal can hold up its lab's new runs.** With four integrations of that run still pending, a new run of 11 samples stayed `pending` for the whole 32 s. A choice and a request to integrate the run that was being removed got a 503 after 30 s.

### Also tried, with nothing wrong

- About 130 odd filters on runs with odd names, in the database and in memory, and those names in a spreadsheet.
- 300 random sorts against a model, in pages and spreadsheets, each continued after a removal or a choice. Names and columns of 800, 801 and 1,600 bytes, under a sort by every column too.
- Removal by each role and by another lab, retries under old keys, and every route of a removed run.
- Ten callers at once who upload, integrate, choose, remove and download, on one server and on two.
- Killing the server during jobs, and during the removal of 3 million peaks, which left the run whole.
- Choices during downloads of 400,000 rows, and a removal during one over HTTP/1.0, which was reset.
- 30,000 random traces, for failed jobs and impossible measurements. 8,000 with known areas, clear on a slope or fused on the level, were all within 4%. Twelve of a million samples each took under 3 s.

I didn't try the deep nest of riders, a sorted download of over a million rows, or the rare bends and bridged valleys that README.md names.

## 2027-01-08, at af4272b

Two bugs, both wrong areas on small traces, in runs that end as `integrated` with no warning. The code is the same as at the last review, whose two bugs I didn't try again. Peaks are Gaussian unless said otherwise, and widths are at half height.

### Bugs

**1. A brief dip on a straight gradient makes a false peak, and can triple a clear peak's area.**
- Input: 5,000 samples with an `interval` of 0.1 and no `noise`. Sample `i` is `5*i + max(0, 5000 - 125*abs(i - 2500))`, which is one triangle at 250 s on a slope of 50 counts a second. Then lower sample 2016 by 250, which is 48 s before the apex. The estimated noise is 4.
- Right answer: one peak, from sample 2460 to 2540, with an area of 20,000. That's what it gives without the dip, without the slope, or with the dip at sample 2000. NOTES.md's rule 8 asks for it, and README.md says that a dip is bridged. This one is 60 times the noise and has minutes of straight baseline around it, so none of the listed exceptions fits.
- What it did: the peak went from sample 2017 to 4988, with an area of 57,138. A false peak at 201.5 s got 25,088. Both have a `split` of `baseline`. Of the 30 positions from 2000 to 2029, those from 2010 to 2024 gave two peaks.
- It happens on gentler slopes, on falling ones and in noise too. With `1*i` and a dip of 50, the area was 27,308. With noise of deviation 10, a slope of 20 counts a second, and a dip 1 s wide and 250 deep, 10 of 30 traces were wrong. A peak of 15,967 then got about 48,000.

**2. A peak is cut off at its shoulder, on a level baseline, and loses up to a quarter of the area.**
- Input: 1,200 samples with an `interval` of 0.5 and a `noise` of 100, on a level of 500. A peak at 300 s is 30 s wide and 10,000 high. A shoulder at 360 s is 60 s wide and 600 high. The samples are just rounded.
- Right answer: about 357,660 in all, which a `noise` of 0 gives. README.md says that a shoulder "belongs to its peak, which goes on until the signal is back at the baseline". Its exception is a shoulder that keeps over a quarter of its height 2 minutes from the apex, and this one keeps 6%.
- What it did: one peak of 303,660, which is 15% short. It ends at 339.5 s, where the signal is still 516 above the baseline, or five times the noise. With noise of deviation 10 and no `noise` given, 59 of 100 traces were over 5% short, and 24 of 100 at ten samples a second.
- A peak 40 s wide, with a shoulder 68 s later that's 66 s wide and 1,100 high, got 388,142 for 503,066. With that random noise, all of 100 traces were short. Narrow peaks can do it too: one 5 s wide, with a shoulder 11 s later that's 10 s wide and 300 high, lost about 8% in 85 of 100, at ten samples a second.
- It takes a low shoulder that's broader than its peak. That was 2 of 10,000 pairs that were drawn widely, and 29 of 14,600 with such a shoulder.

### For the owner to decide

README.md or NOTES.md allows each of these, but each could hurt a user, and none gives a warning. The traces have ten samples a second, noise with a deviation of 10 and no `noise` given, unless said otherwise.
- **Subtracting a blank scrambles a saturated peak's time and tailing.** A symmetric peak at 300 s, clipped flat for 18 s, had a tailing of 1. Less a level blank with the same noise, six such runs got 292 to 309 s, and tailings of 0.62 to 2.22. So one would match `tailing > 1.8`.
- **A shallow dip on a gentle gradient triples a clear peak's area.** On a slope of 2 counts a second, a dip 10 s wide and 300 deep, 50 s before a peak of 15,967, gave it about 55,500, and made a false peak. On a level baseline it did no harm. README.md's exception for a "slow or shallow" dip seems to cover this.
- **A wandering baseline doubles a small peak's area.** A sine of ±300 with a period of 5 minutes took a peak of 53,223, which is 10,000 high, to 103,338. It also made four false peaks.
- **A wide negative peak isn't bridged.** Two that were 30 s wide, 5,000 deep and 200 s apart turned the baseline between them into a peak with an area of 839,659.
- **A spike becomes the parent of the peak that it lands on.** One sample that was 200,000 too high, 3 s after the apex of that peak of 53,223, left it as a `skim` of 30,339.
- **A late shoulder cuts a clean peak short.** With no noise and two samples a second, a peak 54 s wide with a shoulder a tenth as high, 79.5 s later and 64 s wide, lost 18% of their area. That shoulder is within the exception that bug 2 is outside.

### Also tried, with nothing wrong

- Clear, tailing peaks at 0.5 to 80 samples a second, and 10,800 fused groups of three shapes at 0.2 to 40. The one wrong group was that late shoulder.
- Steps in the baseline, column bleed, solvent tails with riders, and Lorentzian peaks.
- 40,000 traces of plateaus, ramps and ties, with counts up to 10¹². None failed, and no area, height or tailing was impossible.
- Nests of 49,000 riders, which took under a second. Six awkward traces of a million samples, at up to 10,000 a second, each took under 3 s.
- Odd bodies, numbers, ids, sorts and cursors, and paging through filters with the longest names while deleting them.
- One `Idempotency-Key` across bodies, runs, instruments and a replaced token.
- Cutting the database's connections 32 times during 3,000 keyed uploads. Each was stored and integrated once.
- Twelve of the largest uploads at once, while other labs went on uploading.
- Downloads during which the filter was edited or deleted, the token was replaced, the connections were cut, or 4,000 runs had another integration chosen. Each was whole.
- A sorted download of 1.4 million rows, which was in order and took 50 s.

I didn't try an upgrade from an older build, or a Postgres other than 15.
