# Reviews

## 2027-01-07, at 28e7229

Two bugs, both of which take a lot of data. I saw no lost data, no answer that the spec rules out, and nothing that crossed between labs.

### Bugs

**1. Retrying a slow removal shuts out every other lab.**
- Input: a run of 0, 0, 100, 0, 0, 300, repeated 25,000 times, and then 0, with an `interval` of 1 and a `noise` of 0, is integrated 99 more times. Its manager sends `DELETE /runs/:id` from a client that hangs up after 2 s and tries again, under one `Idempotency-Key`. Another lab uploads a run of 11 samples every 5 s.
- Right answer: the other lab goes on getting 202s. README.md says only that "other writes to that run wait meanwhile".
- What it did: from 30 s in, the other lab's upload hung for 30 s and got a 503. Its `GET /lab` then waited until the removal ended, at 64 s. With a retry every second, that lab got no service for 52 s. With one every 5 s, which came to 12 tries, it wasn't held up.

**2. A filter that says `run.` many times takes minutes to download.**
- Input: a lab has 8,000 runs of 50 peaks each, in a freshly analyzed database. A filter leaves out 48 of them, as `run.id != 1 and run.id != 2 and …`, which is within the limit of 50. It's downloaded with `?sort=-area`.
- Right answer: 397,600 rows in seconds. Written as `run.id not in (1, 2, …)`, it gives the same file in 9 s, and a page in 0.2 s. README.md only warns of sorted downloads of over a million rows.
- What it did: 206 s for the file, and 11 s for a page. With 20 runs left out the file took 72 s, and with 10 it took 33 s. A page of 48 `run.name contains …` joined by `or` took 4 to 5 s.

### For the owner to decide

README.md or NOTES.md allows each of these, but each could hurt a user. In all but the last, the run is `integrated`, with no warning. The traces have ten samples a second, noise with a deviation of 10 and no `noise` given. Widths are at half height.
- **A removed blank still shapes another run's peaks.** The ticket's run A, integrated against the blank 0, 0, 4000, 2000, 1000, 0, 0, 0, 0, 0, 0 and chosen, keeps the areas 5250 and 800 once that blank is removed. The manager isn't told that it was in use. This is NOTES.md's open question.
- **A clear peak on a steep, straight gradient is lost or moved.** On a slope of 100 counts a second, a peak 20 s wide and 1,000 high has no top, and isn't stored. One that's 2,000 high has the right area, but comes 4 s late, with a tailing of 0.84 in place of 1. The loss follows from NOTES.md, but README.md only warns of it on a bend.
- **A peak that's cut off isn't marked.** One that's 5 s wide, with an area of 53,223, got 17,602 when the trace ended 2 s after its apex, and 18,892 when `to` did.
- **A broad peak is dropped.** A lone one that's 200 s wide and 100,000 high gave no peaks.
- **A wrong estimate stores noise as peaks.** One peak in 600 s gave 1,278 once the trace was padded with 1,000 zeros. One peak in 255 samples gave 45, and in 256 gave one.
- **A drop or a dip skews the tailing.** Two equal, symmetric peaks, 5 s wide and 7 s apart, got 0.82 and 1.3. One sample that fell to 0 on a peak's flank made a false peak with a tailing of 17.
- **An index outside the standards may be negative.** With 800 at 300 s and 900 at 320 s, a peak at 1 s got -695.
- **A large removal can hold up its lab's new runs.** With four integrations of that run still pending, a new run of 11 samples stayed `pending` for the whole 32 s. A choice and a request to integrate the run that was being removed got a 503 after 30 s.

### Also tried, with nothing wrong

- About 130 odd filters on runs with odd names, in the database and in memory, and those names in a spreadsheet.
- 300 random sorts against a model, in pages and spreadsheets, each continued after a removal or a choice. Names and columns of 800, 801 and 1,600 bytes, under a sort by every column too.
- Removal by each role and by another lab, retries under old keys, and every route of a removed run.
- Ten callers at once who upload, integrate, choose, remove and download, on one server and on two.
- Killing the server during jobs, and during the removal of 3 million peaks, which left the run whole.
- Choices during downloads of 400,000 rows, and a removal during one over HTTP/1.0, which was reset.
- 30,000 random traces, for failed jobs and impossible measurements. 8,000 with known areas, clear on a slope or fused on the level, were all within 4%. Twelve of a million samples each took under 3 s.

I didn't try the deep nest of riders, a sorted download of over a million rows, or the rare bends and bridged valleys that README.md names.
