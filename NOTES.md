# Notes

## Open questions

None.

## Rules that must always hold

1. Every peak's start, apex and end are positions in its run's uploaded trace, with start < apex < end.
2. Peaks that a perpendicular drop splits never share a sample, and a skimmed peak lies entirely inside its parent's range.
3. A fused pair is skimmed exactly when the smaller apex is below its integration's fraction of the larger.
4. A skimmed peak's height is its greatest above its own baseline, leaving out its own riders, strictly between its start and its end.
5. Within README.md's limits, a peak's area is its own, to a few percent. A clear peak has the same area on a level baseline as on a gradient. A dip neither makes a peak nor adds area to one, and one among other peaks moves neither a clear peak's feet nor its area. A shoulder's area is never lost, wherever it falls, and straight baseline is never stored as one. This gives way where a top is kept in doubt, since a lost peak is worse than a false one.
6. On a level baseline with no dip, fused peaks that are each under 90 s wide at half their height are all stored, if each has a top that clears the noise, and is at least 10 times as high as the noise. If each is at least 15 times as high, their areas add up to the group's, within a few percent. For those two limits, a noise of under 8 counts is taken as 8. That goes for saturated peaks too, but not where README.md says that a valley may still be bridged.
7. An integration that was accepted is never left waiting, and its peaks are stored once: all of them or none. They agree with its `status` and `peak_count`. Its settings and peaks never change, even if its blank is removed. They stay readable whichever is current, until its own run is removed.
8. A run's integrations are numbered from 1 without gaps, and exactly one is current. Only a manager's choice changes which, and no page of matches or spreadsheet mixes two of them.
9. Integrating again finds the same peaks as uploading those samples under the same ratio and noise, apart from the shift by `from`.
10. A filter that names anything but a stored peak or run column is refused, and the error says where.
11. The database finds a peak for a filter exactly when matching that peak in memory does.
12. Matches come in exactly the order that was asked for, and a page's `next` is accepted only under the order that gave it.
13. Nobody sees or changes another lab's runs, or another analyst's filters. Another lab's run is answered like one that doesn't exist, also as a blank.
14. A run is removed whole or not at all, only by a manager of its own lab, and its id is never used again. No page or download that's begun afterward has any of it, and a download that's under way has all of its matches or none, or else breaks off. The removal holds up nothing but writes to that run, apart from README.md's limit on removals at once. Such a write gets a 404 only once the run is gone, and just one removal gets the 204.
15. A drawn test may leave out inputs that meet a limit in README.md, and no others.

## Other rules

README.md explains the words.

### Finding peaks

- The first sample is at time 0. Measurements are stored to six decimal places.
- For the estimated noise, a window's spread is its range, apart from any steady drift, and saturated tops are left out. The windows start at 32 samples, or 15 seconds if that's less, and 8 samples at least. They double for as long as that widens the spread by a quarter, up to 15 seconds or 32 samples, whichever is more.
- If a doubling more than doubles that spread, the windows have run into peaks, and the first size is used. The exception is a window of up to 4 seconds that goes as far below its mean as above it, as smoothed noise does.
- Of the two straight stretches beside a dip, one's line has to stay above it for 3 minutes outward, which a peak's straight flank doesn't. Both lines have to miss the other stretch by less than the dip's depth. If the nearer stretch is straight for 24 seconds, it's enough that its own line does, or that it moves by less than that depth in 3 minutes.
- A saturated top isn't a straight stretch. That's one at the trace's highest level, if the signal is halfway down or at a valley within 90 seconds, both before the first such top and after the last. In a slowly sampled trace, the times for dips are longer, as README.md says.
- To find a dip, the trace's first and last samples count as stretches, if it has any straight one. Each has the nearest one's slope if it's on that line, within twice the noise, and is otherwise level.
- A peak that stays below the baseline inside a bridged dip is missed.
- Two tops that are two samples apart are one peak, since there's no room to split them. A flat top's apex is its middle.
- Peaks are fused if the signal between them stays above the baseline by more than a quarter of the noise, and by a count at least.
- A peak or its shoulder is back at the baseline once it's that close to it. So one that's broad, and only a few times as high as the noise, leaves a few percent of its own area under that line.

### Splitting and measuring them

- For the ratio, the smaller apex includes the tail that it stands on, though a rider's stored `height` doesn't.
- A smaller peak that comes first is skimmed off the larger one's front.
- When three or more peaks are fused, a rider counts as part of its parent, which is then paired with the next peak along. So a small peak between two large ones is skimmed off just one, and those two are split by a drop. It goes to the side of its higher valley if the ratio allows either, and on a tie to the tail. Riders that are fused with each other are split by the same rule, measured from their tangent.
- At a drop, the valley's sample goes to the earlier peak, unless the later one's apex comes right after it.
- A parent's area and tailing leave out its riders, and include what's under their tangents.
- If a drop cuts a peak off above 5% of its height, the width for its tailing factor ends at the drop. That can mislead, and `split != "drop"` leaves out those that aren't riders.
- Standards may come in any order, but their indexes have to rise with their times.
- Indexes are linear in time (van den Dool and Kratz), and not the logarithmic ones for isothermal runs. For a peak outside the standards, the nearest two are extended.

### Integrations

- An upload is split by the ratio that its lab has at that moment. Changing the lab's doesn't integrate old runs again.
- A null in a request for an integration is the same as leaving that field out.
- An integration that was given no `from` or `to` shows null there. One that was given them shows them as they were sent, even past the trace's end.
- If `from` and `to` leave under three samples, the 400 names `from` if there aren't three from there to the trace's end, and otherwise `to`.
- Pending and failed integrations count toward a run's 100.
- Choosing the integration that's already current is accepted, if it's `integrated`.
- Once a run is removed, a retry of a request to integrate it or of a choice for it gets a 409, for the day that its `Idempotency-Key` is remembered.

### Filters and spreadsheets

- Each of an analyst's filters has its own name, and they may keep 1,000. One may have 10,000 bytes and 500 comparisons, and may say `run.` 50 times. Sort keys count toward those two.
- A filter that compares values of different kinds, such as `area = "large"`, is refused when it's saved.
- A comparison with a null is false, but `a != b` means `not a = b`. `contains`, `starts_with` and `like` ignore the case of ASCII letters, and `=` doesn't.
- Matches are in order of run and then of peak. Under a `sort`, ties go the same way, in the direction of its last key.
- A spreadsheet leaves out a run that's integrated after its download began. It may take an hour at most.
- In a spreadsheet, a run's name or column gets a `'` in front if it could be taken for a formula or changed as a number.
