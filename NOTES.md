# Notes

## Open questions

- **Should a peak that the trace cuts off be marked?** Its baseline ends at the last sample, however high that is. A peak whose apex was 1.5 deviations from the end got 65% of the area that the trace holds, with a `split` of `baseline`. One that's fused with a cut-off top lost 37%.
- **Is rule 9's exception for straight flanks acceptable?** Where several overlap, their sum can be straight and level, and is then taken for the baseline beside a dip. That's about one in 2,000 drawn groups that mix tailing and fronting triangles, and the drawn test fails on them. A stricter rule left real dips on gradients unbridged.
- **Do labs need limits on what they cost each other?** Nothing limits how much one stores. At a ratio of 1, a contrived trace of 49,000 nested riders used ten tries of a minute each before `gave_up`, and one lab's runs may hold three of the four workers.
- **Will anyone download more than a million sorted rows?** The time grows with the square of the size. A million took 54 s with a `sort`, and 5 s without, so about eight million would pass the hour's limit. Sorting once would need a temporary file, or would let a slow client hold a database connection.
- **May labs tell how busy others are?** The gaps in their ids show it. Ids for each lab would hide that, but would change those that are stored.
- **Are rule 9's limits near the noise acceptable?** It was asked for with none, but it never held there. Under 15 times the noise, a group's area was up to 16% off with every top stored, since its feet are lost in the noise. Under 7 times, about one in 15,000 of the hardest groups lost a low, broad top, whose flank looks like a low gradient with a peak on it. Keeping that top would make such gradients peaks, against rule 8.
- **Should rule 8 give way where a top is kept in doubt?** About one in 60,000 drawn runs stores a bend of the baseline as a peak, though it meets no limit in README.md, and a clear peak that's fused with it gained up to 19%. It takes a peak about 30 s before a gradient's sharp top, or a dip beside a peak on a gradient. Those count as faults, and the drawn tests fail on them. A wider tolerance cured some, but lost a low top from a fused group, and a lost peak is worse than a false one.

## Rules that must always hold

1. Every peak's start, apex and end are positions in its trace, with start < apex < end.
2. Peaks that a perpendicular drop splits never share a sample, and a skimmed peak lies entirely inside its parent's range.
3. A fused pair is skimmed exactly when the smaller apex is below the lab's fraction of the larger.
4. A filter that names anything but a stored peak or run column is refused, and I'm told where.
5. The database finds a peak for my filter exactly when matching that peak in memory does.
6. A run that was accepted is never left waiting, and its peaks are stored once: all of them or none. They agree with its `status` and `peak_count`, and never change.
7. Nobody sees or changes another lab's runs, or another analyst's filters.
8. A peak that stands clear of its neighbors has the same area, within a few percent, whether the baseline is level, follows a gradient or has a dip beside it, within the limits that README.md gives.
9. On a level baseline with no dip, fused peaks that are each under 90 s wide at half their height are all stored, if each has a top that clears the noise, and is at least 10 times as high as the noise. If each is at least 15 times as high, their areas add up to the group's, within a few percent. For those two limits, a noise of under 8 counts is taken as 8. That goes for saturated peaks too, but not where README.md says that a valley may still be bridged.
10. A skimmed peak's height is its greatest above its own baseline, leaving out its own riders, strictly between its start and its end.
11. A page's `next` is accepted only under the order that gave it.

## Other rules

- A run keeps the ratio that its lab had at the upload. Changing it doesn't integrate old runs again.
- A peak has to rise and then fall by more than the run's `noise`. So a shoulder with no top of its own isn't a peak, and nor is a dip or a peak whose top the trace cuts off.
- Peaks are found and measured with the dips bridged, so a peak that stays below the baseline inside a dip is missed. The stored trace is as it was uploaded. To find a dip, the trace's first and last samples count as level stretches, if it has any straight one.
- A peak whose flank the trace cuts off is measured from a line to the trace's first or last sample, and so loses area.
- Two tops that are two samples apart are one peak, since there's no room to split them. A flat top's apex is its middle.
- Peaks are fused if the signal between them stays above the baseline by more than a quarter of the noise, and by a count at least. The baseline is a straight line under each group of fused peaks.
- For the ratio, both apexes are measured from the baseline that the fused pair shares, so the smaller includes the tail that it stands on. Its stored `height` is from its tangent.
- A smaller peak that comes first is skimmed off the larger one's front.
- When three or more peaks are fused, a skimmed peak counts as part of its parent, which is then paired with the next peak along. So a small peak between two large ones is skimmed off just one, and those two are split by a drop. It goes to the side of its higher valley if the ratio allows either, and on a tie to the tail. Riders that are fused with each other are split by the same rule, measured from their tangent.
- At a drop, the valley's sample goes to the earlier peak, unless the later one's apex comes right after it.
- A parent's area and tailing leave out its riders, and include what's under their tangents. Its `split` is `baseline` unless it also has a drop.
- If a drop cuts a peak off above 5% of its height, the width for its tailing factor ends at the drop. That can mislead, and `split != "drop"` leaves out those that aren't riders.
- Indexes are linear in time (van den Dool and Kratz), and not the logarithmic ones for isothermal runs. For a peak outside the standards, the nearest two are extended.
- Samples are whole counts, so that the ratio is compared exactly. An instrument that reports 1.234 mAU sends a smaller unit.
- The first sample is at time 0. Measurements are stored to six decimal places.
- Standards may come in any order, but their indexes have to rise with their times.
- A run with over 50,000 peaks fails with `too_many_peaks`, and one whose ten tries all break fails with `gave_up`. A failed run has no peaks, and can be uploaded again.
- Ids come from one counter for all labs. So the gaps in mine tell me how many runs or filters others have added, but nothing about them.
- Each of an analyst's filters has its own name, and they may keep 1,000. One may have 10,000 bytes and 500 comparisons, and may say `run.` 50 times. Sort keys count toward those two.
- A filter that compares values of different kinds, such as `area = "large"`, is refused when it's saved.
- A comparison with a null is false, but `a != b` means `not a = b`. `contains`, `starts_with` and `like` ignore the case of ASCII letters, and `=` doesn't.
- Matches are in order of run and then of peak. Under a `sort`, ties go the same way, in the direction of its last key.
- A spreadsheet has the runs that were integrated when its download began, which may take an hour at most.
- In a spreadsheet, a run's name or column gets a `'` in front if it could be taken for a formula or changed as a number.
