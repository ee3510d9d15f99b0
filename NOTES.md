# Notes

## Rules that must always hold

1. Every peak's start, apex and end are positions in its trace, with start < apex < end.
2. Peaks that a perpendicular drop splits never share a sample, and a skimmed peak lies entirely inside its parent's range.
3. A fused pair is skimmed exactly when the smaller apex is below the lab's fraction of the larger.
4. A filter that names anything but a stored peak or run column is refused, and I'm told where.
5. The database finds a peak for my filter exactly when matching that peak in memory does.
6. A run that was accepted is never left waiting, and its peaks are stored once: all of them or none.
7. Nobody sees or changes another lab's runs, or another analyst's filters.
