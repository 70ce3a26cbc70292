# Notes

## Open questions about the spec
None.

## Rules that must always hold
1. The chances of all states, including past losses, total exactly one after every flight.
2. An inspection repairs only what it covers and detects. A fault that it misses is still there on the next flight.
3. A schedule passes only if its worst flight meets the limit, however good its average is.
4. The schedule that's recommended passes, and none that passes takes less labor. If any passes, one is recommended.
5. A lost aircraft stays lost: no inspection brings it back.
6. Rounding never decides a verdict or a rank, however close two risks are, or however small. A printed risk is never lower than the true one.
7. A mistake in a study, such as a misspelled part, is refused and never ignored. Every command refuses it, so it never gets a verdict.
8. A schedule's minutes are those of just the inspections that it does between two flights of the run, and none that it skips. `compare` and `search` recommend by those minutes.
9. No risk or verdict depends on what's done, or left undone, after the last flight.
10. `search` recommends exactly the schedule that `compare` does, and each row that it shows has the true figures and verdict.
11. Apart from repeats, no schedule that `search` leaves out ranks ahead of one that it shows. A shorter interval isn't always safer, so no schedule is judged by its neighbors.
12. A nested study has all of its entries' schedules that nest, and no others.
13. An inspection is skipped only at a stop where the one that it's part of is done.

## Other rules
- A flight's risk is for an aircraft that takes off on it, so earlier losses don't make later flights look safe.
- The order of failures within a flight doesn't matter. A combination that's complete by the end of the flight is a loss, even if the backup failed last.
- A study may have at most 20 parts, and a chance at most 18 decimal places. One with more is refused and never rounded. The number of flights has no limit.
- No inspection follows the last flight: it's neither done, listed nor counted. Noticed failures are still repaired then.
- An interval that isn't shorter than the run is refused. So a study of one flight can only have schedules with no inspection. A range's `to` may reach past the run, if no step lands there.
- A range's numbers are written as an interval is: with no point, exponent or quotes, and below 2^63. `"never"` is in lower case, and any other word is refused.
- The limit on schedules is checked before any interval's length, and that before nesting. So an interval that's too long is refused even if nesting would drop it.
- A part that's in no loss combination is refused, even if it's noticed, and the message names the first such part. One combination is enough, even if it contains another.
- A part or an inspection with a blank name is refused. Blank means empty or only spaces, and tabs, line breaks and Unicode's other spaces count as spaces. A name may have commas.
- Inspections that are done at the same stop each take their full time, and each has its own chance to find a fault. One that's skipped finds nothing. Repairs take no time.
- A `part_of` whose larger inspection finds less is accepted, with no warning, though the risk may rise.
- A `part_of` of `null` is refused, like any other that isn't an inspection's name, even if no schedule uses its inspection. If several name the wrong inspection, the message gives the first in the file.
- Minutes are as planned, and aren't reduced by the chance that the aircraft has been lost by then.
- Once a loss is certain, the run ends, and its peak risk is 1.
- Schedules are numbered in the order of their entries. Within an entry, the inspection that's named last changes fastest. `compare` shows a schedule that's listed twice both times. For `search`, an inspection that's `"never"` done is the same as one that's left out.
- A study with no loss combinations or no schedules is refused. So is an empty combination, one that names a part twice, an empty list of intervals, and an unknown or repeated field.
- A chance or a number of minutes may be in quotes, as in `"0.9"` or `"2e-5"`, and is then read as that number.
- `search` never takes much longer than `compare`.
- `compare`'s line about `search` counts repeats, but not the schedules that nesting drops. It goes on even if standard error can't be written.
- `states` leaves out the states whose chance is zero.
