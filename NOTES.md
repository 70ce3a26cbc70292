# Notes

## Rules that must always hold
1. The chances of all states, including past losses, total exactly one after every flight.
2. An inspection repairs only what it covers and detects. A fault that it misses is still there on the next flight.
3. A lost aircraft stays lost: no inspection brings it back.
4. A schedule passes only if its worst flight meets the limit, however good its average is. No risk or verdict depends on what's done, or left undone, after the last flight.
5. If any schedule passes, `compare` and `search` recommend the same one. It passes, and none that passes takes fewer minutes, counting just the inspections that are done between two flights of the run. Each row that `search` shows has the true figures and verdict, and apart from repeats, no schedule that it leaves out ranks ahead of one that it shows. A shorter interval isn't always safer, so no schedule is judged by its neighbors.
6. Rounding never decides a verdict or a rank, however close two risks are, or however small. A printed risk is never lower than the true one.
7. A mistake in a study, such as a misspelled part, is refused and never ignored. Every command refuses it, so it never gets a verdict.
8. A nested study has all of its entries' schedules that nest, and no others.
9. An inspection is skipped only at a stop where the one that it's part of is done.

## Other rules
These are the ones that neither SPEC.md nor README.md gives.

Reading a study:
- A chance or a number of minutes may be in quotes, as in `"0.9"` or `"2e-5"`. One with too many decimal places is refused, and never rounded.
- An interval or a range's number has no point, exponent or quotes, and is below 2^63. `"never"` is in lower case, and any other word is refused.
- The number of flights has no limit. A range's `to` may reach past the run, if no step lands there.
- A name is blank if it's empty or only spaces, which include tabs, line breaks and Unicode's other spaces. A name may have commas.
- A study with no loss combinations or no schedules is refused. So is an empty combination, one that names a part twice, an empty list of intervals, and an unknown or repeated field.
- One loss combination is enough for a part, even if it contains another.
- A `part_of` of `null` is refused, like any other wrong one, even if no schedule uses its inspection. One whose larger inspection finds less is accepted with no warning.
- If several parts are in no combination, or several inspections have a wrong `part_of`, the message names the first in the file.
- The limit on schedules is checked before any interval's length, and that before nesting. So an interval that's too long is refused even if nesting would drop it.

Running it:
- Inspections that are done at the same stop each take their full time. Repairs take no time.
- Once a loss is certain, the run ends, and its peak risk is 1.
- Schedules are numbered in the order of their entries. Within an entry, the inspection that's named last changes fastest.
- `compare` shows a schedule that's listed twice both times. For `search`, an inspection that's `"never"` done is the same as one that's left out.
- `compare`'s line about `search` counts repeats, but not the schedules that nesting drops. It goes on even if standard error can't be written.
- `search` never takes much longer than `compare`.
- `states` leaves out the states whose chance is zero.
