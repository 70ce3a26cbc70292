# Notes

## Open questions about the spec
- **Is a flight's risk counted from the start of the run, or for an aircraft that takes off on that flight?** It's taken to be the second. That figure is never the smaller, and with the first, earlier losses would make later flights look safe.
- **Does the order of failures within one flight matter?** It's taken not to. A combination that's complete by the end of a flight is a loss, even if the backup failed last.
- **Is an inspection that falls due after the last flight counted as labor?** It is, although it lowers no risk within the run. So every 500 flights costs twice as much as every 1,000 in a run of 1,000. This can decide the recommendation: in 50 flights, a 150-minute inspection every 26 beats a 100-minute one every 25, which would win if its second weren't counted.
- **May an interval be longer than the run?** It may. That inspection is never done and costs nothing, so the example cut to 30 flights can recommend "teardown every 5000 flights", though nothing after flight 30 was worked out. The alternative is to refuse such an interval.
- **Is a part that's in no loss combination a mistake?** It's taken not to be, so that a combination can be left out to see its effect. But a forgotten one then goes unremarked: without its second combination, the example recommends schedule 7, which fails with it. The alternative is to refuse the study.
- **How large may a study be?** The spec gives no bounds. The table of states doubles with each part, so more than 20 parts are refused. So is a chance with more than 18 decimal places, which is never rounded, so 1/30,000 as a script writes it has to be shortened by hand. The number of flights has no limit.

## Rules that must always hold
1. The chances of all states, including past losses, total exactly one after every flight.
2. An inspection repairs only what it covers and detects. A fault that it misses is still there on the next flight.
3. A schedule passes only if its worst flight meets the limit, however good its average is.
4. The schedule that's recommended passes, and none that passes takes less labor. If any passes, one is recommended.
5. A lost aircraft stays lost: no inspection brings it back.
6. Rounding never decides a verdict, and a printed risk is never lower than the true one.
7. A mistake in a study, such as a misspelled part, is refused and never ignored.

## Other rules
- Inspections that fall due together each take their full time, and each has its own chance to find a fault. Repairs take no time.
- Minutes are as planned, and aren't reduced by the chance that the aircraft has been lost by then.
- Once a loss is certain, the run ends, and its peak risk is 1.
- Schedules are numbered in the order of their entries. Within an entry, the inspection that's named last changes fastest. A schedule that's listed twice is shown twice.
- A study with no loss combinations or no schedules is refused. So is an empty combination, one that names a part twice, an empty list of intervals, and an unknown or repeated field.
- A chance or a number of minutes may be in quotes, as in `"0.9"` or `"2e-5"`, and is then read as that number.
- `states` leaves out the states whose chance is zero.
