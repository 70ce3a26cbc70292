# Reviews

## 2027-01-08, of 9f9f9f2
I found one bug, in the speed of `search`, and no wrong figure, verdict or recommendation.

### Bug: `search` takes a quarter of an hour on a small design, and can be slower than `compare`
**Input.** Run `search` on examples/ranges.json, which takes 4 s as it is, with one of these changes:

| | Change | Schedules | `search` took |
|-|-|-:|-:|
| A | Add a part that no inspection covers, `"valve": {"failure_chance": 1e-5}`, and the loss `["main pump", "valve"]`. Set `limit` to `1e-6`. | 20,000, of which 137 pass | 16 minutes |
| B | Remove `"noticed": true` from the main pump. | 20,000, of which none passes | 12 minutes |
| C | As A, but with a valve chance of `1e-4`, a `limit` of `9e-6`, sensor tests of `{"from": 5, "to": 100, "step": 5}` and pump runs of `{"from": 10, "to": 200, "step": 10}`. | 400, of which none passes | 83 s |

**The right answer** is the same tables, in seconds. A hidden fault that no inspection covers is an ordinary thing to study, and the owner asked for about 20 s for these ranges on the example's design. A plain floating-point script flies every flight of all 20,000 schedules in 8 s for A and 3 s for B, and picks the same five in the same order, so these aren't near ties. README.md says that `search` "saves less" when schedules are ruled out late, and its worst time is 30 s. So it shouldn't take longer than `compare`.

**What the program did.** It printed nothing until the times above. Its tables for A (schedules 1019, 621, 619, 816 and 618) and B (1, 3, 2, 401 and 402) were right. On C, `compare` took 45 s, so `search` took nearly twice as long. C was timed alone, and A and B beside other runs, each with a core of its own.

### For the owner to decide
README.md or NOTES.md names each of these gaps. None is a bug, but each could hurt a user.
1. **Should a study be refused, or get a warning, if an inspection is `part_of` one that finds less?** In examples/gearbox.json, make both small inspections part of the teardown, and leave the backup pump out of the teardown's `detects`. With intervals of 25, 50 and 50, `compare` shows a pump run every 50 flights, but none is ever done, and nothing checks the pump. The peak is 2.015e-6 and fails. Without `part_of`, it's 2.416e-7 and passes. The figures are true, but the report doesn't say why.
2. **Should a recommendation say that it holds only for the run?** The one for examples/ranges.json, a sensor test every 22 flights and a pump run every 65, peaks on flight 130 of 1,000, so it looks settled. Yet in a run of 5,000 it breaks the limit on flight 1,166, and reaches 2.592e-7. Both faults are covered, so README.md's advice about a fault that's never covered doesn't warn of this. And with `flights` at 30, the example's design is recommended "no inspections".
3. **Should `compare` point to `search` before it starts on a huge study?** It took 89 s and 82 MB for 2,000 of the example's schedules, and prints nothing until the end. One line of ranges can ask for 50 times as many.

### What I tried
- **Answers.** All four commands agreed with an exact model of my own on 1,500 random studies of up to 4 parts, 4 inspections and 20 flights. They mixed `part_of`, ranges, "never", nesting, repeats, ties, chances of 0 and 1, and limits within 1e-18 of a peak. I checked every row's cells, the recommended number and the exit code. Of those studies, 102 were rightly refused.
- **Skips.** The ticket's schedule takes 2610 minutes. The minutes are also right in a run of 2^63 - 1 flights, with intervals near 2^62.
- **Reading.** About 130 odd studies and command lines were each read or refused rightly: huge exponents, million-digit numbers, bad ranges, repeated and escaped keys, each wrong `part_of`, control characters in names, and other encodings.
- **Files.** I tried a study cut short at every byte, doubled, inside a list, behind a link and through a pipe, a report piped back in, and a full or closed output.
- **Size.** These each took under 30 s: 20 parts for three flights, every command on 10,000 flights, a search of 100,000 schedules with `part_of`, and searches of 20,000 with all minutes or all peaks tied, a limit of 0 or 1, or 18-place chances.

## 2027-01-08, a second review, of 0d37dd5
I looked where the review above didn't. I found one more bug, also in speed, and no wrong figure, verdict or recommendation. The code hasn't changed since that review, so its bug is still open. Times are of the release build, with a core for each run.

### Bug: ten more noticed parts make the example take 12 minutes, though they add no hidden state
**Input.** In examples/gearbox.json, set `limit` to `3e-7`. For N from 1 to 10, add the part `"oil line N": {"failure_chance": 1e-6, "noticed": true}` and the loss `["oil line N", "backup pump"]`. Run `compare`. That's 13 of the 20 parts allowed, nine schedules and 1,000 flights.

**The right answer** is the same report, in seconds. Listing each noticed failure that calls on the backup is an ordinary way to describe a design, and this one still has only the example's four hidden states. My exact model, in plain Python, gives all nine rows in 4.5 s. The program itself prints the same report, byte for byte, in 0.4 s if the ten lines are written as one part with a chance of `1e-5`.

**What the program did.** It printed nothing for 748 s, used 384 MB, and then rightly recommended schedule 6. With no oil lines it takes 0.2 s, with five 9 s, and with seven 60 s. With 17, `states` took 76 s and 2.1 GB to reach just flight 25 of schedule 6. README.md does warn that the time doubles with each part, though here it's nearer 2.3 times. I count it as a bug because these parts carry nothing from one flight to the next.

### One more input for the open bug in the speed of `search`
In examples/ranges.json, set `flights` to 10000 and `limit` to `1e-9`. Here every hidden fault is inspected. `search` took 130 s to show the right five schedules (1, 2, 3, 201 and 4). `compare` on just those five takes 31 s, and a floating-point search finds them in 0.7 s.

### For the owner to decide
**Should README.md warn that a missed fault gets a fresh chance at every inspection?** The model says so, but a team might enter `0.9` to mean that a pump run can never see one kind of fault in ten. The example's recommended schedule 6 passes with a peak of 2.419e-7. On that other reading it fails, at 4.107e-7. To see this, split the backup pump into a part of `1.8e-5` that a pump run always finds and one of `2e-6` that it never does, each in a loss with the main pump. It isn't a bug, but the mistake makes a design look safer than it is.

### What I tried
- **Wide studies.** All four commands agreed with an exact model of my own on 200 random studies of 9 to 20 parts, 5 to 70 inspections and 3 to 9 flights, with `part_of`, "never", shuffled keys, and names with commas, accents and Chinese. Besides the figures, I checked words that aren't proved: the names of states, `then inspected`, and the intervals that a recommendation spells out.
- **Long numbers.** Every row of `flights` and every digit of `states --exact` agreed too, for 3 parts over 10,000 flights, 6 parts over 1,000, and inspections after every flight.
- **Reading.** About 100 odd values and 20 command lines were each read or refused rightly: lists that look like ranges, `null` and wrong types in place of defaults, missing and misspelled fields, and numbers such as `"1,5"`, `"95%"`, `"1:30"` and `0x10`.
- **Other searches.** These each took under 15 s: runs of up to 10,000 flights in which some schedule passes, six limits from 1e-8 to 6e-7, `--top 500`, detection as low as 0.2, and an inspection that changes no risk.
- **Long runs.** One schedule of 40,000 flights takes 31 s, or 170 s if it inspects after every flight.
- **Surroundings.** A study that's overwritten and deleted during a search, another locale or terminal width, and the development build all left the report unchanged.
