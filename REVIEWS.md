# Reviews

## 2027-01-08, of 9f9f9f2
I found one bug, in the speed of `search`, and no wrong figure, verdict or recommendation.

### Bug: `search` takes a quarter of an hour on a small design, and can be slower than `compare`
**Input.** Run `search` on examples/ranges.json, which takes 4 s as it is, with one of these changes:

| | Change | Schedules | `search` took |
|-|-|-:|-:|
| A | Add a part that no inspection covers, `"valve": {"failure_chance": 1e-5}`, and the loss `["main pump", "valve"]`. Set `limit` to `1e-6`. | 20,000, of which 137 pass | 16 minutes |
| B | Remove `"noticed": true` from the main pump. | 20,000, of which none passes | 12 minutes |
| C | As A, but with a valve chance of `1e-4`, a `limit` of `9e-6`, sensor tests of `{"from": 5, "to": 100, "step": 5}` and pump runs of `{"from": 10, "to": 200, "step": 10}`. | 400, of which none passes | 83 s |

**The right answer** is the same tables, in seconds. A hidden fault that no inspection covers is an ordinary thing to study, and the owner asked for about 20 s for these ranges on the example's design. A plain floating-point script flies every flight of all 20,000 schedules in 8 s for A and 3 s for B, and picks the same five in the same order, so these aren't near ties. README.md says that `search` "saves less" when schedules are ruled out late, and its worst time is 30 s. So it shouldn't take longer than `compare`.

**What the program did.** It printed nothing until the times above. Its tables for A (schedules 1019, 621, 619, 816 and 618) and B (1, 3, 2, 401 and 402) were right. On C, `compare` took 45 s, so `search` took nearly twice as long. C was timed alone, and A and B beside other runs, each with a core of its own.

### For the owner to decide
README.md or NOTES.md names each of these gaps. None is a bug, but each could hurt a user.
1. **Should a study be refused, or get a warning, if an inspection is `part_of` one that finds less?** In examples/gearbox.json, make both small inspections part of the teardown, and leave the backup pump out of the teardown's `detects`. With intervals of 25, 50 and 50, `compare` shows a pump run every 50 flights, but none is ever done, and nothing checks the pump. The peak is 2.015e-6 and fails. Without `part_of`, it's 2.416e-7 and passes. The figures are true, but the report doesn't say why.
2. **Should a recommendation say that it holds only for the run?** The one for examples/ranges.json, a sensor test every 22 flights and a pump run every 65, peaks on flight 130 of 1,000, so it looks settled. Yet in a run of 5,000 it breaks the limit on flight 1,166, and reaches 2.592e-7. Both faults are covered, so README.md's advice about a fault that's never covered doesn't warn of this. And with `flights` at 30, the example's design is recommended "no inspections".
3. **Should `compare` point to `search` before it starts on a huge study?** It took 89 s and 82 MB for 2,000 of the example's schedules, and prints nothing until the end. One line of ranges can ask for 50 times as many.

### What I tried
- **Answers.** All four commands agreed with an exact model of my own on 1,500 random studies of up to 4 parts, 4 inspections and 20 flights. They mixed `part_of`, ranges, "never", nesting, repeats, ties, chances of 0 and 1, and limits within 1e-18 of a peak. I checked every row's cells, the recommended number and the exit code. Of those studies, 102 were rightly refused.
- **Skips.** The ticket's schedule takes 2610 minutes. The minutes are also right in a run of 2^63 - 1 flights, with intervals near 2^62.
- **Reading.** About 130 odd studies and command lines were each read or refused rightly: huge exponents, million-digit numbers, bad ranges, repeated and escaped keys, each wrong `part_of`, control characters in names, and other encodings.
- **Files.** I tried a study cut short at every byte, doubled, inside a list, behind a link and through a pipe, a report piped back in, and a full or closed output.
- **Size.** These each took under 30 s: 20 parts for three flights, every command on 10,000 flights, a search of 100,000 schedules with `part_of`, and searches of 20,000 with all minutes or all peaks tied, a limit of 0 or 1, or 18-place chances.
