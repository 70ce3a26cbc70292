# hidden-backup

This command helps a helicopter gearbox team decide how often to inspect the parts that can fail without anyone noticing. A backup oil pump or a warning sensor may have been broken for many flights by the time that the main pump fails and it's needed. Frequent inspections lower that risk, but they take labor.

The team describes its design in a study: how likely each part is to fail on a flight, which failures together lose lubrication, and what each inspection finds and how long it takes. The command works out the risk of every flight under each candidate schedule, and recommends the least laborious schedule that keeps every flight within the team's limit. It calculates in exact fractions, and rounds only to print.

## From a study to a recommended schedule
First build the command. Run this and the other examples from the top of the project.

    stet release -o out/hidden-backup

Then write a study. This one, whose figures are made up, allows each of 1,000 flights a risk of 2.5e-7. Its nine schedules are no inspections at all, six pairings of a sensor test with a pump run, and two intervals for a teardown. [A study](#a-study) explains each field, and has two warnings to read before you write your own.

    $ cat examples/gearbox.json
    {
      "flights": 1000,
      "limit": 2.5e-7,
      "parts": {
        "main pump": {"failure_chance": 1e-4, "noticed": true},
        "backup pump": {"failure_chance": 2e-5},
        "sensor": {"failure_chance": 5e-5}
      },
      "losses": [
        ["main pump", "backup pump"],
        ["main pump", "sensor"]
      ],
      "inspections": {
        "sensor test": {"minutes": 5, "detects": {"sensor": 0.95}},
        "pump run": {"minutes": 30, "detects": {"backup pump": 0.9}},
        "teardown": {"minutes": 240, "detects": {"backup pump": 1, "sensor": 1}}
      },
      "schedules": [
        {},
        {"sensor test": [10, 25], "pump run": [25, 50, 100]},
        {"teardown": [25, 50]}
      ]
    }

Then run `compare`, which judges every schedule. An inspection's column has its interval in flights, and a schedule passes only if its peak risk is within the limit.

    $ out/hidden-backup compare examples/gearbox.json
    1,000 flights, with a limit of 2.500e-7 on each. Chances are rounded up.

    schedule  sensor test  pump run  teardown  minutes  peak risk  on flight  average risk  verdict
           1            -         -         -        0   6.452e-6       1000      3.316e-6  fails
           2           10        25         -     1665   1.081e-7       1000      6.144e-8  passes
           3           10        50         -     1065   1.633e-7       1000      9.140e-8  passes
           4           10       100         -      765   2.731e-7       1000      1.502e-7  fails
           5           25        25         -     1365   1.868e-7       1000      1.027e-7  passes
           6           25        50         -      765   2.419e-7       1000      1.326e-7  passes
           7           25       100         -      465   3.517e-7       1000      1.914e-7  fails
           8            -         -        25     9360   1.747e-7         25      9.088e-8  passes
           9            -         -        50     4560   3.486e-7         50      1.781e-7  fails

    Least laborious within the limit: schedule 6 (sensor test every 25 flights, pump run every 50 flights).
    It takes 765 minutes, and its peak risk is 2.419e-7.

The last two lines are the recommendation. Schedule 7 takes fewer minutes and has an average within the limit, but it fails on its worst flight.

If a study has more than 1,000 schedules, counted as `search` counts them, `compare` first writes a line to standard error, and then goes on:

    Comparing 2,000 schedules. The search command finds the best ones sooner.

## The other commands
`search` is for a study with many schedules. It recommends the same schedule as `compare`, but shows only the five best that pass: fewest minutes first, then lowest peak, then lowest number. If none passes, it shows those that come closest: lowest peak first, then fewest minutes, then lowest number. `--top N` shows up to N. Each keeps its number from `compare`, and one with the same intervals as an earlier one is left out. [examples/ranges.json](examples/ranges.json) has the same design, with every sensor test from 1 to 100 and every pump run from 1 to 200.

    $ out/hidden-backup search examples/ranges.json
    1,000 flights, with a limit of 2.500e-7 on each. Chances are rounded up.
    Searched 20,000 schedules. The least laborious that pass are shown.

    schedule  sensor test  pump run  teardown  minutes  peak risk  on flight  average risk  verdict
        4265           22        65         -      675   2.479e-7        130      1.409e-7  passes
        3667           19        67         -      680   2.445e-7        133      1.358e-7  passes
        3272           17        72         -      680   2.465e-7        935      1.361e-7  passes
        3668           19        68         -      680   2.481e-7        475      1.363e-7  passes
        3273           17        73         -      680   2.486e-7        510      1.367e-7  passes

    Least laborious within the limit: schedule 4265 (sensor test every 22 flights, pump run every 65 flights).
    It takes 675 minutes, and its peak risk is 2.479e-7.

`flights` lists each flight of one schedule, by its number in those tables.

    $ out/hidden-backup flights examples/gearbox.json 6
    ...
    flight  backup pump    sensor      risk  lost so far  then inspected
         1            0         0  7.000e-9     7.000e-9
    ...
        25     4.793e-4  1.198e-3  1.747e-7     2.272e-6  sensor test
        26     4.993e-4  6.239e-5  6.316e-8     2.336e-6
    ...

`states` lists the distribution after one flight and the inspections that follow it. `--exact` prints every digit.

    $ out/hidden-backup states examples/gearbox.json 6 999
    After flight 999 of schedule 6 (sensor test every 25 flights, pump run every 50 flights).
    Chances are rounded up. The total is exact.

    state                        chance
    all working                  9.976e-1
    failed: backup pump          1.086e-3
    failed: sensor               1.262e-3
    failed: backup pump, sensor  1.375e-6
    lubrication lost             1.324e-4
    total                        1

The exit code is 1 if no schedule passes `compare` or `search`, or if the one given to `flights` fails. It's 2 for a bad study or command line, 3 if the report couldn't be written, and otherwise 0. A pipe that closes early, as with `| head`, can end it with 141, and running out of memory with 102.

## A study
A study is a JSON file like the one above. A chance is a number from 0 to 1 with at most 18 decimal places, such as `0.9` or `2e-5`. The name of a part or an inspection can't be blank.

| Field | What it holds |
|-|-|
| `flights` | The length of the run. **Make it as long as the design's life, in every study,** since a pass says nothing about later flights, even if every fault is covered. The schedule that `search` recommends above, a sensor test every 22 flights and a pump run every 65, covers both faults and passes for 1,000 flights. In a longer run, it breaks the limit on flight 1,166. |
| `limit` | The greatest risk that any one flight may have. A risk equal to it passes. |
| `parts` | Up to 20 parts, by name, each with its `failure_chance` per flight. A failure stays hidden unless the part has `"noticed": true`. |
| `losses` | The combinations of parts that lose lubrication once all of them have failed. Every part must be in at least one. |
| `inspections` | By name, each with the `minutes` that it takes (to two places), and for each part that it covers, the chance that it `detects` a fault. A fault that's missed gets a fresh chance every time, so see the warning below. It may be `part_of` a larger one, as below. |
| `schedules` | The candidates. An entry lists intervals for some inspections, and stands for every way to pick one interval for each. An interval must be shorter than the run. An inspection that it leaves out is never done, so `{}` is no inspections at all. The entries together may stand for at most 100,000 schedules, with repeats included, and before nesting drops any. |
| `nested` | If it's `true`, a schedule is kept only if, of every two of its intervals, one is a whole multiple of the other. Those kept are numbered with no gaps, and an entry that keeps none is refused. It's `false` if it's left out. |

**`detects` is not the share of faults that an inspection can see.** A missed fault gets a fresh chance at every inspection, so with `0.9`, only one fault in a hundred outlasts two. If you mean that a pump run can never see one kind of fault in ten, `0.9` makes the design look safer than it is. Enter that kind as a part of its own, with its share of the failure chance. Put it in the same combinations, and list it only under the inspections that can see it:

    "parts": {
      "main pump": {"failure_chance": 1e-4, "noticed": true},
      "backup pump": {"failure_chance": 1.8e-5},
      "sensor": {"failure_chance": 5e-5},
      "backup pump, unseen fault": {"failure_chance": 2e-6}
    },
    "losses": [
      ["main pump", "backup pump"],
      ["main pump", "sensor"],
      ["main pump", "backup pump, unseen fault"]
    ],
    "inspections": {
      "sensor test": {"minutes": 5, "detects": {"sensor": 0.95}},
      "pump run": {"minutes": 30, "detects": {"backup pump": 1}},
      "teardown": {"minutes": 240, "detects": {"backup pump": 1, "sensor": 1, "backup pump, unseen fault": 1}}
    }

The example's schedule 6 passes with `0.9`, at 2.419e-7. Entered this way it fails, at 4.107e-7.

An item in a list of intervals is one of these:
- A whole number of flights.
- A range. `{"from": 10, "to": 22, "step": 5}` stands for 10, 15 and 20, and `step` is 1 if it's left out. All three are whole numbers of at least 1, and `from` is at most `to`. A range that stands for too long an interval is refused, and never trimmed.
- `"never"`, the choice not to do that inspection.

An inspection's `part_of` names one other inspection, which takes its place whenever both fall due after the same flight:

    "sensor test": {"minutes": 5, "detects": {"sensor": 0.95}, "part_of": "teardown"},
    "pump run": {"minutes": 30, "detects": {"backup pump": 0.9}, "part_of": "teardown"},
    "teardown": {"minutes": 240, "detects": {"backup pump": 1, "sensor": 1}}

With these every 25, 50 and 100 flights, the example's design takes 2610 minutes. Without `part_of` it takes 2925, for the same risks.
- At a stop where it's skipped, an inspection takes no minutes and finds nothing, and `flights` doesn't list it. The larger one finds only what its own `detects` says, so list there all the faults that it finds.
- Its other stops don't move. If a schedule never does the larger one, nothing is skipped.
- Its interval is shown even if it's skipped at every stop. A schedule's number, nesting and repeats go by the intervals alone.
- A study is refused if a `part_of` isn't the name of one of its inspections, or names the inspection itself, or names one that has a `part_of` of its own.

## The model
Every part works at the start. Then, for each flight:
1. Each working part fails with its own chance, independently of the others.
2. If some combination has now wholly failed, in whatever order, lubrication is lost, and that aircraft flies no more.
3. Noticed failures are repaired.
4. An inspection that's due is done, unless it's part of one that's due too. Each that's done finds each fault that it covers with its own chance, and repairs what it finds. One with an interval of 50 follows flights 50, 100 and so on. None follows the last flight, since it would protect no flight.

A flight's **risk** is the chance of a loss on it, for an aircraft that takes off. The **average** is the chance of a loss in the whole run, divided by the expected number of flights begun. A schedule's **minutes** are those of the inspections that it does between two flights of the run, and they aren't reduced by the chance that the aircraft has been lost by then. Of schedules that pass with equal minutes, the one with the lower peak is recommended, and then the first.

The results say nothing about flights after the run, or about failures with a common cause.

## How long it takes
These times are on one core. Exact numbers grow with each flight, so the time grows with the square of the run's length. It doubles with each hidden part. A noticed part adds no state, however it's combined, and only makes the numbers longer.

| `compare`, on | Schedules | Flights | Time | Memory |
|-|-:|-:|-:|-:|
| The example's design | 1 | 1,000 | 0.03 s | under 20 MB |
| The same | 1 | 10,000 | 2 s | under 20 MB |
| The same | 2,000 | 1,000 | 37 s | 85 MB |
| The example, with 10 noticed oil lines | 9 | 1,000 | 1.3 s | under 20 MB |
| The example, with 17 | 9 | 1,000 | 3 s | under 20 MB |
| Two parts | 100,000 | 20 | 3 s | 110 MB |
| 10 hidden parts | 1 | 200 | 0.9 s | under 20 MB |
| 20 hidden parts | 1 | 3 | 6 s | 240 MB |

`search` is just as exact. It first works out a floor under each schedule's peak, in short numbers that are always rounded down. A floor can only rule a schedule out. Those that are left are flown exactly, and usually they're just the ones that it shows. Each of these takes under 25 MB:

| `search`, on examples/ranges.json | Schedules | Time |
|-|-:|-:|
| As it is | 20,000 | 0.4 s |
| With a limit of 1e-9, which none meets | 20,000 | 0.6 s |
| With sensor tests to 250 and pump runs to 400 | 100,000 | 1.3 s |
| With a valve that's never inspected, and a limit of 1e-6 | 20,000 | 3 s |
| With the main pump unnoticed, so that none passes | 20,000 | 7 s |

These studies are still slow:
- **Many schedules in `compare`,** which keeps every schedule's exact figures until it prints. 100,000 of the example's would take about half an hour and 4 GB.
- **Long runs with frequent inspections.** Inspecting both of the example's faults after each of 10,000 flights takes 22 s for that one schedule. With a limit of 1e-9, `search` shows five like it, and takes 70 s, about as long as `compare` does on those five.
- **Many hidden parts.** With three more uninspected parts beside the valve, its search takes 40 s.
- **Many long chances.** If the 17 oil lines' chances have 18 decimal places, the example takes 15 s.
- **Ties.** `search` has to fly a schedule exactly if its peak is within about a trillionth of the limit, or of the last one shown, as when an inspection changes no risk. The same goes if its peak comes when almost no aircraft is left. If that's so of them all, or if `--top` asks for them all, it takes about as long as `compare`.

## What's proved, and what's only tested
Stet's prover has checked these for every study that the program accepts. "True" means by the model above.

- **The risks are the true ones.** A printed risk is never below the true one, and is at most 0.1% above it.
- **A schedule passes exactly when every flight of the run meets the limit.** It may still fail in a longer run.
- **The recommended schedule passes, and none that passes takes fewer minutes.** `compare` and `search` recommend the same one, and they say that none is within the limit only if that's so.
- **An inspection repairs only what it covers and detects,** so a missed fault carries forward.
- **No chance goes missing.** The chances of all states, including past losses, total exactly one after every flight, and a lost aircraft stays lost.

These are only tested:

- **Reading the study and the command line.** The proofs start from the names, numbers, loss combinations and options as the program has read them. It's only tested that a valid study is accepted, and that most mistakes, such as a misspelled part, are refused.
- **The words and the layout around the figures.** A recommendation's schedule number is proved, but not the intervals that it spells out, such as "pump run every 50 flights". Nor are the column titles, the lines above a table, the names of states, the `then inspected` column, or the other messages.
- **That the model is written down rightly.** The proofs go by [src/rules.stet](src/rules.stet), and by [src/ranking.stet](src/ranking.stet) for the order in `search`. Tests compare the program with separate models.
- **Speed.** The proofs don't say that the program finishes in the time and memory that it has.

Nothing checks that a study's assumptions are true of a real gearbox.

### The rest of what's proved
- **A study that's accepted** has no blank name, no part outside every loss combination, and no interval as long as the run. Each `part_of` is as written, and names an inspection that has none of its own. The schedules are exactly those that the entries stand for, in order, or just those that nest if it's nested. Before nesting, there are at most 100,000.
- **Inspections.** One that's due is skipped exactly when the one that it's part of is due too, and that one is then done. None follows the last flight, and that changes no risk. A schedule's minutes are those of just the inspections that it does. A noticed failure is always repaired, and noticed parts add no states.
- **Reports.** Each is the one that was asked for, of the file that was named. It has a row for each schedule, each flight until a loss is certain, or each possible state, and its figures and verdicts are the true ones. Minutes, the total and `--exact` chances are exact. A peak's flight is the first to have it, and ties for the recommendation go as the model says.
- **`search`** shows the best schedules in order and under their own numbers, as many as were asked for unless there are no more. Apart from repeats, none that it leaves out ranks ahead of one that it shows. A floor is never above the true peak, and it begins no more exact runs than `compare` does.
- **Exits and messages.** After a whole report, the exit code is 0 or 1, as given above. A refused study, schedule or flight prints no report and exits with 2, and a schedule or a flight is refused only if the study doesn't have it. `compare` writes one message before it begins, exactly when there are more than 1,000 schedules.
- **Crashes.** No study or command line can make the program's own code crash, except by running out of room, or at a few checks that it makes as it runs. Those are that the losses are at most the whole, a chance is at most one, a divisor isn't zero, a floor's digits and a rounded figure's digits and exponent fit, and an exact figure has a last digit.

The proofs rely on the claims of Stet's own libraries, such as its big integers.

### How it's tested
To check a change, run `stet prove --thorough`, and then `stet test --thorough --scripts`.

| Where | What it checks |
|-|-|
| src/main.tests, src/*_command.tests | What the commands share, and then each command's output and exit codes. They build their studies with src/drafts.tests. |
| src/study_file.tests | Reading a study, and the words of each refusal. |
| src/model.tests | Every state of every flight, against a separate exact model, on generated designs of up to 4 parts and 12 flights. |
| test/generated.py | All that the built program prints, apart from padding, against exact fractions. Its 550 generated studies have up to 8 parts or 200 flights, and limits within 1e-18 of a peak. Some have ranges, nesting, `part_of`, or mistakes that have to be refused. |
| test/noticed.py | The same, with a time limit, on 16 studies of 14 to 20 parts, mostly noticed. |
| test/reference.py | The example's 1,000 flights, against an 80-digit calculation. |
| test/*.sh, test/search_speed.py | The largest studies, and the time that `search` takes. |
| slow/search_against_compare.sh | That `search` keeps up with `compare` on two slow studies. It takes a few minutes, so run it by hand. |
