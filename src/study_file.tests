import ./refusal { Invalid }
import ./study { Schedule }

const sample = `
  {
    "flights": 100,
    "limit": 1e-7,
    "parts": {
      "main": {"failure_chance": 1e-4, "noticed": true},
      "backup": {"failure_chance": 0.00002}
    },
    "losses": [["main", "backup"]],
    "inspections": {
      "spin": {"minutes": 2.5, "detects": {"backup": 0.9}},
      "strip": {"minutes": 240, "detects": {"backup": 1, "main": 1}}
    },
    "schedules": [{}, {"strip": [50, 99], "spin": [5, 10]}]
  }
  `

test "reads every part of a study" {
  expect read_study(sample) == Study {
    flights: 100,
    limit: 0.0000001,
    parts: [
      Part { name: "backup", failure_chance: 0.00002, is_noticed: false },
      Part { name: "main", failure_chance: 0.0001, is_noticed: true },
    ],
    hidden_count: 1,
    losses: [0b11],
    inspections: [
      Inspection { name: "spin", minutes: 2.5, covers: [Coverage { part: 0, detects: 0.9 }] },
      Inspection {
        name: "strip",
        minutes: 240,
        covers: [Coverage { part: 0, detects: 1 }, Coverage { part: 1, detects: 1 }],
      },
    ],
    schedules: [
      Schedule { intervals: [none, none] },
      Schedule { intervals: [5, 50] },
      Schedule { intervals: [10, 50] },
      Schedule { intervals: [5, 99] },
      Schedule { intervals: [10, 99] },
    ],
  }
}

test "hidden parts come first, and otherwise parts keep the file's order" {
  spares = `"parts": {"z": {"failure_chance": 0}, "a": {"failure_chance": 0, "noticed": true}, `
  study = read_study(sample.replace(`"parts": {`, spares).replace(`]],`, `], ["a", "z"]],`))
  expect study.parts.map(part => part.name) == ["z", "backup", "a", "main"]
  expect study.hidden_count == 2 and study.losses == [0b1010, 0b0101]
}

// Returns the message for the sample with one piece of it replaced.
fn refusal(piece: Str, replacement: Str) -> Text {
  _ = read_study(sample.replace(piece, replacement)) catch e { return e.message }
  "accepted"
}

test "names that don't match are refused" {
  expect refusal(`["main", "backup"]`, `["main", "bakup"]`) == `losses[0]: no part is named "bakup"`
  expect refusal(`["main", "backup"]`, `["main", "main"]`) == `losses[0]: has "main" twice`
  expect refusal(`{"backup": 0.9}`, `{"pump": 0.9}`)
    == `inspections.spin.detects: no part is named "pump"`
  expect refusal(`"spin": [5`, `"spun": [5`) == `schedules[1]: no inspection is named "spun"`
  expect refusal(`"noticed"`, `"notice"`)
    == "parts.main.notice: line 5: notice isn't allowed here. Did you mean noticed?"
  expect refusal(`"backup": {`, `"main": {`) == "parts.main: appears twice"
}

// Between its quotes, the sample has only field names and the names of parts and inspections.
test "a misspelling of any one name or field is refused" {
  pieces = sample.split('"').list()
  for at in 1..pieces.size by 2 {
    misspelled = pieces[..=at].join("\"") + "x\"" + pieces[at + 1..].join("\"")
    expect read_study(misspelled) fails Invalid { .. }
  }
}

test "a repeated field is refused at every depth, and so is a repeated name" {
  field = each(
    `"flights": 100`,
    `"noticed": true`,
    `"backup": {"failure_chance": 0.00002}`,
    `"minutes": 2.5`,
    `"backup": 0.9`,
    `"spin": {"minutes": 2.5, "detects": {"backup": 0.9}}`,
    `"spin": [5, 10]`,
  )
  expect refusal(field, "{field}, {field}").ends_with(": appears twice")
}

test "an unknown field is refused at every depth" {
  field = each(`"flights": 100`, `"noticed": true`, `"minutes": 2.5`)
  message = refusal(field, "{field}, \"extra\": 1")
  expect message.contains("extra: line ") and message.ends_with("isn't allowed here")
}

test "a value of the wrong kind is refused, and never given a default" {
  value = each("100,", "1e-7,", "true", "0.00002", "2.5", "0.9", "10]")
  ending = if value.ends_with(",") or value.ends_with("]") { value.last_bytes(1) } else { "" }
  expect refusal(value, each("null", `"one"`, "[]", `{}`) + ending) != "accepted"
}

test "a chance or a time in quotes is read as that number, and held to the same limits" {
  number = each("0.00002", "2.5", "0.9")
  expect read_study(sample.replace(number, "\"{number}\"")) == read_study(sample)
  expect refusal(number, each(`"-1"`, `"0.0000000000000000001"`, `""`)) != "accepted"
}

test "a blank name is refused" {
  blank = each(`""`, `" "`, `"   "`, `" \t\n"`, "\"\u{a0}\u{3000}\"")
  expect refusal(each(`"main"`, `"backup"`), blank) == "parts: the name {blank} is blank"
  expect refusal(each(`"spin"`, `"strip"`), blank) == "inspections: the name {blank} is blank"
}

test "a name may have commas and spaces, and is kept as it's written" {
  name = each("pump, oil", " pump ", ",")
  expect read_study(sample.replace("backup", name)).parts[0].name == name
  expect read_study(sample.replace("spin", name)).inspections[0].name == name
}

test "lists that say nothing are refused" {
  expect refusal(`[["main", "backup"]]`, "[]") == "losses: needs at least one combination"
  expect refusal(`["main", "backup"]`, "[]") == "losses[0]: needs at least one part"
  expect refusal("[5, 10]", "[]") == "schedules[1].spin: needs at least one interval"
  expect refusal(`{}, {"strip": [50, 99], "spin": [5, 10]}`, "")
    == "schedules: needs at least one schedule"
}

test "the first part that's in no loss combination is refused, even if it's noticed" {
  expect refusal(`["main", "backup"]`, `["main"]`) == "parts.backup: is in no loss combination"
  expect refusal(`["main", "backup"]`, `["backup"]`) == "parts.main: is in no loss combination"
  spares = `"parts": {"z": {"failure_chance": 0}, "a": {"failure_chance": 0}, `
  expect refusal(`"parts": {`, spares) == "parts.z: is in no loss combination"
  expect refusal(`"parts": {`, spares.replace(`0}, "a"`, `0, "noticed": true}, "a"`))
    == "parts.z: is in no loss combination"
}

test "one combination is enough for a part, even if it contains another" {
  losses =
    each(`["main"], ["main", "backup"]`, `["main", "backup"], ["main"]`, `["main"], ["backup"]`)
  expect refusal(`["main", "backup"]`, losses) == "accepted"
}

test "an interval must be shorter than the run" {
  too_long = each(100, 101, Int.max_value())
  expect refusal("[50, 99]", "[50, {too_long}]")
    == "schedules[1].strip[1]: must be shorter than the run of 100 flights"
  expect refusal("[5, 10]", "[{too_long}, 10]")
    == "schedules[1].spin[0]: must be shorter than the run of 100 flights"
}

test "a run of one flight can have no inspection" {
  single = sample.replace(`"flights": 100`, `"flights": 1`)
  entry = `{"strip": [50, 99], "spin": [5, 10]}`
  expect read_study(single.replace(entry, `{}`)).schedules.size == 2
  expect read_study(single.replace(entry, `{"spin": [1]}`)) fails Invalid {
    message: "schedules[1].spin[0]: must be shorter than the run of 1 flight",
  }
}

test "numbers out of range are refused, and none is rounded" {
  expect refusal("0.00002", "1.5") == "parts.backup.failure_chance: must be 0 to 1"
  expect refusal("0.9", "-0.1") == "inspections.spin.detects.backup: must be 0 to 1"
  expect refusal("1e-7", "1e-19") == "limit: must have at most 18 decimal places, but has 19"
  expect refusal("0.00002", "1e-400")
    == "parts.backup.failure_chance: must have at most 18 decimal places, but has 400"
  expect refusal("0.00002", "1e400") == "parts.backup.failure_chance: must be 0 to 1"
  expect refusal("2.5", "1e400") == "inspections.spin.minutes: is out of range"
  expect refusal("0.9", "0.9000000000000000001")
    == "inspections.spin.detects.backup: must have at most 18 decimal places, but has 19"
  expect refusal("[5, 10]", "[5.5]") == "schedules[1].spin[0]: must be a whole number"
  expect refusal("2.5", "-1") == "inspections.spin.minutes: must be at least 0"
  expect refusal("2.5", "2.555")
    == "inspections.spin.minutes: must have at most 2 decimal places, but has 3"
  expect refusal("[5, 10]", "[5, 0]") == "schedules[1].spin[1]: must be at least 1"
  expect refusal(`"flights": 100`, `"flights": 0`) == "flights: must be at least 1"
}

// This is 1/30,000, as a script or a spreadsheet writes it.
test "a small chance with too many places is told so" {
  expect refusal("0.00002", "3.3333333333333335e-05")
    == "parts.backup.failure_chance: must have at most 18 decimal places, but has 21"
}

test "a chance in quotes may have an exponent" {
  expect read_study(sample.replace("0.00002", `"2e-5"`)) == read_study(sample)
}

// Each kind of decimal in the sample.
table Field | written: Str | place: Str                        | places: Int {
  limit     | "1e-7"       | "limit"                           | 18
  failure   | "0.00002"    | "parts.backup.failure_chance"     | 18
  detects   | "0.9"        | "inspections.spin.detects.backup" | 18
  minutes   | "2.5"        | "inspections.spin.minutes"        | 2
}

fn Field.units_in(self, study: Study) -> Int {
  match self {
    :limit => study.limit.units
    :failure => study.parts[0].failure_chance.units
    :detects => study.inspections[0].covers[0].detects.units
    :minutes => study.inspections[0].minutes.units
  }
}

type Digits = Int where 1 <= it <= 9_999_999_999_999_999
type Places = Int where 0 <= it <= 24

// Returns ways to write `digits` with the point moved `places` to the left.
fn spellings(digits: Digits, places: Places) -> List<Text> {
  text = "{digits}"
  padded = text.pad_start(places + 1, '0')
  point = padded.size - places
  [
    "{padded[..point]}.{padded[point..]}0",
    "{text}e-{places}",
    "{text[..1]}.{text[1..]}00E{text.size - 1 - places}",
  ]
}

test "a number is read exactly or refused for a true reason, however it's written" (
  field: Field,
  digits: Digits,
  places: Places,
  is_negative: Bool,
) {
  zeros = "{digits}".size - "{digits}".trim_chars("0").size
  needed = places - zeros
  is_above_one = places <= 18 and digits > Int(10).pow(places)
  problem: Text? = if needed > field.places {
    "must have at most {field.places} decimal places, but has {needed}"
  } else if field is :minutes {
    if is_negative { "must be at least 0" } else { none }
  } else {
    if is_negative or is_above_one { "must be 0 to 1" } else { none }
  }

  for spelling in spellings(digits, places) {
    number = if is_negative { "-{spelling}" } else { spelling }
    for written in [number, "\"{number}\""] {
      if problem is some(reason) {
        expect refusal(field.written, written) == "{field.place}: {reason}"
      } else {
        study = read_study(sample.replace(field.written, written))
        expect field.units_in(study)
          == digits / Int(10).pow(zeros) * Int(10).pow(field.places - needed)
      }
    }
  }
}

test "a missing field and broken JSON are refused" {
  expect refusal(`"limit": 1e-7,`, "") == "limit: is needed"
  expect refusal(`"minutes": 2.5, `, "") == "inspections.spin.minutes: is needed"
  expect refusal(`, "detects": {"backup": 0.9}`, "") == "inspections.spin.detects: is needed"
  expect refusal(`"failure_chance": 1e-4, `, "") == "parts.main.failure_chance: is needed"
  expect read_study(sample + sample) fails Invalid { .. }
  expect refusal(`1e-7,`, "1e-7")
    == "the study: must be JSON, but has a syntax error at line 4, column 3"
}

test "a study may have twenty parts, and no more" {
  spares = List.filled_by(19, n => "\"spare {n}\": \{\"failure_chance\": 0}, ")
  names = List.filled_by(18, n => "\"spare {n}\"").join(", ")
  twenty = sample
    .replace(`"parts": {`, `"parts": {` + spares[..18].join(""))
    .replace(`"losses": [`, "\"losses\": [[{names}], ")
  expect read_study(twenty).parts.size == 20
  expect refusal(`"parts": {`, `"parts": {` + spares.join(""))
    == "parts: can't have more than 20 parts"
}

// Each entry is given as how many intervals it lists for each inspection. They're all repeats.
fn study_of_entries(entries: [List<Int>]) -> Text {
  fields = List.filled_by(70, n => "\"i{n}\": \{\"minutes\": 1, \"detects\": \{}}")
  written = entries.map(sizes => {
    lists = List.filled_by(sizes.size, n => "\"i{n}\": [{List.filled(sizes[n], "1").join(",")}]")
    "\{{lists.join(",")}}"
  })

  sample
    .replace(`"inspections": {`, `"inspections": {` + fields.join(",") + ",")
    .replace(`{}, {"strip": [50, 99], "spin": [5, 10]}`, written.join(","))
}

const too_many = Invalid { message: "schedules: can't stand for more than 100,000 schedules" }

test "a study may stand for 100,000 schedules over all its entries, and no more" {
  entries: List<List<Int>> = each([[10, 10, 10, 10, 10]], [[100_000]], [[250, 200], [49_999], []])
  expect read_study(study_of_entries(entries)).schedules.size == 100_000
  expect read_study(study_of_entries(entries + [[]])) fails too_many
}

test "far too many schedules are refused before any is built" {
  // The first two counts would wrap around to zero in 64 bits.
  expect read_study(study_of_entries([List.filled(each(64, 70), 2)])) fails too_many
  expect read_study(study_of_entries(List.filled(1000, [10, 10, 10, 10, 10]))) fails too_many

  // An empty list makes the product zero, but only after the lists before it.
  expect read_study(study_of_entries([List.filled(20, 10) + [0]])) fails Invalid {
    message: "schedules[0].i20: needs at least one interval",
  }
}

// Returns the intervals of "spin" in the schedules that this list stands for.
fn spin_intervals(items: Str, flights: Int = 100) -> List<Flights?> {
  source = sample
    .replace(`"flights": 100`, "\"flights\": {flights}")
    .replace(`{}, {"strip": [50, 99], "spin": [5, 10]}`, "\{\"spin\": [{items}]}")
  read_study(source).schedules.map(schedule => schedule.intervals[0])
}

fn range_text(from: Int, to: Int, step: Int) -> Text {
  "\{\"from\": {from}, \"to\": {to}, \"step\": {step}}"
}

test "a range stands for its steps, and never for one more choice, at their places in the list" {
  expect spin_intervals(`7, {"from": 10, "to": 22, "step": 5}, "never", 3`)
    == [7, 10, 15, 20, none, 3]
  expect spin_intervals(`{"from": 10, "to": 20, "step": 5}`) == [10, 15, 20]
  expect spin_intervals(`{"from": 2, "to": 4}, {"from": 3, "to": 3}`) == [2, 3, 4, 3]
  expect spin_intervals(`"never", "never"`, flights: 1) == [none, none]
}

test "every small range stands for what counting gives, or is refused and never trimmed" {
  (from, to, step) = (each(1..=8), each(1..=8), each(1..=8))
  counted = List.filled_by(8, n => from + n * step).filter(interval => interval <= to)
  if counted.is_empty() or counted.any(interval => interval >= 6) {
    expect spin_intervals(range_text(from, to, step), flights: 6) fails Invalid { .. }
  } else {
    expect spin_intervals(range_text(from, to, step), flights: 6) == counted.map(n => Flights.of(n))
  }
}

test "a range of the largest numbers doesn't overflow" {
  most = Int.max_value()
  expect spin_intervals(range_text(1, most, most)) == [1]
  expect spin_intervals(range_text(1, most, most - 2), flights: most) == [1, most - 1]
  expect refusal("5, 10", "5, {range_text(1, most, most - 1)}")
    == "schedules[1].spin[1]: must be shorter than the run of 100 flights"
}

test "any other range or word is refused" {
  for (item, problem) in [
    (`{"from": 3, "to": 2}`, `: "from" must be at most "to"`),
    (`{"from": 0, "to": 2}`, ".from: must be at least 1"),
    (`{"from": 1, "to": 2, "step": 0}`, ".step: must be at least 1"),
    (`{"from": 2, "to": 2, "step": -1}`, ".step: must be at least 1"),
    (`{"from": 1, "to": 2, "step": null}`, ".step: is null"),
    (`{"from": 1, "to": 2.5}`, ".to: must be a whole number"),
    (`{"from": 1, "to": "never"}`, ".to: must be a whole number"),
    (`{"from": 1}`, ".to: is needed"),
    (`{"to": 1}`, ".from: is needed"),
    (`{"from": 1, "to": 2, "to": 3}`, ".to: appears twice"),
    (`{"from": 1, "to": 2, "stp": 1}`, ".stp: line 13: stp isn't allowed here. Did you mean step?"),
    (`"Never"`, `: must be a whole number, a range or "never"`),
    (`"5"`, `: must be a whole number, a range or "never"`),
  ] {
    expect refusal("5, 10", "5, {item}") == "schedules[1].spin[1]{problem}"
  }
}

test "ranges and never count toward the limit, however long the ranges are" {
  most = Int.max_value()
  full = range_text(2, 200_001, 2)
  expect spin_intervals(full, flights: most).size == 100_000
  expect spin_intervals("{full}, \"never\"", flights: most) fails too_many

  // These counts add up to 2^64.
  longest = range_text(1, most - 1, 1)
  expect spin_intervals("{longest}, {longest}, 1, 2, 3, 4", flights: most) fails too_many
}

fn nested(source: Str, value: Str = "true") -> Text {
  source.replace(`"schedules"`, "\"nested\": {value}, \"schedules\"")
}

test "a schedule nests if every two of its intervals do, in any order" {
  nesting: List<Flights?> = each([], [none], [7], [7, none], [3, 3], [8, none, 2, 4], [5, 1])
  expect Schedule { intervals: nesting }.nests()
  clashing: List<Flights?> = each([2, 3], [4, 2, 6], [2, 6, 3], [3, none, 2], [1, 4, 1, 6])
  expect not Schedule { intervals: clashing }.nests()
}

test "only a study that says so is nested" {
  expect read_study(nested(sample)).schedules == [
    Schedule { intervals: [none, none] },
    Schedule { intervals: [5, 50] },
    Schedule { intervals: [10, 50] },
  ]
  expect read_study(nested(sample, "false")) == read_study(sample)
  expect read_study(nested(sample, each("null", "1", `"true"`))) fails Invalid { .. }
}

test "the limit is counted before nesting drops any schedule" {
  source =
    sample.replace(`"flights": 100`, `"flights": 1000`).replace("50, 99", range_text(1, 500, 1))
  expect read_study(nested(source.replace("5, 10", range_text(1, 199, 1)))).schedules.size < 4000
  expect read_study(nested(source.replace("5, 10", range_text(1, 200, 1)))) fails too_many
}

// The sample, with a look after its spin and strip. Each of the three gets its value as a part_of.
fn with_part_of(spin: Str = "", strip: Str = "", look: Str = "") -> Text {
  var source = sample.replace(`"main": 1}}`, `"main": 1}}, "look": {"minutes": 1, "detects": {}}`)
  for (name, value) in [("spin", spin), ("strip", strip), ("look", look)] {
    if value.is_empty() { continue }
    source = source.replace("\"{name}\": \{", "\"{name}\": \{\"part_of\": {value}, ")
  }

  source
}

test "several inspections may be part of one, which may come before or after them" {
  study = read_study(with_part_of(spin: `"strip"`, look: `"strip"`))
  expect study.inspections.map(inspection => inspection.part_of) == [1, none, 1]
}

test "a part_of that isn't an inspection's name is refused, even if no schedule uses it" {
  name = each(`"Strip"`, `"strip "`, `""`, `"backup"`, `"never"`)
  expect read_study(with_part_of(look: name)) fails Invalid {
    message: "inspections.look.part_of: no inspection is named {name}",
  }
}

test "a part_of of the wrong kind is refused, and null isn't taken for none" {
  value = each("null", "1", "true", `["strip"]`, `{}`)
  expect refusal("2.5", "2.5, \"part_of\": {value}").starts_with("inspections.spin.part_of: ")
}

test "an inspection can't be part of itself, or of one that's part of another" {
  expect read_study(with_part_of(strip: `"strip"`)) fails Invalid {
    message: "inspections.strip.part_of: an inspection can't be part of itself",
  }

  expect read_study(with_part_of(spin: `"strip"`, look: `"spin"`)) fails Invalid {
    message: `inspections.look.part_of: "spin" has a part_of of its own`,
  }

  expect read_study(with_part_of(spin: `"strip"`, strip: `"spin"`)) fails Invalid {
    message: `inspections.spin.part_of: "strip" has a part_of of its own`,
  }
}
