// A study's `schedules` as they're written, and the schedules that they stand for. This counts
// them, expands their ranges, and keeps those that nest.
part schedule_entries_proofs

import json { Json }
import ./refusal { refuse }
import ./rules
import ./study { Flights, Inspection, Schedule, max_schedules }

// An entry of `schedules`, which lists intervals for some inspections, by name.
pub type Choices = Map<Text, Intervals>

pub type Intervals = List<Item> where it.size > 0, "needs at least one interval"

pub type Item = single(Flights) | range(Range) | not_done(NeverWord)

pub Item is Json { tag = :untagged }

pub data Range { from: Flights, to: Flights, step: Flights = 1 }
  where from <= to, "\"from\" must be at most \"to\""

pub type NeverWord = Text where it == "never", "must be a whole number, a range or \"never\""

pub fn read_all_schedules(
  entries: [Choices],
  inspections: [Inspection],
  flights: Flights,
  is_nested: Bool,
) -> List<Schedule> {
  claim if succeeds {
    result == kept(all_schedules(entries, inspections), is_nested)
  }

  // Too many are refused, even if nesting would drop them, and never cut down to the limit.
  claim if succeeds { result.size <= schedule_count(entries) <= max_schedules }
  claim if succeeds and not is_nested { result.size == schedule_count(entries) }

  claim if succeeds {
    every schedule in result {
      schedule.intervals.size == inspections.size and schedule.fits(flights)
    }
  }

  if not is_within_schedule_limit(entries) {
    refuse("schedules", "can't stand for more than {max_schedules.with_commas()} schedules")
  }

  var schedules = List<Schedule>()
  for index, choices in entries {
    // Nesting one entry at a time keeps the same schedules as nesting them all at once.
    invariant schedules == kept(all_schedules(entries[..index], inspections), is_nested)
    invariant schedules.size <= schedule_count(entries[..index])

    place = "schedules[{index}]"
    var of_entry = read_schedules(place, choices, inspections, flights)
    if is_nested { of_entry = keep_nested(place, of_entry) }
    schedules.append(of_entry)
  }

  schedules
}

// Builds no schedule, and stops counting at the limit, since the true count may not fit in an Int.
fn is_within_schedule_limit(entries: [Choices]) -> Bool {
  claim result == (schedule_count(entries) <= 100_000)

  var total = 0
  for index, choices in entries {
    invariant 0 <= total <= max_schedules and total == schedule_count(entries[..index])

    lists = choices.values()
    var ways = 1
    for done, items in lists {
      invariant 1 <= ways <= max_schedules and ways == ways_to_pick(lists[..done])

      proof ways_only_grow(lists, done + 1)
      count = count_choices(items, max_schedules / ways) else return false
      ways *= count
    }

    total += ways
    if total > max_schedules { return false }
  }

  true
}

// Counts the choices without listing them. Returns none if there are more than `most`, since the
// true count may not fit in an Int.
fn count_choices(items: [Item], most: Size) -> Size? {
  claim (result is none) == (choices_in(items).size > most)
  claim if result is some(count) { count == choices_in(items).size }

  var count = 0
  for done, item in items {
    proof choices_only_grow(items, done + 1)
    if item.count() > most - count { return none }
    count += item.count()
  }

  count
}

fn Item.count(self) -> Int {
  claim result == @choices().size

  if self is :range(range) { (range.to - range.from) / range.step + 1 } else { 1 }
}

// Returns a schedule for each way to choose one interval for every inspection that's named.
fn read_schedules(
  place: Str,
  choices: Choices,
  inspections: [Inspection],
  flights: Flights,
) -> List<Schedule> {
  proved require ways_to_pick(choices.values()) <= max_schedules
  claim if succeeds { result == picks(choices.entry_list(), inspections) }
  claim if succeeds { result.size == ways_to_pick(choices.values()) }
  claim if succeeds {
    every schedule in result {
      schedule.intervals.size == inspections.size and schedule.fits(flights)
    }
  }

  var schedules: List<Schedule> = [Schedule { intervals: List.filled(inspections.size, none) }]
  for done, MapEntry { key: name, value: items } in choices.entry_list() {
    // Too many are never built, even if the study would then be refused.
    invariant schedules.size <= max_schedules
    invariant schedules.size == ways_to_pick(choices.values()[..done])
    invariant every schedule in schedules {
      schedule.intervals.size == inspections.size and schedule.fits(flights)
    }

    inspection = inspections.find_where(each => each.name == name)
      else refuse(place, "no inspection is named {json.quote(name)}")
    if items.find_where(item => not item.fits(flights)) is some(at) {
      run = flights.with_noun("flight", "flights")
      refuse("{place}.{name}[{at}]", "must be shorter than the run of {run}")
    }

    proof ways_only_grow(choices.values(), done + 1)
    proof all_choices_fit(items, flights)
    schedules = with_each_interval(schedules, inspection, list_choices(items))
  }

  schedules
}

fn with_each_interval(
  schedules: [Schedule],
  inspection: Size,
  choices: [Flights?],
) -> List<Schedule> {
  require every schedule in schedules { inspection < schedule.intervals.size }
  claim result.size == schedules.size * choices.size
  claim result == with_each_choice(schedules, inspection, choices)

  schedules.flat_map(schedule => {
    choices.map(interval => {
      var chosen = schedule
      chosen.intervals[inspection] = interval
      chosen
    })
  })
}

fn list_choices(items: [Item]) -> List<Flights?> {
  proved require choices_in(items).size <= max_schedules
  claim result == choices_in(items)

  var choices = List<Flights?>()
  for done, item in items {
    invariant choices == choices_in(items[..done])

    choices.append(List.filled_by(item.count(), position => item.choice(position)))
  }

  choices
}

// Every interval that it stands for is shorter than the run.
fn Item.fits(self, flights: Flights) -> Bool {
  claim result == every choice in @choices() {
    if choice is some(interval) { interval < flights }
  }

  if @choice(@count() - 1) is some(longest) { longest < flights } else { true }
}

fn Item.choice(self, position: Int) -> Flights? {
  proved require 0 <= position < @choices().size
  claim result == @choices()[position]

  match self {
    :single(interval) => interval
    :range(range) => range.from + position * range.step
    :not_done(_) => none
  }
}

fn keep_nested(place: Str, take schedules: List<Schedule>) -> List<Schedule> {
  claim succeeds == (old schedules).any(schedule => rules.nests(schedule))
  claim if succeeds { result == kept(old schedules, true) }

  schedules.retain(schedule => schedule.nests())
  if schedules.is_empty() { refuse(place, "has no schedule whose intervals nest") }
  schedules
}

pub spec fn kept(schedules: [Schedule], is_nested: Bool) -> [Schedule] {
  if is_nested { schedules.filter(schedule => rules.nests(schedule)) } else { schedules }
}

// The schedules that the entries stand for, in order, before nesting drops any.
pub spec fn all_schedules(entries: [Choices], inspections: [Inspection]) -> List<Schedule> {
  entries.flat_map(choices => picks(choices.entry_list(), inspections))
}

// Every way to pick one choice from each list, with the last list's changing fastest.
spec fn picks(lists: [MapEntry<Text, Intervals>], inspections: [Inspection]) -> List<Schedule> {
  last = lists.last() else return [Schedule { intervals: List.filled(inspections.size, none) }]
  inspection = inspections.find_where(each => each.name == last.key) else return []
  with_each_choice(picks(lists[..lists.size - 1], inspections), inspection, choices_in(last.value))
}

spec fn with_each_choice(
  schedules: [Schedule],
  inspection: Int,
  choices: [Flights?],
) -> List<Schedule> {
  schedules.flat_map(schedule => choices.map(choice => with_choice(schedule, inspection, choice)))
}

spec fn with_choice(schedule: Schedule, inspection: Int, choice: Flights?) -> Schedule {
  if not 0 <= inspection < schedule.intervals.size { return schedule }
  Schedule { intervals: schedule.intervals.with_item_at(inspection, choice) }
}

// The choices that the items stand for, in order. None is the choice not to do the inspection.
spec fn choices_in(items: [Item]) -> List<Flights?> {
  claim result.size >= items.size

  last = items.last() else return []
  choices_in(items[..items.size - 1]) + last.choices()
}

spec fn Item.choices(self) -> List<Flights?> {
  claim result.size >= 1

  match self {
    :single(interval) => [interval]
    :range(range) => steps(range.from, range.to, range.step)
    :not_done(_) => [none]
  }
}

// Goes up from `from` a step at a time, until the next step would pass `to`.
spec fn steps(from: Flights, to: Flights, step: Flights) -> List<Flights?> {
  claim result.size >= 1
  claim if from <= to { result.size == (to - from) / step + 1 }
  claim every n, choice in result { choice is some(interval) and interval == from + n * step }
  decreases to - from

  if from + step > to { [from] } else { [some(from)] + steps(from + step, to, step) }
}

// How many schedules the entries stand for, with repeats included.
spec fn schedule_count(entries: [Choices]) -> Int {
  entries.sum(choices => ways_to_pick(choices.values()))
}

spec fn ways_to_pick(lists: [Intervals]) -> Int {
  claim result >= 1

  last = lists.last() else return 1
  ways_to_pick(lists[..lists.size - 1]) * choices_in(last).size
}
