// A list of intervals as a study writes it, and the choices that it stands for.
import json { Json }
import ./study { Flights }

pub type Intervals = List<Item> where it.size > 0, "needs at least one interval"

pub type Item = single(Flights) | range(Range) | not_done(NeverWord)

pub Item is Json { tag = :untagged }

pub data Range { from: Flights, to: Flights, step: Flights = 1 }
  where from <= to, "\"from\" must be at most \"to\""

pub type NeverWord = Text where it == "never", "must be a whole number, a range or \"never\""

// The choices that the items stand for, in order. None is the choice not to do the inspection.
pub spec fn choices_in(items: [Item]) -> List<Flights?> {
  claim result.size >= items.size

  last = items.last() else return []
  choices_in(items[..items.size - 1]) + last.choices()
}

spec fn Item.choices(self) -> List<Flights?> {
  claim result.size >= 1

  match self {
    :single(interval) => [interval]
    :range(range) => steps(range.from, range.to, range.step)
    :not_done(_) => [none]
  }
}

// Goes up from `from` a step at a time, until the next step would pass `to`.
spec fn steps(from: Flights, to: Flights, step: Flights) -> List<Flights?> {
  claim result.size >= 1
  claim if from <= to { result.size == (to - from) / step + 1 }
  claim every n, choice in result { choice is some(interval) and interval == from + n * step }
  decreases to - from

  if from + step > to { [from] } else { [some(from)] + steps(from + step, to, step) }
}

fn Item.count(self) -> Int {
  claim result == @choices().size

  if self is :range(range) { (range.to - range.from) / range.step + 1 } else { 1 }
}

// Counts the choices without listing them. Returns none if there are more than `most`, since the
// true count may not fit in an Int.
pub fn count_choices(items: [Item], most: Size) -> Size? {
  claim (result is none) == (choices_in(items).size > most)
  claim if result is some(count) { count == choices_in(items).size }

  var count = 0
  for done, item in items {
    proof choices_only_grow(items, done + 1)
    if item.count() > most - count { return none }
    count += item.count()
  }

  count
}

proof fn choices_only_grow(items: [Item], count: Int) {
  require 0 <= count <= items.size
  claim choices_in(items[..count]).size <= choices_in(items).size

  if count < items.size { choices_only_grow(items[..items.size - 1], count) }
}

// Every interval that it stands for is shorter than the run.
pub fn Item.fits(self, flights: Flights) -> Bool {
  claim result == every choice in @choices() {
    if choice is some(interval) { interval < flights }
  }

  if @choice(@count() - 1) is some(longest) { longest < flights } else { true }
}

fn Item.choice(self, position: Int) -> Flights? {
  proved require 0 <= position < @choices().size
  claim result == @choices()[position]

  match self {
    :single(interval) => interval
    :range(range) => range.from + position * range.step
    :not_done(_) => none
  }
}

pub fn list_choices(items: [Item]) -> List<Flights?> {
  proved require choices_in(items).size <= study.max_schedules
  claim result == choices_in(items)

  var choices = List<Flights?>()
  for done, item in items {
    invariant choices == choices_in(items[..done])

    choices.append(List.filled_by(item.count(), position => item.choice(position)))
  }

  choices
}

pub proof fn all_choices_fit(items: [Item], flights: Flights) {
  require every item in items { item.fits(flights) }
  claim every choice in choices_in(items) {
    if choice is some(interval) { interval < flights }
  }

  if items.size > 0 { all_choices_fit(items[..items.size - 1], flights) }
}
