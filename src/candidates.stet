// The schedules that a search tries, by their positions in the study, and the orders that it tries
// them in. An order changes only the time that a search takes, and never its answer.
import random
import ./ranking { is_repeat }
import ./study { Flights, Schedule, Study }

// Returns the positions of the schedules that no earlier one equals.
pub fn without_repeats(schedules: [Schedule]) -> List<Size> {
  claim every index in result { index < schedules.size and not is_repeat(schedules, index) }
  claim every index in 0..schedules.size { is_repeat(schedules, index) or result.has(index) }
  claim are_distinct(result) and result.size <= schedules.size

  var seen = Set<List<Flights?>>(), firsts = List<Size>()
  for index, schedule in schedules {
    invariant every intervals: List<Flights?> {
      seen.has(intervals) == schedules[..index].has(Schedule { intervals })
    }

    invariant every first in firsts { first < index and not is_repeat(schedules, first) }

    if seen.has(schedule.intervals) { continue }
    seen.add(schedule.intervals)
    firsts.push(index)
  }

  firsts
}

// In a study's own order, each schedule may beat all before it, and so be followed to the end. In a
// random one, few do.
pub fn shuffled(take candidates: List<Size>) -> List<Size> {
  claim is_reordering(result, old candidates) and result.size == (old candidates).size

  var generator = random.new(0)
  generator.shuffle(edit candidates)
  candidates
}

// Puts the least laborious first, so that once enough of those pass, the rest needn't be flown.
pub fn by_labor(study: Study, candidates: [Size]) -> List<Size> {
  proved require every index in candidates { index < study.schedules.size }
  claim is_reordering(result, candidates)

  minutes = study.schedules.map(schedule => study.minutes(schedule))
  var sorted = copy candidates
  sorted.sort_with((a, b) => minutes[a].compare(minutes[b]) < 0)
  sorted
}

// Puts the favorites first, in their own order, and leaves the rest as they were.
pub fn favorites_first(study: Study, take candidates: List<Size>, favorites: [Size]) -> List<Size> {
  proved require every index in candidates { index < study.schedules.size }
  proved require every index in favorites { index < study.schedules.size }
  claim is_reordering(result, old candidates) and result.size == (old candidates).size

  var places = List.filled(study.schedules.size, favorites.size)
  for place, index in favorites { places[index] = place }
  candidates.sort_by_int(index => places[index])
  candidates
}

// These are all the study's schedules that aren't repeats, once each.
pub spec fn are_candidates(candidates: [Size], study: Study) -> Bool {
  are_distinct(candidates)
    and every index in candidates {
      index < study.schedules.size and not is_repeat(study.schedules, index)
    }
    and every index in 0..study.schedules.size {
      is_repeat(study.schedules, index) or candidates.has(index)
    }
}

pub spec fn is_reordering(after: [Size], before: [Size]) -> Bool {
  every index in after { before.has(index) }
    and every index in before { after.has(index) }
    and (are_distinct(after) or not are_distinct(before))
}

pub spec fn are_distinct(candidates: [Size]) -> Bool {
  every later in 0..candidates.size {
    every earlier in 0..later { candidates[earlier] != candidates[later] }
  }
}
