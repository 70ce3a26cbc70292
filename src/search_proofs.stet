// Why giving up on a schedule early never changes a search's answer.
part of search

// The lowest peak is sought only while every schedule so far has failed.
spec fn is_sought(study: Study, index: Int, goal: Goal) -> Bool {
  standing(study, index).passes == (goal is :least_labor)
}

spec fn all_fail(candidates: [Size], study: Study) -> Bool {
  every index in candidates { not standing(study, index).passes }
}

spec fn finalist_indexes(leaders: Finalists) -> List<Int> {
  leaders.best.map(leader => Int(leader.score.index))
}

// It has its schedule's true outcome, and that outcome's score.
spec fn is_true_finalist(leader: Leader<Frozen<Found>>, study: Study) -> Bool {
  leader.item.is_true_of(study)
    and leader.score.index == leader.item.index
    and leader.score.minutes.value() == leader.item.outcome.minutes.value()
    and leader.score.peak.value() == leader.item.outcome.peak.value()
}

// These are the best of the candidates that are done, for the goal that those call for.
spec fn are_leaders_of(leaders: Finalists, done: [Size], study: Study) -> Bool {
  every leader in leaders.best { is_true_finalist(leader, study) }
    and are_best_of(finalist_indexes(leaders), done, study, leaders.goal, leaders.top)
    and if leaders.goal is :least_labor { leaders.best.size > 0 } else { all_fail(done, study) }
}

proof fn beaten_is_skipped(leaders: Finalists, done: [Size], next: Size, study: Study) {
  require are_leaders_of(leaders, done, study), next < study.schedules.size
  claim if is_beaten(study, next, leaders.bar()) { are_leaders_of(leaders, done + [next], study) }

  if not is_beaten(study, next, leaders.bar()) { return }
  best = finalist_indexes(leaders)
  if leaders.best.get(leaders.top - 1) is some(rival) {
    score_is_true(rival, study, leaders.goal)
    if leaders.goal is :lowest_peak { behind_a_failure_fails(study, rival.score.index, next) }
  }

  skipping_keeps_best(best, done, next, study, leaders.goal, leaders.top)
}

proof fn adding_keeps_leaders(
  before: Finalists,
  after: Finalists,
  added: Leader<Frozen<Found>>,
  done: [Size],
  study: Study,
) {
  spec goal = before.goal
  spec next = added.score.index

  require every leader in before.best { is_true_finalist(leader, study) }
  require are_best_of(finalist_indexes(before), done, study, goal, before.top)
  require goal is :least_labor or all_fail(done, study)
  require is_true_finalist(added, study), is_sought(study, next, goal), not done.has(next)
  require after.goal == goal, after.top == before.top
  require any place in 0..=before.best.size {
    is_place_of(added.score, place, before.best, goal)
      and is_inserted(after.best, before.best, added, place, before.top)
  }

  claim are_leaders_of(after, done + [next], study)

  place = range_list(0, before.best.size + 1).find_where(at => {
    is_place_of(added.score, at, before.best, goal)
      and is_inserted(after.best, before.best, added, at, before.top)
  }) else return

  best = finalist_indexes(before)
  score_is_true(added, study, goal)
  prove every at, leader in before.best { leader.score.standing(goal) == standing(study, best[at]) }

  inserting_keeps_best(best, finalist_indexes(after), done, next, place, study, goal, before.top)
}

proof fn score_is_true(leader: Leader<Frozen<Found>>, study: Study, goal: Goal) {
  require is_true_finalist(leader, study), is_sought(study, leader.score.index, goal)
  claim leader.score.standing(goal) == standing(study, leader.score.index)

  peak_is_worst(study, leader.score.index)
}

// A peak that's no lower than a failing rival's is over the limit too.
proof fn behind_a_failure_fails(study: Study, rival: Size, index: Size) {
  require rival < study.schedules.size, index < study.schedules.size
  require not standing(study, rival).passes

  spec own = standing(study, index)
  claim if standing(study, rival).is_ahead_of(ranking.Standing { ..own, passes: false }) {
    not own.passes
  }

  if own.passes and standing(study, rival).peak.is_at_most(own.peak) {
    peak_decides_verdict(study, index)

    // If this one passed, the rival's peak would be within the limit too.
    peak_decides_verdict(study, rival)
  }
}

proof fn peak_decides_verdict(study: Study, index: Size) {
  require index < study.schedules.size

  spec own = standing(study, index)
  claim own.passes == own.peak.is_at_most(chance.as_fraction(study.limit))

  peak_is_worst(study, index)
}

// These are the best `top` of the candidates that are sought, in order.
spec fn are_best_of(best: [Int], candidates: [Size], study: Study, goal: Goal, top: Int) -> Bool {
  best.size <= top
    and every index in best {
      candidates.any(each => each == index) and is_sought(study, index, goal)
    }
    and is_in_order(best, study)
    and every other in candidates {
      if is_sought(study, other, goal) and not best.has(other) {
        best.size == top and every index in best { ranks_ahead(study, index, other) }
      }
    }
}

// What's behind one of a ranked list is behind all those before it.
proof fn all_are_ahead(best: [Int], count: Int, other: Int, study: Study) {
  require is_in_order(best, study), 0 <= count <= best.size
  require count == 0 or ranks_ahead(study, best[count - 1], other)
  claim every at in 0..count { ranks_ahead(study, best[at], other) } by {
    ahead_is_transitive(
      standing(study, best[at]),
      standing(study, best[count - 1]),
      standing(study, other),
    )
  }
}

proof fn skipping_keeps_best(
  best: [Int],
  done: [Size],
  next: Size,
  study: Study,
  goal: Goal,
  top: RowCount,
) {
  require are_best_of(best, done, study, goal, top)
  require if is_sought(study, next, goal) {
    best.size == top and ranks_ahead(study, best[top - 1], next)
  }

  claim are_best_of(best, done + [next], study, goal, top)

  if is_sought(study, next, goal) { all_are_ahead(best, top, next, study) }
}

proof fn inserting_keeps_best(
  best: [Int],
  after: [Int],
  done: [Size],
  next: Size,
  place: Size,
  study: Study,
  goal: Goal,
  top: RowCount,
) {
  require are_best_of(best, done, study, goal, top), is_sought(study, next, goal)
  require not done.has(next), place <= best.size
  require place == 0 or ranks_ahead(study, best[place - 1], next)
  require place == best.size or not ranks_ahead(study, best[place], next)
  require after.size == min(best.size + 1, top)
  require every at, index in after {
    index == if at < place { best[at] } else if at == place { next } else { best[at - 1] }
  }

  claim are_best_of(after, done + [next], study, goal, top)

  all_are_ahead(best, place, next, study)
  prove place == best.size or ranks_ahead(study, next, best[place])
  prove every at in place..best.size { ranks_ahead(study, next, best[at]) } by {
    ahead_is_transitive(
      standing(study, next),
      standing(study, best[place]),
      standing(study, best[at]),
    )
  }

  prove every other in done {
    if place < best.size and ranks_ahead(study, best[place], other) {
      ranks_ahead(study, next, other)
    }
  }
}

proof fn best_are_shortlist(
  best: [Int],
  candidates: [Size],
  study: Study,
  goal: Goal,
  top: RowCount,
) {
  require are_candidates(candidates, study), are_best_of(best, candidates, study, goal, top)
  require if goal is :least_labor { best.size > 0 } else { all_fail(candidates, study) }
  claim is_shortlist(best, study, top)

  prove every index, schedule in study.schedules {
    standing(study, index).passes == rules.passes(study, schedule)
  }

  if goal is :lowest_peak {
    prove every index, schedule in study.schedules { not rules.passes(study, schedule) } by {
      repeats_fail_too(study, index)
    }
  }
}

proof fn repeats_fail_too(study: Study, index: Int) {
  require 0 <= index < study.schedules.size
  require every each in 0..study.schedules.size {
    is_repeat(study.schedules, each) or not standing(study, each).passes
  }

  claim not rules.passes(study, study.schedules[index])
  decreases index

  if study.schedules[..index].find(study.schedules[index]) is some(earlier) {
    repeats_fail_too(study, earlier)
  }
}
