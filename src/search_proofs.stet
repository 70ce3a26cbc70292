// Why giving up on a schedule early never changes a search's answer.
part of search

// The lowest peak is sought only while every schedule so far has failed.
spec fn is_sought(study: Study, index: Int, goal: Goal) -> Bool {
  standing(study, index).passes == (goal is :least_labor)
}

spec fn all_fail(candidates: [Size], study: Study) -> Bool {
  every index in candidates { not standing(study, index).passes }
}

// It fails where another has passed, or it's of the rival's kind and ranks behind it.
spec fn is_beaten(study: Study, index: Int, goal: Goal, rival: Frozen<Found>?) -> Bool {
  if not is_sought(study, index, goal) { return goal is :least_labor }
  rival is some(last) and ranks_ahead(study, last.index, index)
}

// The same, for a rival's score that needn't be true.
spec fn is_outscored(study: Study, index: Int, goal: Goal, rival: Score?) -> Bool {
  own = standing(study, index)
  (goal is :least_labor and not own.passes)
    or (rival is some(last)
      and last.standing(goal).is_ahead_of(Standing { ..own, passes: goal is :least_labor }))
}

proof fn outscored_is_beaten(study: Study, index: Size, goal: Goal, rival: Frozen<Found>?) {
  require index < study.schedules.size
  require if rival is some(last) {
    last.is_true_of(study) and is_sought(study, last.index, goal)
  }

  claim if is_outscored(study, index, goal, rival?.score()) { is_beaten(study, index, goal, rival) }

  last = rival else return
  score_is_true(last, study, goal)

  // A peak that's no lower than a failing rival's is over the limit too.
  if standing(study, index).passes
      and last.outcome.peak.value().is_at_most(standing(study, index).peak) {
    peak_decides_verdict(study, index)
    peak_decides_verdict(study, last.index)
    ratio.at_most_is_transitive(
      last.outcome.peak.value(),
      standing(study, index).peak,
      chance.as_fraction(study.limit),
    )
  }
}

proof fn peak_decides_verdict(study: Study, index: Size) {
  require index < study.schedules.size

  spec own = standing(study, index)
  claim own.passes == own.peak.is_at_most(chance.as_fraction(study.limit))

  peak_is_worst(study, index)
}

spec fn Score.standing(self, goal: Goal) -> Standing {
  Standing {
    passes: goal is :least_labor,
    minutes: @minutes.value(),
    peak: @peak.value(),
    index: @index,
  }
}

spec fn Found.standing(self, goal: Goal) -> Standing { @score().standing(goal) }

proof fn score_is_true(found: Found, study: Study, goal: Goal) {
  require found.is_true_of(study), is_sought(study, found.index, goal)
  claim found.standing(goal) == standing(study, found.index)

  peak_is_worst(study, found.index)
}

// The score is the schedule's own, except that its peak may be too low.
spec fn is_optimistic(score: Score, study: Study) -> Bool {
  score.index < study.schedules.size
    and score.minutes.value() == standing(study, score.index).minutes
    and score.peak.value().is_at_most(standing(study, score.index).peak)
}

proof fn optimism_is_safe(score: Score, study: Study, goal: Goal, rival: Score?) {
  require is_optimistic(score, study)
  require if rival is some(last) { last.minutes.value().bottom == 100 }
  claim if standing(study, score.index).passes { meets_limit(score.peak, study.limit) }
  claim if rival is some(last) and last.standing(goal).is_ahead_of(score.standing(goal)) {
    is_outscored(study, score.index, goal, rival)
  }

  own = standing(study, score.index)
  if own.passes {
    ratio.at_most_is_transitive(score.peak.value(), own.peak, chance.as_fraction(study.limit))
  }
}

// These are the best `top` of the candidates that are sought, in order.
spec fn are_best_of(best: [Int], candidates: [Size], study: Study, goal: Goal, top: Int) -> Bool {
  best.size <= top
    and every index in best {
      candidates.any(each => each == index) and is_sought(study, index, goal)
    }
    and is_in_order(best, study)
    and every other in candidates {
      if is_sought(study, other, goal) and not best.has(other) {
        best.size == top and every index in best { ranks_ahead(study, index, other) }
      }
    }
}

// What's behind one of a ranked list is behind all those before it.
proof fn all_are_ahead(best: [Int], count: Int, other: Int, study: Study) {
  require is_in_order(best, study), 0 <= count <= best.size
  require count == 0 or ranks_ahead(study, best[count - 1], other)
  claim every at in 0..count { ranks_ahead(study, best[at], other) } by {
    ahead_is_transitive(
      standing(study, best[at]),
      standing(study, best[count - 1]),
      standing(study, other),
    )
  }
}

proof fn skipping_keeps_best(
  best: [Int],
  done: [Size],
  next: Size,
  study: Study,
  goal: Goal,
  top: RowCount,
) {
  require are_best_of(best, done, study, goal, top)
  require if is_sought(study, next, goal) {
    best.size == top and ranks_ahead(study, best[top - 1], next)
  }

  claim are_best_of(best, done + [next], study, goal, top)

  if is_sought(study, next, goal) { all_are_ahead(best, top, next, study) }
}

proof fn inserting_keeps_best(
  best: [Int],
  after: [Int],
  done: [Size],
  next: Size,
  place: Size,
  study: Study,
  goal: Goal,
  top: RowCount,
) {
  require are_best_of(best, done, study, goal, top), is_sought(study, next, goal)
  require not done.has(next), place <= best.size
  require place == 0 or ranks_ahead(study, best[place - 1], next)
  require place == best.size or not ranks_ahead(study, best[place], next)
  require after.size == min(best.size + 1, top)
  require every at, index in after {
    index == if at < place { best[at] } else if at == place { next } else { best[at - 1] }
  }

  claim are_best_of(after, done + [next], study, goal, top)

  all_are_ahead(best, place, next, study)
  prove place == best.size or ranks_ahead(study, next, best[place])
  prove every at in place..best.size { ranks_ahead(study, next, best[at]) } by {
    ahead_is_transitive(
      standing(study, next),
      standing(study, best[place]),
      standing(study, best[at]),
    )
  }

  prove every other in done {
    if place < best.size and ranks_ahead(study, best[place], other) {
      ranks_ahead(study, next, other)
    }
  }
}

proof fn best_are_shortlist(
  best: [Int],
  candidates: [Size],
  study: Study,
  goal: Goal,
  top: RowCount,
) {
  require are_candidates(candidates, study), are_best_of(best, candidates, study, goal, top)
  require if goal is :least_labor { best.size > 0 } else { all_fail(candidates, study) }
  claim is_shortlist(best, study, top)

  prove every index, schedule in study.schedules {
    standing(study, index).passes == rules.passes(study, schedule)
  }

  if goal is :lowest_peak {
    prove every index, schedule in study.schedules { not rules.passes(study, schedule) } by {
      repeats_fail_too(study, index)
    }
  }
}

proof fn repeats_fail_too(study: Study, index: Int) {
  require 0 <= index < study.schedules.size
  require every each in 0..study.schedules.size {
    is_repeat(study.schedules, each) or not standing(study, each).passes
  }

  claim not rules.passes(study, study.schedules[index])
  decreases index

  if study.schedules[..index].find(study.schedules[index]) is some(earlier) {
    repeats_fail_too(study, earlier)
  }
}
