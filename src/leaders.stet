// The best few schedules that a search has seen so far, and the bar that they set for the rest.
part leaders_proofs

import ./chance { as_ratio }
import ./floor { Floor }
import ./ranking { Standing, standing }
import ./ratio { Ratio }
import ./run { meets_limit }
import ./study { Study }

pub type RowCount = Int where it >= 1

// The least labor among the schedules that pass, or the lowest peak where none does.
pub type Goal = least_labor | lowest_peak

// What a schedule is ranked by. Until it's been flown exactly to the end, the peak may be too low.
pub data Score { index: Size, minutes: Ratio, peak: Ratio }

// The item is whatever else a search keeps of the schedule.
pub data Leader<T> { score: Score, item: T }

pub type Leaders<T: Owned + Copy> {
  pub readonly goal: Goal,
  pub readonly top: RowCount,
  pub readonly best: List<Frozen<Leader<T>>>,  // pointers, so a long list is quick to insert into
}

// What a schedule has to beat to join the leaders. The rival is the last, once they're full.
pub data Bar { goal: Goal, rival: read Score? }

pub fn Leaders.new(goal: Goal, top: RowCount) -> Leaders<T> { Leaders { goal, top, best: [] } }

// Puts the schedule in its place, and keeps just the best `top`.
pub fn Leaders.add(edit self, take leader: Leader<T>) {
  claim @goal == old @goal and @top == old @top
  claim any place in 0..=(old @best).size {
    is_place_of(old leader.score, place, old @best, @goal)
      and is_inserted(@best, old @best, old leader, place, @top)
  }

  place = @place_of(leader.score)
  @best.insert(place, Frozen.of(leader))
  @best.truncate(@top)
}

// This is `partition_point`, written out because the proof needs each comparison to have returned.
fn Leaders.place_of(self, score: Score) -> Size {
  claim result <= @best.size and is_place_of(score, result, @best, @goal)

  var low = 0, high = @best.size
  while low < high {
    // The place lies after one that's ahead, and before one that isn't.
    invariant (low == 0 or is_ahead(@best[low - 1].score, score, @goal))
      and (high == @best.size or not is_ahead(@best[high].score, score, @goal))

    middle = (low + high) / 2
    if @best[middle].score.is_ahead_of(score, @goal) { low = middle + 1 } else { high = middle }
  }

  low
}

pub fn Leaders.items(self) -> List<T> { @best.map(leader => leader.item) }

pub fn Leaders.bar(self) -> Bar { Bar { goal: @goal, rival: @best.get(@top - 1)?.score } }

// The schedule's true peak may be higher than the one in `at_best`, but not lower.
pub fn Bar.rules_out(self, study: Study, at_best: Score) -> Bool {
  proved require is_optimistic(at_best, study)
  claim if result { is_beaten(study, at_best.index, self) }

  proof optimism_is_safe(at_best, study, self)
  if @goal is :least_labor and at_best.peak.compare(as_ratio(study.limit)) > 0 { return true }
  @rival is some(last) and last.is_ahead_of(at_best, @goal)
}

// Any peak above this rules out a schedule with these minutes, so there's no use in screening it
// further. That's the rival's peak, where peaks decide between the two. Otherwise it's the limit,
// or 1 if the schedule needn't pass.
pub fn Bar.cutoff(self, study: Study, minutes: Ratio) -> Floor {
  if @rival is some(last) and (@goal is :lowest_peak or last.minutes.compare(minutes) == 0) {
    return Floor.of(last.peak)
  }

  Floor.of(as_ratio(if @goal is :least_labor { study.limit } else { 1 }))
}

fn Score.is_ahead_of(self, other: Score, goal: Goal) -> Bool {
  claim result == is_ahead(self, other, goal)

  // The second figure is compared only on a tie, since this runs at every check of a run.
  match goal {
    :least_labor => {
      by_minutes = @minutes.compare(other.minutes)
      by_minutes < 0 or (by_minutes == 0 and (@peak.compare(other.peak), @index) < (0, other.index))
    }
    :lowest_peak => {
      by_peak = @peak.compare(other.peak)
      by_peak < 0 or (by_peak == 0 and (@minutes.compare(other.minutes), @index) < (0, other.index))
    }
  }
}

// The score is the schedule's own, except that its peak may be too low.
pub spec fn is_optimistic(score: Score, study: Study) -> Bool {
  score.index < study.schedules.size
    and score.minutes.value() == standing(study, score.index).minutes
    and score.peak.value().is_at_most(standing(study, score.index).peak)
}

// The schedule fails where it has to pass, or its true figures rank behind the rival's score.
pub spec fn is_beaten(study: Study, index: Int, bar: Bar) -> Bool {
  own = standing(study, index)
  (bar.goal is :least_labor and not own.passes)
    or (bar.rival is some(last)
      and last.standing(bar.goal).is_ahead_of(Standing { ..own, passes: bar.goal is :least_labor }))
}

// How the score ranks, if its schedule has the verdict that the goal is for.
pub spec fn Score.standing(self, goal: Goal) -> Standing {
  Standing {
    passes: goal is :least_labor,
    minutes: @minutes.value(),
    peak: @peak.value(),
    index: @index,
  }
}

pub spec fn is_ahead(score: Score, other: Score, goal: Goal) -> Bool {
  score.standing(goal).is_ahead_of(other.standing(goal))
}

// The place comes after a leader that's ahead of the score, and before one that isn't.
pub spec fn is_place_of<T: Owned + Copy>(
  score: Score,
  place: Int,
  best: [Frozen<Leader<T>>],
  goal: Goal,
) -> Bool {
  0 <= place <= best.size
    and (place == 0 or is_ahead(best[place - 1].score, score, goal))
    and (place == best.size or not is_ahead(best[place].score, score, goal))
}

// The list has the leader at this place, and the others as before, up to `top` in all.
pub spec fn is_inserted<T: Owned + Copy>(
  after: [Frozen<Leader<T>>],
  before: [Frozen<Leader<T>>],
  leader: Leader<T>,
  place: Int,
  top: Int,
) -> Bool {
  0 <= place <= before.size
    and after.size == min(before.size + 1, top)
    and every at, each in after {
      identical(
        each,
        if at < place {
          before[at]
        } else if at == place {
          Frozen.of(leader)
        } else {
          before[at - 1]
        },
      )
    }
}
