// Why a peak that's too low never rules a schedule out wrongly.
part of leaders

proof fn optimism_is_safe(score: Score, study: Study, bar: Bar) {
  require is_optimistic(score, study)
  claim if standing(study, score.index).passes { meets_limit(score.peak, study.limit) }
  claim if bar.rival is some(last) and is_ahead(last, score, bar.goal) {
    is_beaten(study, score.index, bar)
  }

  own = standing(study, score.index)
  if own.passes {
    ratio.at_most_is_transitive(score.peak.value(), own.peak, chance.as_fraction(study.limit))
  }
}
