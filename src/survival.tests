import ./drafts { Draft, hidden, noticed }

// The noticed parts a, b and c fail on 1/2, 1/4 and 1/5 of the flights.
fn weights_with(losses: List<List<Text>>) -> List<Text> {
  draft = Draft {
    flights: 1,
    limit: 1,
    parts: [noticed("a", 0.5), hidden("backup", 0.1), noticed("b", 0.25), noticed("c", 0.2)],
    losses: losses + [["a", "b", "c", "backup"]],
    inspections: [],
    schedules: `{}`,
  }

  survival = Survival(draft.study())
  survival.weights.map(weight => "{weight}/{survival.whole}")
}

test "a failed backup is survived only if nothing calls on it" {
  expect weights_with([["a", "backup"], ["b", "backup"]]) == ["40/40", "15/40"]
  expect weights_with([["backup"]]) == ["40/40", "0/40"]
}

test "combinations of noticed parts that overlap lose an aircraft once" {
  expect weights_with([["a", "b"], ["a", "c"]]) == ["32/40", "32/40"]
  expect weights_with([["a", "b"], ["b", "c", "backup"]]) == ["35/40", "34/40"]
}
