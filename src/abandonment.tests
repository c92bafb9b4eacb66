// Each appeal is given as the minute that it begins, and the requests abandoned during it.
fn breakdown_of(appeals: [(Int, Int)]) -> Breakdown {
  var tally = Tally()
  for position, (begins, requests) in appeals { tally.add(requests, AppealId { position, begins }) }
  tally.breakdown()
}

fn Breakdown.listed(self) -> List<(Int, Int)> {
  @worst_appeals.map(loss => (loss.appeal_begins, loss.requests))
}

test "the five worst appeals are listed, the earlier on a tie, and the others are added up" {
  breakdown = breakdown_of([(70, 4), (60, 9), (50, 4), (40, 1), (30, 8), (20, 9), (10, 7)])
  expect breakdown.listed() == [(20, 9), (60, 9), (30, 8), (10, 7), (50, 4)]
  expect breakdown.other_appeals == 5 and breakdown.outside_appeals == 0 and breakdown.total == 42
}

test "appeals that begin together are kept apart, and one that lost nobody isn't listed" {
  expect breakdown_of([(10, 2), (10, 3), (20, 0)]).listed() == [(10, 3), (10, 2)]
  expect breakdown_of([]).listed() == []
}
