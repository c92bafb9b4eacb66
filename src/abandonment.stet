// Counts the requests that a rule's visitors gave up on, by the appeal that was under way.
import ./traffic { AppealId }

const most_worst_appeals = 5

pub type Tally {
  pub readonly total: Int = 0,
  outside_appeals: Int = 0,
  by_appeal: Map<AppealId, Int> = Map(),
}
  claim @total == @outside_appeals + @by_appeal.values().sum()

pub fn Tally.new() -> Tally { Tally {} }

pub fn Tally.add(edit self, requests: Int, appeal: AppealId?) {
  claim @total == old @total + requests

  if requests == 0 { return }

  @total += requests
  if appeal is some(id) {
    @by_appeal.get_or_insert(id, 0) += requests
  } else {
    @outside_appeals += requests
  }
}

pub data Loss { appeal_begins: Int, requests: Int }

// A total, and the lines that the report divides it into.
pub data Breakdown {
  total: Int,
  worst_appeals: List<Loss>,  // The worst comes first, and the earlier on a tie.
  other_appeals: Int,
  outside_appeals: Int,
}

pub spec fn Breakdown.sum_of_lines(self) -> Int {
  @worst_appeals.sum(loss => loss.requests) + @other_appeals + @outside_appeals
}

pub fn Tally.breakdown(self) -> Breakdown {
  claim result.sum_of_lines() == result.total == @total

  var worst_appeals = @by_appeal.entry_list()
    .map(entry => Loss { appeal_begins: entry.key.begins, requests: entry.value })
    .sorted_by(loss => (-loss.requests, loss.appeal_begins))
  others = worst_appeals.split_off(min(worst_appeals.size, most_worst_appeals))
  Breakdown {
    total: @total,
    worst_appeals,
    other_appeals: others.sum(loss => loss.requests),
    outside_appeals: @outside_appeals,
  }
}
