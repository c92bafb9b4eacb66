// The comparison, in words for the volunteer.
import unicode
import ./abandonment { Breakdown }
import ./calendar
import ./explanation
import ./grants { Grant }
import ./outcome { Outcome, Totals }
import ./plan { Plan }
import ./prose { bullet, counted, paragraph, sub_bullet }

const most_untested_appeals_listed = 10

// The outcomes are in order, with the best first.
pub fn write(plan: Plan, outcomes: [Outcome]) -> Text {
  var sections: List<Text> = [
    introduction(plan),
    comparison(plan, outcomes),
    paragraph(verdict(plan, outcomes)),
  ]
  if untested_appeals(plan) is some(warning) { sections.push(warning) }
  (sections + outcomes.map(outcome => details(plan, outcome))).join("\n")
}

fn introduction(plan: Plan) -> Text {
  ending = if plan.last_day() == plan.last_expiry() { ", when the last grant expires" } else { "" }
  patience = counted(plan.slow_after_seconds, "second")
  allowed = counted(plan.slow_minutes_allowed, "slow minute")
  var text = paragraph("From {plan.start} to {plan.last_day()}{ending}.") + paragraph(
    "A minute is slow if its backlog would take over {patience} to clear. "
      + "A rule is responsive if it has at most {allowed}."
  )

  if plan.abandon_after_seconds is some(seconds) {
    text += paragraph(
      "It must also have at most {counted(plan.most_abandoned(), "abandoned request")}. "
        + "Visitors wait {counted(seconds, "second")}."
    )
  }

  if plan.other_costs_per_day > 0 {
    text += paragraph(
      "Other costs are {plan.other_costs_per_day.with_commas()} a day, "
        + "and {(plan.other_costs_per_day * plan.days()).with_commas()} in all."
    )
  }

  text
}

// The comparison's columns, from left to right.
table Column      | heading: Str      | alignment: unicode.Align {
  rule            | "Rule"            | :left
  slow_minutes    | "Slow minutes"    | :right
  abandoned       | "Abandoned"       | :right
  responsive      | "Responsive"      | :left
  real_money_from | "Real money from" | :left
  real_money      | "Real money"      | :right
  credits_used    | "Credits used"    | :right
  cycles          | "Cycles"          | :right
}

fn Column.is_shown(self, plan: Plan) -> Bool {
  self is not :abandoned or plan.abandon_after_seconds is not none
}

fn Column.cell(self, outcome: Outcome, plan: Plan) -> Text {
  totals = outcome.totals
  match self {
    :rule => outcome.rule.name
    :slow_minutes => totals.slow_minutes.with_commas()
    :abandoned => outcome.abandoned.total.with_commas()
    :responsive => if outcome.is_responsive(plan) { "yes" } else { "no" }
    :real_money_from => if totals.first_real_money is some(minute) {
      "{calendar.date_of(minute)}"
    } else {
      "not by {plan.last_day()}"
    }
    :real_money => totals.real_money.with_commas()
    :credits_used => (totals.charged - totals.real_money).with_commas()
    :cycles => outcome.cycles.sum(group => group.count).with_commas()
  }
}

fn comparison(plan: Plan, outcomes: [Outcome]) -> Text {
  columns = Column.all.filter(column => column.is_shown(plan))
  var rows: List<List<Text>> = [columns.map(column => "{column.heading}")]
  for outcome in outcomes { rows.push(columns.map(column => column.cell(outcome, plan))) }
  unicode.format_table(rows, columns.map(column => column.alignment))
}

fn verdict(plan: Plan, outcomes: [Outcome]) -> Text {
  goal = "the site responsive on credits alone through {plan.last_day()}"
  winners =
    outcomes.filter(outcome => outcome.is_responsive(plan) and outcome.is_covered_by_credits())
  if not winners.is_empty() {
    subject = if winners.size == 1 { "This rule keeps" } else { "These rules keep" }
    return "{subject} {goal}: {winners.map(outcome => outcome.rule.name).join(", ")}."
  }

  best = outcomes[0]
  if best.is_responsive(plan) and best.totals.first_real_money is some(minute) {
    date = calendar.date_of(minute)
    longest = best.covered_until(plan)
    tied = outcomes.count(it => it.is_responsive(plan) and it.covered_until(plan) == longest)
    "No rule keeps {goal}. Of the responsive ones, "
      + if tied == 1 {
        "{best.rule.name} lasts longest, and needs real money from {date}."
      } else {
        "{tied.with_commas()} tie for lasting longest. The best of those is {best.rule.name}, "
          + "which needs {best.totals.real_money.with_commas()} in real money from {date}."
      }
  } else {
    abandoned = if plan.abandon_after_seconds is none {
      ""
    } else {
      "{counted(best.abandoned.total, "abandoned request")} and "
    }

    "No rule keeps {goal}. None is responsive, and {best.rule.name} comes closest, "
      + "with {abandoned}{counted(best.totals.slow_minutes, "slow minute")}."
  }
}

fn untested_appeals(plan: Plan) -> Text? {
  outside = plan.appeals_outside()
  if outside.is_empty() { return none }

  (verb, pronoun) = if outside.size == 1 { ("is", "it") } else { ("are", "them") }
  var text = paragraph(
    "{counted(outside.size, "appeal")} {verb} outside the plan's dates, "
      + "so no rule was tested on {pronoun}:"
  )

  listed = outside.first_items(most_untested_appeals_listed)
  for appeal in listed { text += bullet(calendar.describe(appeal.first_minute())) }
  if listed.size < outside.size {
    text += bullet("and {(outside.size - listed.size).with_commas()} more")
  }

  text
}

fn details(plan: Plan, outcome: Outcome) -> Text {
  totals = outcome.totals
  most = counted(totals.most_servers, "{outcome.rule.server_type} server")
  var text = paragraph(outcome.rule.name)
  text += bullet("Ran at most {most}, and added {totals.launches.with_commas()} in all.")
  if totals.slow_minutes > 0 { text += slowness(totals) }
  if outcome.abandoned.total > 0 {
    text += abandoned_requests(outcome.abandoned, totals.arrived)
  }

  if outcome.final_backlog > 0 {
    text += bullet("It ended with {counted(outcome.final_backlog, "request")} still waiting.")
  }

  for i, grant in outcome.ledger.grants {
    text += grant_use(grant, outcome.ledger.balances[i], plan)
  }

  for group in outcome.cycles {
    text += explanation.explain(group, outcome.rule, plan.server_type(outcome.rule.server_type))
  }

  text
}

fn slowness(totals: Totals) -> Text {
  spell = totals.longest_spell
  var text = bullet(
    "{counted(totals.slow_minutes, "slow minute")}. The longest spell was "
      + "{counted(spell.minutes, "minute")}, from {calendar.describe(spell.begins)}."
  )

  for (minutes, circumstance) in [
    (totals.slow_while_throttled, "a server had run out of burst allowance"),
    (totals.slow_while_starting, "a server was still starting"),
    (totals.slow_unnoticed, "the rule's reading was below add_at, so it saw no need to add"),
  ] {
    if minutes > 0 {
      text += sub_bullet("In {minutes.with_commas()}, {circumstance}.")
    }
  }

  text
}

fn abandoned_requests(abandoned: Breakdown, arrived: Int) -> Text {
  var text = bullet(
    "{counted(abandoned.total, "abandoned request")}, of {arrived.with_commas()} that arrived."
  )
  for loss in abandoned.worst_appeals {
    began = calendar.describe(loss.appeal_begins)
    text += sub_bullet("{loss.requests.with_commas()} during the appeal that began at {began}.")
  }

  for (requests, occasion) in [
    (abandoned.other_appeals, "during other appeals"),
    (abandoned.outside_appeals, "outside any appeal"),
  ] {
    if requests > 0 { text += sub_bullet("{requests.with_commas()} {occasion}.") }
  }

  text
}

fn grant_use(grant: Grant, left: Int, plan: Plan) -> Text {
  rest = if left == 0 {
    "nothing was left"
  } else if grant.expires <= plan.last_day() {
    "{left.with_commas()} expired unused after {grant.expires}"
  } else {
    "{left.with_commas()} is left"
  }

  bullet("{grant.name} paid {(grant.amount - left).with_commas()}, and {rest}.")
}
