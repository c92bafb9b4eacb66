# Notes

## Rules that must always hold

1. An expired grant never pays for anything, and nor does one that's not eligible in another way.
2. A charge draws first on the eligible grant that expires soonest, and real money is needed only
   when every eligible grant is empty.
3. Every whole unit that's charged is paid exactly once, and no grant is overdrawn.
4. A server handles no work until it has started, but is billed from launch, in whole increments. One
   that's launched during the plan never skips its startup.
5. A server never works harder than its peak or its burst allowance lets it.
6. Every request that arrives is served, abandoned or still waiting at the end, and only one of
   these. None is invented, and none waits while a server could take it.
7. A rule never runs fewer servers than its minimum, or more than its maximum.
8. Every appeal either has a minute in the plan or is counted under the verdict, and never both.
9. No rule is run on a plan of more than 7,305 days, counting its first and its last.
10. No request is abandoned that the started servers could clear in time, and every minute in which
    one is abandoned is slow.
11. A rule's abandoned requests by appeal add up to its total.
12. Without `abandon_after_seconds`, nobody leaves, and nothing that's printed mentions it.
13. Each day's other costs are charged exactly once under every rule, however many servers it runs.
14. Other costs never change a rule's servers, slow minutes, abandoned requests or cycles.
15. Without `other_costs_per_day`, or with 0, none are charged, and nothing that's printed mentions them.
16. Of two responsive rules whose credits last equally long, the one that needs more real money never
    ranks higher, and neither "lasts longest".

## Other rules that a user would notice

- In each minute the controller acts on earlier readings, the day's other costs are charged if it's
  00:00, servers are billed, and then they work. Then the minute is judged slow or not, visitors
  leave, and last the rule takes its reading.
- Time has no zones or clock changes, and an appeal's seconds are ignored. Overlapping appeals add up.
- All rules are judged over one period, to `end` or else the last expiry of any grant, even one
  that's empty or for other servers.
- A grant is eligible by its dates and the server types that it's limited to. It pays on its expiry date.
  One that's limited to server types isn't eligible for other costs, even if it names every type.
- A billing increment is charged whole in the minute that it begins, to the grants that are good
  then, even if it runs past their expiry.
- Grants that expire on the same day pay in the order listed. A charge can be split among grants and
  real money, and the site carries on with real money until the plan ends.
- If the credits last, the date of real money is that of the first charge after they expire. That
  charge isn't in the totals. With other costs, that's the day after the last expiry. No date is given
  if `end` comes first, if the servers are free and there are no other costs, or after the year 9999.
- Work is shared evenly among started servers, as far as each can take it. Odd requests go to the oldest.
- A minute is slow if it ends with a backlog that would take more than `slow_after_seconds` to clear,
  with the allowance that's left. A server that's about to start doesn't count. Without
  `abandon_after_seconds`, visitors wait until they're served, so an overload is slow until its
  backlog is worked off.
- With it, the backlog is cut to the most whole requests that wouldn't take longer to clear, timed as
  for a slow minute. The rest never return. Nothing after the plan's end is counted.
- An abandoned request counts toward the appeal that's under way as it leaves: the one that began
  latest, or of those the first listed. The five worst are listed, the earlier first on a tie.
- A rule's first servers are already running, unless `cold_start` launches them in the first minute.
  Either way they're billed from that minute, and begin with only the launch allowance.
- First servers include any that are ready for an appeal, by README.md's rule. They don't count as
  added, and start no cycle or cooldown. Even with a `startup_minutes` of 0, the lead time has to
  begin before the first minute. One appeal has to meet both conditions by itself.
- A server earns no allowance while it's starting.
- Readings cover started servers only, are rounded down, and are forgotten after each change.
- Servers that are starting count toward a rule's limits. The newest is retired first, with no refund.
- Preparing for an appeal doesn't wait for a cooldown. Afterward, a rule without `scaling` retires the
  extra servers at once, and one with it retires them by its readings.
- A rule still prepares for an appeal that begins just after the plan ends, though that appeal is
  listed as outside the plan.
- A responsive rule is within both `slow_minutes_allowed` and `abandoned_allowed`. Responsive rules
  rank first, by how long their credits last, then by least real money, then by fewest abandoned,
  then by slow minutes. The rest rank by fewest abandoned, then by slow minutes, then by how long
  their credits last, then by least real money. Ties go to the cheaper and then the first listed.
  Credits are compared to the minute, and all that reach the plan's end count as lasting equally long.
- A cycle runs from adding servers, through retiring some, to adding again. It gets the first cause
  that fits, of those in src/cycles.stet. Traffic isn't blamed if the reading would have reached
  `add_at` without any rise. The cause is that of the restart, but the costs are those of the cycle
  before it, so the servers that are added for an appeal count toward the next cycle. Below, "the
  retirement" is a cycle's last, and what's "at" it is of the minute before it.
- Short dips are blamed only if the restart is at most 60 minutes after the retirement, and traffic at
  the retirement was lower than in some earlier minute of the plan, looking back as far as the minute
  before the cycle began. Otherwise the cycle "followed the traffic".
- Visitors also leave in judging what would have happened without a rise. Exhausted servers "looked
  idle" even if everyone waiting then left, and that explanation counts those who left as waiting.
- A rule is judged by the traffic that lasted. That's the average from the retirement to the restart,
  rounded down, with no minute counted as higher than the traffic at the retirement. If traffic never
  rose in that time, it's the traffic at the retirement.
- With `backlog` or `burst_spent`, if the traffic that lasted was above the baseline that was left, the
  cause is "it retired servers that the traffic still needed", even if leaving visitors held a
  `backlog` reading below `add_at` until traffic rose. With `cpu` or `traffic`, "the two thresholds are
  too close" if that traffic would reach `add_at` on the servers that were left.
- "The two thresholds are too close" is only given if the retirement left fewer servers than were
  running at it. Otherwise that cycle gets "the rule acted faster than servers start".
- A plan is refused if it has an unknown field, a repeated name, or an `end` after the last expiry.
- So is one whose `abandon_after_seconds` is below `slow_after_seconds`, or that gives
  `abandoned_allowed`, even as 0, without it. A null `abandon_after_seconds` counts as left out, as
  a null `end` does. A null `abandoned_allowed` or `other_costs_per_day` is refused, as a null
  `slow_minutes_allowed` is.
- So that totals can be counted, a plan is limited to 10,000 servers, 10^6 minutes in a length of
  time, 10^9 in a request count or a threshold, 10^12 in an amount and 86,400 `slow_after_seconds`.
  One whose requests, grants or servers' bills could add up to over about 9 × 10^16 is refused.
