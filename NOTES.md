# Notes

## Open questions about the spec

- **Does a grant pay on its expiry date?** Taken as yes: `expires` is its last good day. If a
  donor means the start of that day, enter the day before.
- **Who pays for a billing increment that spans an expiry?** Each increment is charged whole in the
  minute that it begins, to the grants that are good then. So a grant can buy time that runs past
  its expiry, but pays no charge that's made after it.
- **What makes a grant eligible?** Taken as its dates, and the server types that it's limited to.
- **What is a slow minute?** One that ends with a backlog that would take more than
  `slow_after_seconds` to clear. Visitors never give up, so an overload is slow until it's all served.
- **Is the site up when the plan starts?** Taken as yes, since the charity already runs it: a rule's
  first servers have started, and are billed from the first minute. `cold_start` launches them then.

## Rules that must always hold

1. An expired grant never pays for anything, and nor does one that's not eligible in another way.
2. A charge draws first on the eligible grant that expires soonest, and real money is needed only
   when every eligible grant is empty.
3. Every whole unit that's charged is paid exactly once, and no grant is overdrawn.
4. A server handles no work until it has started, but is billed from launch, in whole increments.
5. A server never works harder than its peak or its burst allowance lets it.
6. No request is lost or invented, and none waits while a server could take it.
7. A rule never runs fewer servers than its minimum, or more than its maximum.
