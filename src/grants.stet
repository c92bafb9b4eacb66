// Donated credits, and the order in which charges draw on them.
import json { Json }
import time

// Whole units of money. The limit only keeps totals countable.
pub type Amount = Int where 0 <= it <= 1_000_000_000_000

pub data Grant {
  name: Text,
  amount: Amount,
  starts: time.Date? = none,
  expires: time.Date,            // This is the last day on which it pays.
  only_for: List<Text>? = none,  // These are names of server types.
}

Grant is Json

// A charge that belongs to no server has no server type.
pub fn Grant.is_eligible(self, today: time.Date, server_type: Str?) -> Bool {
  // No grant is passed over without one of these reasons.
  claim result
    or @expires < today
    or (@starts is some(first_day) and today < first_day)
    or (@only_for is some(names) and every name in names { name != server_type })

  if today > @expires { return false }
  if @starts is some(first_day) and today < first_day { return false }
  if @only_for is some(names) { names.any(name => name == server_type) } else { true }
}

pub type Ledger {
  pub readonly grants: List<Grant>,
  pub readonly balances: List<Int>,  // This has what's left of each grant.
}
  claim @balances.size == @grants.size
  // No grant is overdrawn.
  claim every i in 0..@grants.size { 0 <= @balances[i] <= @grants[i].amount }
  claim every i in 0..@grants.size {
    every j in i..@grants.size { @grants[i].expires <= @grants[j].expires }
  }

// Grants that expire on the same day stay in the order given.
pub fn Ledger.new(grants: [Grant]) -> Ledger {
  claim is_permutation(result.grants, grants)
  claim every i in 0..grants.size { result.balances[i] == result.grants[i].amount }

  soonest_first = grants.sorted_by(grant => grant.expires)
  balances = soonest_first.map(grant => Int(grant.amount))
  Ledger { grants: soonest_first, balances }
}

// Pays what it can of a charge from the grants, and returns the real money that the rest needs.
pub fn Ledger.pay(edit self, charge: Int, today: time.Date, server_type: Str?) -> Int {
  require charge >= 0
  claim @grants == old @grants

  // Each unit is paid exactly once, and no grant gains any.
  claim 0 <= result <= charge
  claim (old @balances).sum() - @balances.sum() + result == charge
  claim every i in 0..@grants.size { @balances[i] <= (old @balances)[i] }

  // An expired grant never pays, and nor does one that's too early or limited to something else.
  claim every i in 0..@grants.size {
    if @balances[i] != (old @balances)[i] {
      today <= @grants[i].expires
        and (if @grants[i].starts is some(first_day) { first_day <= today })
        and (if @grants[i].only_for is some(names) {
          any name in names { name == server_type }
        })
    }
  }

  // A grant pays only when each eligible one that expires sooner is empty.
  claim every i in 0..@grants.size {
    every j in 0..@grants.size {
      if @balances[j] != (old @balances)[j] and @grants[i].expires < @grants[j].expires {
        @balances[i] == 0 or not @grants[i].is_eligible(today, server_type)
      }
    }
  }

  // Real money is needed only when every eligible grant is empty.
  claim every i in 0..@grants.size {
    if result > 0 and @grants[i].is_eligible(today, server_type) { @balances[i] == 0 }
  }

  // A long plan can have many grants, and this is called in every minute.
  if charge == 0 { return 0 }
  expired = @grants.partition_point(grant => grant.expires < today)

  // The grants are in order, so all that are skipped have expired.
  prove every i in 0..expired { @grants[i].expires < today }
  var owed = charge
  for i in expired..@grants.size {
    // Nothing is still owed after an eligible grant, unless that's empty.
    invariant every j in 0..i {
      if owed > 0 and @grants[j].is_eligible(today, server_type) { @balances[j] == 0 }
    }

    if owed == 0 { break }
    if @grants[i].is_eligible(today, server_type) {
      drawn = min(owed, @balances[i])
      @balances[i] -= drawn
      owed -= drawn
    }
  }

  owed
}
