// How many requests arrive in each minute.
import json { Json }
import time
import ./calendar { PositiveMinutes }

// The limit only keeps totals countable.
pub type Requests = Int where 0 <= it <= 1_000_000_000
pub type Rates = List<Requests> where it.size > 0, "needs at least one number"

// Everyday traffic. Each rate lasts `step_minutes`, and the list repeats when it runs out.
pub data Pattern { step_minutes: PositiveMinutes = 60, requests_per_minute: Rates }

pub data Appeal {
  date: time.Date,
  at: time.TimeOfDay? = none,  // This is midnight if it's left out.
  minutes: PositiveMinutes,
  extra_requests_per_minute: Requests,
  fades: Bool = false,  // The extra traffic falls in a straight line, as it does after an e-mail.
}

Pattern is Json
Appeal is Json

pub fn Appeal.first_minute(self) -> Int {
  claim result == (@date.day_number() * 24 + (@at?.hour else 0)) * 60 + (@at?.minute else 0)

  since_midnight = if @at is some(at) { at.hour * 60 + at.minute } else { 0 }
  calendar.first_minute(@date) + since_midnight
}

// Two appeals can begin in the same minute, so they're told apart by their positions in the plan.
pub data AppealId { position: Int, begins: Int }

// An appeal on the simulation's clock. It covers `begins`, and stops just before `ends`.
data Surge { position: Int, begins: Int, ends: Int, extra: Requests, fades: Bool }

fn Appeal.surge(self, position: Int) -> Surge {
  begins = @first_minute()
  Surge {
    position,
    begins,
    ends: begins + @minutes,
    extra: @extra_requests_per_minute,
    fades: @fades,
  }
}

fn Surge.requests_at(self, minute: Int) -> Int {
  require @begins <= minute < @ends

  if @fades { @extra * (@ends - minute) / (@ends - @begins) } else { @extra }
}

// The traffic in one minute. It only moves forward, so that a minute's work doesn't grow with the
// number of appeals that are over or still to come.
pub type Traffic {
  begins: Int,
  pattern: Pattern,
  minute: Int,
  under_way: List<Surge> = [],  // The latest comes last, and of those the first listed.
  upcoming: List<Surge>,        // The soonest comes last, and of those the last listed.
}

// It begins in the first minute of `start`.
pub fn Traffic.new(start: time.Date, pattern: Pattern, appeals: [Appeal]) -> Traffic {
  begins = calendar.first_minute(start)
  upcoming =
    List.filled_by(appeals.size, i => appeals[i].surge(i)).sorted_by(surge => -surge.begins)
  var traffic = Traffic { begins, pattern, minute: begins, upcoming }
  traffic.advance_to(begins)
  traffic
}

pub fn Traffic.advance_to(edit self, minute: Int) {
  require minute >= @minute

  @minute = minute
  while @upcoming.last() is some(next) and next.begins <= minute {
    @under_way.push(next)
    _ = @upcoming.pop()
  }

  @under_way.retain(surge => minute < surge.ends)
}

pub fn Traffic.requests(self) -> Int {
  rates = @pattern.requests_per_minute
  step = (@minute - @begins).floor_div(@pattern.step_minutes)
  rates[step.floor_mod(rates.size)] + @under_way.sum(surge => surge.requests_at(@minute))
}

// Returns the appeal under way that began latest, or of those the first listed.
pub fn Traffic.latest_appeal(self) -> AppealId? {
  @under_way.last().map(surge => AppealId { position: surge.position, begins: surge.begins })
}

// Returns true from `lead_minutes` before any appeal until it ends.
pub fn Traffic.is_appeal_near(self, lead_minutes: Int) -> Bool {
  not @under_way.is_empty()
    or (@upcoming.last() is some(next) and next.begins - lead_minutes <= @minute)
}
