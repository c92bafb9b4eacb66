// The simulation's clock, which counts minutes from 1970. It has no time zones or clock changes.
import time

pub const minutes_per_day = 1440

// This is the midnight that ends the year 9999.
pub const end_of_time = 2_932_897 * minutes_per_day

// A length of time. The limit, of nearly two years, only keeps totals countable.
pub type Minutes = Int where 0 <= it <= 1_000_000
pub type PositiveMinutes = Int where 1 <= it <= 1_000_000

pub fn first_minute(date: time.Date) -> Int { date.day_number() * minutes_per_day }

pub fn minute_after(date: time.Date) -> Int { first_minute(date) + minutes_per_day }

pub fn date_of(minute: Int) -> time.Date {
  claim first_minute(result) <= minute < minute_after(result)

  time.Date.from_day_number(minute.floor_div(minutes_per_day))
}

pub fn is_midnight(minute: Int) -> Bool { minute.floor_mod(minutes_per_day) == 0 }

// Returns text such as "2027-03-01 09:05".
pub fn describe(minute: Int) -> Text {
  since_midnight = minute.floor_mod(minutes_per_day)
  "{date_of(minute)} {(since_midnight / 60).zero_pad(2)}:{(since_midnight % 60).zero_pad(2)}"
}

expect describe(0) == "1970-01-01 00:00"
expect describe(-1) == "1969-12-31 23:59"
expect describe(1440 + 545) == "1970-01-02 09:05"
expect describe(end_of_time - 1) == "9999-12-31 23:59"
