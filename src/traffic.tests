fn first_day() -> time.Date { time.Date.of(2027, 3, 1) else panic("that's a date") }

// Returns the traffic as it is this many minutes into the first day.
fn Traffic.after(take self, minutes: Int) -> Traffic {
  @advance_to(calendar.first_minute(first_day()) + minutes)
  self
}

fn rates(traffic: Traffic, minutes: [Int]) -> List<Int> {
  minutes.map(minute => traffic.after(minute).requests())
}

fn appeal_at_one() -> Appeal {
  Appeal {
    date: first_day(),
    at: time.TimeOfDay.of(1, 0, 0),
    minutes: 4,
    extra_requests_per_minute: 100,
  }
}

test "the pattern begins with the plan, and repeats" {
  traffic = Traffic(first_day(), Pattern { step_minutes: 7, requests_per_minute: [1, 2, 3] }, [])
  expect rates(traffic, [0, 6, 7, 20, 21, 28]) == [1, 1, 2, 3, 1, 2]
}

test "appeals add to the pattern and to each other, and can fade" {
  pattern = Pattern { requests_per_minute: [5] }
  steady = appeal_at_one()
  fading = Appeal { ..steady, fades: true }
  minutes = [59, 60, 61, 63, 64]
  expect rates(Traffic(first_day(), pattern, [steady]), minutes) == [5, 105, 105, 105, 5]
  expect rates(Traffic(first_day(), pattern, [fading]), minutes) == [5, 105, 80, 30, 5]
  expect rates(Traffic(first_day(), pattern, [steady, fading]), minutes) == [5, 205, 180, 130, 5]
}

test "an appeal is near from its lead time until it ends" {
  traffic = Traffic(first_day(), Pattern { requests_per_minute: [5] }, [appeal_at_one()])
  expect [49, 50, 63, 64].map(minute => traffic.after(minute).is_appeal_near(10))
    == [false, true, true, false]
}

test "an appeal begins at midnight unless it has a time, whose seconds are ignored" {
  pattern = Pattern { requests_per_minute: [5] }
  untimed = Appeal { ..appeal_at_one(), at: none }
  expect rates(Traffic(first_day(), pattern, [untimed]), [0, 3, 4]) == [105, 105, 5]
  late = Appeal { ..untimed, at: time.TimeOfDay.of(1, 0, 59) }
  expect rates(Traffic(first_day(), pattern, [late]), [59, 60, 63, 64]) == [5, 105, 105, 5]
}

test "appeals count in any order, on any day, and if they began before the plan" {
  next_year = Appeal { ..appeal_at_one(), date: first_day().plus_days(366) else panic("a date") }
  earlier = Appeal {
    ..appeal_at_one(),
    date: first_day().plus_days(-1) else panic("a date"),
    minutes: 1382,
  }

  traffic = Traffic(first_day(), Pattern { requests_per_minute: [5] }, [next_year, earlier])
  minutes = [0, 1, 2, 366 * 1440 + 59, 366 * 1440 + 60]
  expect rates(traffic, minutes) == [105, 105, 5, 5, 105]
  expect minutes.map(minute => traffic.after(minute).is_appeal_near(0))
    == [true, true, false, false, true]
}

test "the latest appeal is the one under way that began last, or of those the first listed" {
  long = Appeal { ..appeal_at_one(), minutes: 10 }
  later = Appeal { ..appeal_at_one(), at: time.TimeOfDay.of(1, 2, 0), minutes: 1 }
  seconds_later = Appeal { ..appeal_at_one(), at: time.TimeOfDay.of(1, 0, 59), minutes: 11 }
  appeals = [appeal_at_one(), later, long, seconds_later]
  traffic = Traffic(first_day(), Pattern { requests_per_minute: [5] }, appeals)
  expect [59, 60, 62, 63, 64, 70, 71].map(
    minute => traffic.after(minute).latest_appeal()?.position else -1
  ) == [-1, 0, 1, 0, 2, 3, -1]
}
