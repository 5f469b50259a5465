const new_years_eve = time.Date { year: 2027, month: 12, day: 31 }
const midnight = new_years_eve.day_number() * minutes_a_day

expect long_date(new_years_eve) == "Friday, December 31, 2027"
expect time_on(new_years_eve, midnight + 9 * 60 + 5) == "09:05"
expect time_on(new_years_eve, midnight - 1) == "23:59 (Dec 30)"
expect time_on(new_years_eve, midnight + minutes_a_day) == "00:00 (Jan 1, 2028)"
expect [0, 59, 60, 135].map(duration) == ["0 min", "59 min", "1 h", "2 h 15 min"]
expect [0, 50, 2_300, 10_000, 42_195].map(kilometers) == ["0", "0.05", "2.3", "10", "42.195"]

test "the slowest race that can be planned, on the last day, still names the day that it ends" {
  race_day = time.Date { year: plan.last_year, month: 12, day: 31 }
  running = (plan.max_segments * 100 * 3_599).ceil_div(60)
  latest = race_day.day_number() * minutes_a_day + 23 * 60 + 59 + 120 + running + 720
  expect time_on(race_day, latest) == "08:06 (Sep 15, 3005)"
}
