import time
import ./pace { Pace }
import ./plan { Length }

fn race_at(start: Str, fastest: Int, slowest: Int, lengths: [Length]) -> Plan {
  timing = Timing {
    date: time.Date { year: 2027, month: 5, day: 2 },
    start: time.TimeOfDay.parse(start) else panic("that's a time"),
    fastest: Pace { seconds: fastest },
    slowest: Pace { seconds: slowest },
  }

  course = lengths.map(length => Segment { id: 0, street: "High St", length, district_id: "a" })
  Plan { name: "Race", timing, course }
}

// Each closure, in minutes after the start.
fn offsets(race: Plan) -> List<(Int, Int)> {
  start = start_minute(race.timing)
  stretches(race).map(it => (it.closure.closes - start, it.closure.reopens - start))
}

test "closures are rounded outward, and not to the nearest minute" {
  // The first runner reaches 2.3 km at 6:54. The last leaves it at 18:24, and 6.4 km at 51:12.
  expect offsets(race_at("09:00", 180, 480, [2.3, 4.1])) == [(0, 19), (6, 52)]
}

test "a runner who passes exactly on the minute adds nothing" {
  expect offsets(race_at("09:00", 180, 480, [5, 5])) == [(0, 40), (15, 80)]
  expect offsets(race_at("09:00", 180, 480, [4.999, 0.002])) == [(0, 40), (14, 41)]
}

test "rounding doesn't build up along the course" {
  expect offsets(race_at("09:00", 180, 480, List.filled(100, Length.units(100))))[99] == (29, 80)
}

test "a night race reopens its streets on the next day" {
  closure = copy stretches(race_at("23:30", 180, 480, [10]))[0].closure
  expect closure.reopens / minutes_a_day == closure.closes / minutes_a_day + 1
  expect closure.reopens % minutes_a_day == 50
}

expect stretches(race_at("09:00", 180, 480, [])).is_empty()

test "a street's length is that of all its segments in one district" {
  var race = race_at("09:00", 180, 480, [1, 2, 4, 8])
  race.course[1].street = "high st"
  race.course[2].district_id = "b"
  expect stretches(race).map(it => it.closure.street_meters else 0) == [9_000, 2_000, 4_000, 9_000]
}
