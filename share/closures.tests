import time
import ./pace { Pace }
import ./plan { Length }

fn wave_at(start: Str, fastest: Int, slowest: Int, minutes_to_cross: Int = 0) -> Wave {
  Wave {
    id: 0,
    name: "Wave",
    start: time.TimeOfDay.parse(start) else panic("that's a time"),
    fastest: Pace { seconds: fastest },
    slowest: Pace { seconds: slowest },
    minutes_to_cross,
  }
}

fn race_at(start: Str, fastest: Int, slowest: Int, lengths: [Length]) -> Plan {
  timing = Timing {
    date: time.Date { year: 2027, month: 5, day: 2 },
    waves: [wave_at(start, fastest, slowest)],
  }

  course = lengths.map(length => Segment { id: 0, street: "High St", length, district_id: "a" })
  Plan { name: "Race", timing, course }
}

// Each closure, in minutes after the start of the wave that's listed first.
fn offsets(race: Plan) -> List<(Int, Int)> {
  start = start_minute(race.timing, race.timing.waves[0])
  stretches(race).map(it => (it.closure.closes - start, it.closure.reopens - start))
}

test "closures are rounded outward, and not to the nearest minute" {
  // The first runner reaches 2.3 km at 6:54. The last leaves it at 18:24, and 6.4 km at 51:12.
  expect offsets(race_at("09:00", 180, 480, [2.3, 4.1])) == [(0, 19), (6, 52)]
}

test "a runner who passes exactly on the minute adds nothing" {
  expect offsets(race_at("09:00", 180, 480, [5, 5])) == [(0, 40), (15, 80)]
  expect offsets(race_at("09:00", 180, 480, [4.999, 0.002])) == [(0, 40), (14, 41)]
}

test "rounding doesn't build up along the course" {
  expect offsets(race_at("09:00", 180, 480, List.filled(100, Length.units(100))))[99] == (29, 80)
}

test "a night race reopens its streets on the next day" {
  closure = copy stretches(race_at("23:30", 180, 480, [10]))[0].closure
  expect closure.reopens / minutes_a_day == closure.closes / minutes_a_day + 1
  expect closure.reopens % minutes_a_day == 50
}

expect stretches(race_at("09:00", 180, 480, [])).is_empty()

test "a street's length is that of all its segments in one district" {
  var race = race_at("09:00", 180, 480, [1, 2, 4, 8])
  race.course[1].street = "high st"
  race.course[2].district_id = "b"
  expect stretches(race).map(it => it.closure.street_meters else 0) == [9_000, 2_000, 4_000, 9_000]
}

test "only a wave's last runner is held up at the start line" {
  var race = race_at("09:00", 180, 480, [5, 5])
  race.timing.waves[0].minutes_to_cross = 15
  expect offsets(race) == [(0, 55), (15, 95)]
}

test "a wave that's listed later may start earlier, and be overtaken" {
  var race = race_at("09:00", 180, 480, [1, 9, 1])
  race.timing.waves.push(wave_at("08:50", 600, 600))
  expect offsets(race) == [(-10, 8), (0, 90), (30, 100)]
}

test "the first and last waves go by exact times, and in a tie by their order" {
  var timing = race_at("09:00", 180, 480, []).timing
  timing.waves.push(wave_at("09:04", 120, 420))

  // Both of the second wave's runners catch the first wave's at exactly 4 km.
  (meter, first, last) = each((3_999, 0, 1), (4_000, 0, 0), (4_001, 1, 0))
  runners = runners_between(timing, meter, meter)
  expect runners.first_wave == first and runners.last_wave == last
}

test "a segment's own set-up or clearing takes the place of the race's, even if it's 0" {
  var race = race_at("09:00", 180, 480, [5, 5, 5])
  (race.timing.set_up, race.timing.clearing) = (20, 10)
  race.course[1].set_up = 0
  race.course[2].clearing = 45
  expect offsets(race) == [(-20, 50), (15, 90), (10, 165)]
}
