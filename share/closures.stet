// Works out when each street closes and reopens.
import ./plan { Plan, Segment, Timing, Wave }

// A time on the town's clocks, in minutes since 1970 began. The date is part of it, so consent for
// one day is never taken for another, and a race can run past midnight.
pub type Minute = Int

pub const minutes_a_day = 1_440
const ms_a_minute = 60_000

// `street_meters` is the length of the whole street in its district, however many segments that
// is, and `segment_meters` is this closure's part of it. Either is only none in an answer from
// before it was saved.
pub data Closure {
  street: Text,
  closes: Minute,
  reopens: Minute,
  street_meters: Int? = none,
  segment_meters: Size? = none,
}

pub fn Closure.is_closed(self, street: Str, minute: Minute) -> Bool {
  @closes <= minute < @reopens and @street == street
}

// A segment in its place on the course. `from` and `to` are in meters from the start. Visitors are
// sent all of this, so keep waves and barrier times out of it.
pub data Stretch { district_id: Text, from: Int, to: Int, closure: Closure }

// When the first runner enters a stretch and the last leaves it, rounded outward. Each one's wave
// is a position in the plan's list.
pub data Runners { enters: Minute, leaves: Minute, first_wave: Size, last_wave: Size }

// When a runner who crosses the start line `late_ms` after their wave's start passes a point, in
// milliseconds since 1970. Meters times seconds a kilometer are exactly milliseconds, so nothing is
// rounded here.
spec fn passes_at(timing: Timing, wave: Wave, late_ms: Int, pace_seconds: Int, meter: Int) -> Int {
  timing.date.day_number() * 86_400_000
    + wave.start.ms_since_midnight()
    + late_ms
    + meter * pace_seconds
}

spec fn first_passes(timing: Timing, wave: Wave, meter: Int) -> Int {
  passes_at(timing, wave, 0, wave.fastest.seconds, meter)
}

spec fn last_passes(timing: Timing, wave: Wave, meter: Int) -> Int {
  passes_at(timing, wave, wave.minutes_to_cross * 60_000, wave.slowest.seconds, meter)
}

// The first runner of any wave reaches the point during this minute.
spec fn is_first_minute(timing: Timing, meter: Int, minute: Int) -> Bool {
  every wave in timing.waves { minute * 60_000 <= first_passes(timing, wave, meter) }
    and any wave in timing.waves { first_passes(timing, wave, meter) < (minute + 1) * 60_000 }
}

// This is the first minute to begin with the last runner of every wave past the point.
spec fn is_last_minute(timing: Timing, meter: Int, minute: Int) -> Bool {
  every wave in timing.waves { last_passes(timing, wave, meter) <= minute * 60_000 }
    and any wave in timing.waves { (minute - 1) * 60_000 < last_passes(timing, wave, meter) }
}

// None of the first `count` waves is ahead of this one at the point, or level and listed before it.
spec fn is_first_wave(timing: Timing, count: Size, meter: Int, position: Size) -> Bool {
  position < timing.waves.size and every i, other in timing.waves {
    lead = first_passes(timing, other, meter) - first_passes(timing, timing.waves[position], meter)
    if i < count { lead > 0 or (lead == 0 and position <= i) }
  }
}

spec fn is_last_wave(timing: Timing, count: Size, meter: Int, position: Size) -> Bool {
  position < timing.waves.size and every i, other in timing.waves {
    lag = last_passes(timing, timing.waves[position], meter) - last_passes(timing, other, meter)
    if i < count { lag > 0 or (lag == 0 and position <= i) }
  }
}

// The closure is the runners' time with exactly the set-up before it and the clearing after it.
spec fn has_its_barrier_time(timing: Timing, segment: Segment, stretch: Stretch) -> Bool {
  set_up = if segment.set_up is some(own) { own } else { timing.set_up }
  clearing = if segment.clearing is some(own) { own } else { timing.clearing }
  is_first_minute(timing, stretch.from, stretch.closure.closes + set_up)
    and is_last_minute(timing, stretch.to, stretch.closure.reopens - clearing)
}

// A street's length is the sum of the district's segments that have its name.
pub spec fn length_of(course: [Segment], district_id: Str, street: Str) -> Int {
  course.sum(it => if it.district_id == district_id and it.street == street {
    it.length.units
  } else {
    0
  })
}

// The stretch is the segment at this position, and begins where the ones before it end.
spec fn is_segment_at(course: [Segment], position: Size, stretch: Stretch) -> Bool {
  position < course.size
    and stretch.closure.street == course[position].street
    and stretch.district_id == course[position].district_id
    and stretch.from == course[..position].sum(segment => segment.length.units)
    and stretch.to == stretch.from + course[position].length.units
    and stretch.closure.segment_meters is some(meters)
    and meters == course[position].length.units
}

pub fn start_minute(timing: Timing, wave: Wave) -> Minute {
  timing.date.day_number() * minutes_a_day + wave.start.hour * 60 + wave.start.minute
}

// Waves overtake each other, so any of them may be the first in or the last out.
pub fn runners_between(timing: Timing, from: Int, to: Int) -> Runners {
  claim is_first_minute(timing, from, result.enters) and is_last_minute(timing, to, result.leaves)
  claim is_first_wave(timing, timing.waves.size, from, result.first_wave)
  claim is_last_wave(timing, timing.waves.size, to, result.last_wave)

  waves = timing.waves
  var first_wave: Size = 0, last_wave: Size = 0
  for i, wave in waves {
    invariant is_first_wave(timing, i, from, first_wave) and first_wave <= i
    invariant is_last_wave(timing, i, to, last_wave) and last_wave <= i

    if front_at(timing, wave, from) < front_at(timing, waves[first_wave], from) { first_wave = i }
    if back_at(timing, wave, to) > back_at(timing, waves[last_wave], to) { last_wave = i }
  }

  Runners {
    enters: front_at(timing, waves[first_wave], from).floor_div(ms_a_minute),
    leaves: back_at(timing, waves[last_wave], to).ceil_div(ms_a_minute),
    first_wave,
    last_wave,
  }
}

// These two are in milliseconds since 1970.
fn front_at(timing: Timing, wave: Wave, meter: Int) -> Int {
  claim result == first_passes(timing, wave, meter)

  start_minute(timing, wave) * ms_a_minute + meter * wave.fastest.seconds
}

fn back_at(timing: Timing, wave: Wave, meter: Int) -> Int {
  claim result == last_passes(timing, wave, meter)

  (start_minute(timing, wave) + wave.minutes_to_cross) * ms_a_minute + meter * wave.slowest.seconds
}

// The whole course, in order.
pub fn stretches(race: Plan) -> List<Stretch> {
  claim result.size == race.course.size
  claim every i in 0..result.size { is_segment_at(race.course, i, result[i]) }
  claim every i in 0..result.size { has_its_barrier_time(race.timing, race.course[i], result[i]) }
  claim every it in result {
    it.closure.street_meters is some(meters)
      and meters == length_of(race.course, it.district_id, it.closure.street)
  }

  lengths = street_lengths(race.course)
  var placed = List<Stretch>(), from = 0
  for segment in race.course {
    street_meters = lengths.get((segment.district_id, segment.street)) else panic("it was added")
    stretch = place(race.timing, segment, from, street_meters)
    from = stretch.to
    placed.push(stretch)
  }

  placed
}

// In meters, by district and street.
fn street_lengths(course: [Segment]) -> Map<(Text, Text), Int> {
  claim every key: (Text, Text) { (result.get(key) else 0) == length_of(course, key.0, key.1) }

  var lengths = Map<(Text, Text), Int>()
  for done, segment in course {
    invariant every key: (Text, Text) {
      (lengths.get(key) else 0) == length_of(course[..done], key.0, key.1)
    }

    lengths.get_or_insert((segment.district_id, segment.street), 0) += segment.length.units
  }

  lengths
}

fn place(timing: Timing, segment: Segment, from: Int, street_meters: Int) -> Stretch {
  claim has_its_barrier_time(timing, segment, result)

  to = from + segment.length.units
  runners = runners_between(timing, from, to)
  closure = Closure {
    street: segment.street,
    closes: runners.enters - (segment.set_up else timing.set_up),
    reopens: runners.leaves + (segment.clearing else timing.clearing),
    street_meters,
    segment_meters: segment.length.units,
  }

  Stretch { district_id: segment.district_id, from, to, closure }
}

// A segment that takes long to clear can reopen after the finish does.
pub fn last_reopening(course: [Stretch]) -> Minute? {
  course.map(stretch => stretch.closure.reopens).max()
}

// What one district is asked to accept.
pub fn in_district(course: [Stretch], district_id: Str) -> List<Closure> {
  claim every it in course {
    if it.district_id == district_id { result.has(it.closure) }
  }

  claim every closure in result {
    any it in course { it.district_id == district_id and it.closure == closure }
  }

  course.filter(stretch => stretch.district_id == district_id).map(stretch => copy stretch.closure)
}

// The harm to rule out: a runner of any wave meets traffic, anywhere on a segment, whatever their
// pace and whenever they crossed the start line.
pub proof fn no_runner_is_on_an_open_street(
  race: Plan,
  position: Size,
  wave: Wave,
  late_ms: Int,
  pace: Int,
  meter: Int,
) {
  require position < race.course.size and race.timing.waves.has(wave)
  require 0 <= late_ms <= wave.minutes_to_cross * 60_000
  require wave.fastest.seconds <= pace <= wave.slowest.seconds
  require stretches(race)[position].from <= meter <= stretches(race)[position].to
  claim stretches(race)[position].closure.closes * 60_000
    <= passes_at(race.timing, wave, late_ms, pace, meter)
    <= stretches(race)[position].closure.reopens * 60_000
}
