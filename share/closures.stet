// Works out when each street closes and reopens.
import ./plan { Plan, Segment, Timing }

// A time on the town's clocks, in minutes since 1970 began. The date is part of it, so consent for
// one day is never taken for another, and a race can run past midnight.
pub type Minute = Int

pub const minutes_a_day = 1_440
const ms_a_minute = 60_000

// `street_meters` is the length of the whole street in its district, however many segments that
// is. It's only none in an answer from before lengths were saved, which goes by its times alone.
pub data Closure { street: Text, closes: Minute, reopens: Minute, street_meters: Int? = none }

// A segment in its place on the course. `from` and `to` are in meters from the start.
pub data Stretch { district_id: Text, from: Int, to: Int, closure: Closure }

// When a runner passes a point, in milliseconds since 1970. Meters times seconds a kilometer are
// exactly milliseconds, so nothing is rounded here.
spec fn passes_at(timing: Timing, pace_seconds: Int, meter: Int) -> Int {
  timing.date.day_number() * 86_400_000 + timing.start.ms_since_midnight() + meter * pace_seconds
}

// It closes in the minute that the first runner enters it, and reopens as soon as a minute begins
// with the last runner gone.
spec fn is_rounded_outward(timing: Timing, stretch: Stretch) -> Bool {
  first_enters = passes_at(timing, timing.fastest.seconds, stretch.from)
  last_leaves = passes_at(timing, timing.slowest.seconds, stretch.to)
  Closure { closes, reopens, .. } = stretch.closure
  closes * 60_000 <= first_enters < (closes + 1) * 60_000
    and (reopens - 1) * 60_000 < last_leaves <= reopens * 60_000
}

// A street's length is the sum of the district's segments that have its name.
pub spec fn length_of(course: [Segment], district_id: Str, street: Str) -> Int {
  course.sum(it => if it.district_id == district_id and it.street == street {
    it.length.units
  } else {
    0
  })
}

// The stretch is the segment at this position, and begins where the ones before it end.
spec fn is_segment_at(course: [Segment], position: Size, stretch: Stretch) -> Bool {
  position < course.size
    and stretch.closure.street == course[position].street
    and stretch.district_id == course[position].district_id
    and stretch.from == course[..position].sum(segment => segment.length.units)
    and stretch.to == stretch.from + course[position].length.units
}

pub fn start_minute(timing: Timing) -> Minute {
  timing.date.day_number() * minutes_a_day + timing.start.hour * 60 + timing.start.minute
}

// The whole course, in order.
pub fn stretches(race: Plan) -> List<Stretch> {
  claim result.size == race.course.size
  claim every i in 0..result.size { is_segment_at(race.course, i, result[i]) }
  claim every stretch in result { is_rounded_outward(race.timing, stretch) }
  claim every it in result {
    it.closure.street_meters is some(meters)
      and meters == length_of(race.course, it.district_id, it.closure.street)
  }

  lengths = street_lengths(race.course)
  var placed = List<Stretch>(), from = 0
  for segment in race.course {
    street_meters = lengths.get((segment.district_id, segment.street)) else panic("it was added")
    stretch = place(race.timing, segment, from, street_meters)
    from = stretch.to
    placed.push(stretch)
  }

  placed
}

// In meters, by district and street.
fn street_lengths(course: [Segment]) -> Map<(Text, Text), Int> {
  claim every key: (Text, Text) { (result.get(key) else 0) == length_of(course, key.0, key.1) }

  var lengths = Map<(Text, Text), Int>()
  for done, segment in course {
    invariant every key: (Text, Text) {
      (lengths.get(key) else 0) == length_of(course[..done], key.0, key.1)
    }

    lengths.get_or_insert((segment.district_id, segment.street), 0) += segment.length.units
  }

  lengths
}

fn place(timing: Timing, segment: Segment, from: Int, street_meters: Int) -> Stretch {
  claim is_rounded_outward(timing, result)

  (start, to) = (start_minute(timing), from + segment.length.units)
  closure = Closure {
    street: segment.street,
    closes: start + (from * timing.fastest.seconds).floor_div(ms_a_minute),
    reopens: start + (to * timing.slowest.seconds).ceil_div(ms_a_minute),
    street_meters,
  }

  Stretch { district_id: segment.district_id, from, to, closure }
}

// What one district is asked to accept.
pub fn in_district(course: [Stretch], district_id: Str) -> List<Closure> {
  claim every it in course {
    if it.district_id == district_id { result.has(it.closure) }
  }

  claim every closure in result {
    any it in course { it.district_id == district_id and it.closure == closure }
  }

  course.filter(stretch => stretch.district_id == district_id).map(stretch => copy stretch.closure)
}

// The harm to rule out: a runner of any allowed pace, anywhere on a segment, meets traffic.
pub proof fn no_runner_is_on_an_open_street(race: Plan, position: Size, pace: Int, meter: Int) {
  require position < race.course.size
  require race.timing.fastest.seconds <= pace <= race.timing.slowest.seconds
  require stretches(race)[position].from <= meter <= stretches(race)[position].to
  claim stretches(race)[position].closure.closes * 60_000
    <= passes_at(race.timing, pace, meter)
    <= stretches(race)[position].closure.reopens * 60_000
}
