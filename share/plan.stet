// What the organizers enter. Every closure is worked out from this.
import bytes { Bytes }
import json { Json }
import time
import unicode
import ./pace { Pace }

// A form shows the message that follows each `where`.
pub type RaceName = Text
  where not it.is_blank() and it.char_count() <= 100, "Enter a name of up to 100 characters."

pub type Street = Text
  where not it.is_blank() and it.char_count() <= 120, "Enter a street, in up to 120 characters."

pub type WaveName = Text
  where not it.is_blank() and it.char_count() <= 40, "Enter a name of up to 40 characters."

pub type CrossingMinutes = Int where 0 <= it <= 120, "Enter whole minutes from 0 to 120."
pub type BarrierMinutes = Int where 0 <= it <= 720, "Enter whole minutes from 0 to 720."

pub type Kilometers = Decimal(3)
pub type Length = Kilometers where 0 < it <= 100, "Enter a length from 0.001 to 100 km."
pub type StartTime = time.TimeOfDay where it.second == 0 and it.ms == 0, "Start on a whole minute."

pub const max_segments = 500
pub const max_waves = 20
pub const last_year = 2999
pub const first_wave_name: WaveName = "Everyone"
pub const marathon: Kilometers = 42.195

// `id` only tells the rows apart while two people edit the course. No consent depends on it.
// Where `set_up` or `clearing` is none, the race's applies.
pub data Segment {
  key id: Int,
  street: Street,
  length: Length,
  district_id: Text,
  set_up: BarrierMinutes? = none,
  clearing: BarrierMinutes? = none,
}

pub type Course = List<Segment>
  where it.size <= max_segments, "A course can have up to 500 segments."

// Its first runner leaves at `start`, at the fastest pace. Its last leaves `minutes_to_cross`
// later, at the slowest. `id` only tells the rows apart, as a segment's does.
pub data Wave {
  key id: Int,
  name: WaveName,
  start: StartTime,
  fastest: Pace,
  slowest: Pace,
  minutes_to_cross: CrossingMinutes = 0,
} where fastest.seconds <= slowest.seconds, "The fastest pace can't be slower than the slowest."

pub type Waves = List<Wave> where 1 <= it.size <= max_waves, "A plan needs 1 to 20 waves."

// Crews have `set_up` to put the barriers up before the runners come, and `clearing` afterward.
pub data Timing {
  date: time.Date,
  waves: Waves,
  set_up: BarrierMinutes = 0,
  clearing: BarrierMinutes = 0,
}

pub Timing is Bytes {
  version = 2

  fn upgrade(take old: TimingV1) -> Timing {
    wave = Wave {
      id: 0,
      name: first_wave_name,
      start: old.start,
      fastest: old.fastest,
      slowest: old.slowest,
    }

    Timing { date: old.date, waves: [wave] }
  }
}

// As it was saved before there were waves.
data TimingV1 { date: time.Date, start: StartTime, fastest: Pace, slowest: Pace }
  where fastest.seconds <= slowest.seconds

pub TimingV1 is Bytes

pub data Plan { name: RaceName, timing: Timing, course: Course }

// Organizers see and set all of a plan, so keep anything else about the race out of it.
pub Plan is Json

pub fn meters(course: [Segment]) -> Int { course.sum(segment => segment.length.units) }

// Consent goes by a street's name, so a stray space mustn't make it another street.
pub fn Plan.tidied(take self) -> Plan {
  claim result.name == @name and result.timing == @timing and result.course.size == @course.size
  claim every i, typed in @course {
    kept = result.course[i]
    kept == Segment { ..typed, street: kept.street }
      and (kept.street == typed.street or kept.street == unicode.trim(typed.street))
  }

  for edit segment in @course {
    if Street.of(Text(unicode.trim(segment.street))) is some(trimmed) { segment.street = trimmed }
  }

  self
}

pub fn Plan.crosses(self, district_id: Str) -> Bool {
  @course.any(segment => segment.district_id == district_id)
}

// The server doesn't know the town's time zone, so this waits until the day has ended everywhere.
pub fn has_passed(day: time.Date, now: Moment) -> Bool {
  // That's at noon UTC on the next day.
  claim result == (now.ms() >= (day.day_number() + 1) * 86_400_000 + 12 * 3_600_000)

  now >= day.start_of_day() + 36h
}

// A closure can end years after race day, and the calendar has to be able to name that day too.
pub fn is_too_far_off(day: time.Date) -> Bool { day.year > last_year }
