// The agreed schedule, which is all that a visitor can read. It has each closure that's within what
// its district accepted, even while that district has others to answer for.
import time
import server/backend { Now }
import ../share/closures { Closure, Stretch }
import ../share/consent { Consent }
import ../share/consent_spec { was_accepted }
import ../share/plan { Plan }
import ./state { State }

pub data CrossedDistrict { key id: Text, name: Text, has_agreed: Bool }

pub data Schedule {
  name: Text,
  date: time.Date,
  districts: List<CrossedDistrict>,
  stretches: List<Stretch>,
  is_over: Bool,
}

// It's none until there's a course.
export query get(db: State, now: Now) -> Schedule? by anyone {
  claim succeeds
    and (result is not none) == (db.race is some(planned) and not planned.course.is_empty())
  claim if succeeds and result is some(shown) and db.race is some(planned) {
    shown.name == planned.name
      and shown.date == planned.timing.date
      and shown.is_over == db.is_over(now)
      and lists_its_districts(shown.districts, db, closures.stretches(planned))
      and lists_accepted_closures(shown, db, planned)
  }

  // A visitor never sees a closure that its district hasn't accepted.
  claim if succeeds and result is some(shown) and db.race is some(planned) {
    every it in shown.stretches { is_accepted(db, closures.stretches(planned), it) }
  }

  // Nor more of a street than was accepted for those times, however the plan divides it.
  claim if succeeds and result is some(shown) and db.race is some(planned) {
    every it in shown.stretches {
      any acceptance in db.consent_of(it.district_id).accepted {
        any earlier in acceptance {
          earlier.street == it.closure.street
            and earlier.closes <= it.closure.closes
            and it.closure.reopens <= earlier.reopens
            and if earlier.street_meters is some(most) {
              closures.length_of(planned.course, it.district_id, earlier.street) <= most
            }
        }
      }
    }
  }

  // Nor, at any minute, more of a street than one answer accepted for that minute.
  claim if succeeds and result is some(shown) { is_never_too_much(db, shown.stretches) }

  // A visitor who is told that every district has agreed is shown every closure.
  claim if succeeds
      and result is some(shown)
      and db.race is some(planned)
      and db.knows_its_districts() {
    if every it in shown.districts { it.has_agreed } {
      shown.stretches == closures.stretches(planned)
    }
  }

  // However many of its streets stay, a district that's asked or objects is never shown as agreed.
  claim if succeeds
      and result is some(shown)
      and db.race is some(planned)
      and db.knows_its_districts() {
    every segment in planned.course {
      db.standing_of(segment.district_id) is :agreed
        or any it in shown.districts { it.id == segment.district_id and not it.has_agreed }
    }
  }

  race = try db.race
  if race.course.is_empty() { none } else { publish(db, race, now) }
}

// How much of this stretch's street a visitor reads as closed at that minute.
spec fn seen_closed(listed: [Stretch], stretch: Stretch, minute: Int) -> Int {
  listed.sum(it => {
    is_same = it.district_id == stretch.district_id and it.closure.street == stretch.closure.street
    if is_same and it.closure.closes <= minute < it.closure.reopens { it.to - it.from } else { 0 }
  })
}

spec fn is_never_too_much(db: State, listed: [Stretch]) -> Bool {
  opaque

  every it in listed {
    every minute in it.closure.closes..it.closure.reopens {
      any acceptance in db.consent_of(it.district_id).accepted {
        consent_spec.has_room(
          acceptance,
          it.closure.street,
          minute,
          seen_closed(listed, it, minute),
        )
      }
    }
  }
}

spec fn is_accepted(db: State, course: [Stretch], stretch: Stretch) -> Bool {
  id = stretch.district_id
  was_accepted(stretch.closure, closures.in_district(course, id), db.consent_of(id))
}

spec fn has_accepted_all(db: State, course: [Stretch], district_id: Str) -> Bool {
  every it in course {
    if it.district_id == district_id { is_accepted(db, course, it) }
  }
}

// It has each district that the course crosses once, and no other, and says which have agreed.
spec fn lists_its_districts(listed: [CrossedDistrict], db: State, course: [Stretch]) -> Bool {
  has_all = every stretch in course {
    db.districts.row(stretch.district_id) is none
      or any it in listed { it.id == stretch.district_id }
  }

  are_true = every it in listed {
    any stretch in course { stretch.district_id == it.id }
      and db.districts.row(it.id) is some(district)
      and it.name == district.name
      and it.has_agreed == has_accepted_all(db, course, it.id)
  }

  has_all and are_true and listed.all_distinct(it => copy it.id)
}

// It has the plan's closures, in order, less those that their district hasn't accepted.
spec fn lists_accepted_closures(shown: Schedule, db: State, race: Plan) -> Bool {
  shown.stretches == closures.stretches(race).filter(it => {
    db.districts.row(it.district_id) is not none and is_accepted(db, closures.stretches(race), it)
  })
}

fn publish(db: State, race: Plan, now: Moment) -> Schedule {
  claim lists_accepted_closures(result, db, race) and is_never_too_much(db, result.stretches)

  course = closures.stretches(race)
  districts = crossed_districts(db, course)
  waiting = districts.map(it => waiting_in(db, course, it))
  prove every stretch in course {
    waiting.any(it => it.lets_through(stretch))
      == (db.districts.row(stretch.district_id) is not none and is_accepted(db, course, stretch))
  }

  stretches = course.filter(stretch => waiting.any(it => it.lets_through(stretch)))
  proof listed_is_never_too_much(db, course, stretch => waiting.any(it => it.lets_through(stretch)))
  Schedule {
    name: race.name,
    date: race.timing.date,
    districts,
    stretches,
    is_over: db.is_over(now),
  }
}

// The closures that wait for a district's answer.
data Waiting { district_id: Text, outside: List<Closure> }

// What a district has accepted can be long, so this only searches it if the district hasn't agreed.
fn waiting_in(db: State, course: [Stretch], district: CrossedDistrict) -> Waiting {
  if district.has_agreed { return Waiting { district_id: district.id, outside: [] } }
  outside = db.consent_of(district.id).outside(closures.in_district(course, district.id))
  Waiting { district_id: district.id, outside }
}

fn Waiting.lets_through(self, stretch: Stretch) -> Bool {
  @district_id == stretch.district_id and not @outside.has(stretch.closure)
}

fn crossed_districts(db: State, course: [Stretch]) -> List<CrossedDistrict> {
  claim lists_its_districts(result, db, course)

  crossed = db.districts.all().keys().filter(id => course.any(stretch => stretch.district_id == id))
  prove every it in course {
    db.districts.row(it.district_id) is none or crossed.has(it.district_id)
  }

  crossed.map(id => CrossedDistrict {
    id,
    name: name_of(db, id),
    has_agreed: has_agreed(db, course, id),
  })
}

fn has_agreed(db: State, course: [Stretch], district_id: Str) -> Bool {
  claim result
    == (any it in course { it.district_id == district_id }
      and has_accepted_all(db, course, district_id))

  db.consent_of(district_id).standing(closures.in_district(course, district_id)) is :agreed
}

fn name_of(db: State, district_id: Str) -> Text {
  db.districts.get(district_id)?.name else panic("it's one of the table's keys")
}

proof fn listed_is_never_too_much(db: State, course: [Stretch], is_listed: fn(Stretch) -> Bool) {
  require every it in course {
    it.closure.segment_meters is some(meters) and meters == it.to - it.from
  }

  require every it in course {
    if is_listed(it) { is_accepted(db, course, it) }
  }

  claim is_never_too_much(db, course.filter(is_listed))

  unfold is_never_too_much(db, course.filter(is_listed))
  prove every it in course.filter(is_listed) {
    every minute in it.closure.closes..it.closure.reopens {
      any acceptance in db.consent_of(it.district_id).accepted {
        consent_spec.has_room(
          acceptance,
          it.closure.street,
          minute,
          seen_closed(course.filter(is_listed), it, minute),
        )
      }
    }
  } by {
    listed_is_held(course, is_listed, it, db.consent_of(it.district_id), minute)
  }
}

// Visitors see no more of a street than the closures that consent adds up.
proof fn listed_is_held(
  course: [Stretch],
  is_listed: fn(Stretch) -> Bool,
  stretch: Stretch,
  answered: Consent,
  minute: Int,
) {
  require every it in course {
    it.closure.segment_meters is some(meters) and meters == it.to - it.from
  }

  require every it in course {
    if is_listed(it) and it.district_id == stretch.district_id {
      consent_spec.holds(it.closure, answered)
    }
  }

  claim seen_closed(course.filter(is_listed), stretch, minute) <= consent_spec.meters_closed(
    consent_spec.held_of(closures.in_district(course, stretch.district_id), answered),
    stretch.closure.street,
    minute,
  )
}
