// The agreed schedule, which is all that a visitor can read. It has each closure that's within what
// its district accepted, even while that district has others to answer for.
import time
import server/backend { Now }
import ../share/closures { Stretch }
import ../share/consent { was_accepted }
import ../share/plan { Plan }
import ./state { State }

pub data CrossedDistrict { key id: Text, name: Text, has_agreed: Bool }

pub data Schedule {
  name: Text,
  date: time.Date,
  districts: List<CrossedDistrict>,
  stretches: List<Stretch>,
  is_over: Bool,
}

// It's none until there's a course.
export query get(db: State, now: Now) -> Schedule? by anyone {
  claim succeeds
    and (result is not none) == (db.race is some(planned) and not planned.course.is_empty())
  claim if succeeds and result is some(shown) and db.race is some(planned) {
    shown.name == planned.name
      and shown.date == planned.timing.date
      and shown.is_over == db.is_over(now)
      and lists_its_districts(shown.districts, db, closures.stretches(planned))
      and lists_accepted_closures(shown, db, planned)
  }

  // A visitor never sees a closure that its district hasn't accepted.
  claim if succeeds and result is some(shown) {
    every it in shown.stretches { was_accepted(it.closure, db.consent_of(it.district_id)) }
  }

  // Nor more of a street than was accepted for those times, however the plan divides it.
  claim if succeeds and result is some(shown) and db.race is some(planned) {
    every it in shown.stretches {
      any earlier in db.consent_of(it.district_id).accepted {
        earlier.street == it.closure.street
          and earlier.closes <= it.closure.closes
          and it.closure.reopens <= earlier.reopens
          and if earlier.street_meters is some(most) {
            closures.length_of(planned.course, it.district_id, earlier.street) <= most
          }
      }
    }
  }

  // A visitor who is told that every district has agreed is shown every closure.
  claim if succeeds
      and result is some(shown)
      and db.race is some(planned)
      and db.knows_its_districts() {
    if every it in shown.districts { it.has_agreed } {
      shown.stretches == closures.stretches(planned)
    }
  }

  // However many of its streets stay, a district that's asked or objects is never shown as agreed.
  claim if succeeds
      and result is some(shown)
      and db.race is some(planned)
      and db.knows_its_districts() {
    every segment in planned.course {
      db.standing_of(segment.district_id) is :agreed
        or any it in shown.districts { it.id == segment.district_id and not it.has_agreed }
    }
  }

  race = try db.race
  if race.course.is_empty() { none } else { publish(db, race, now) }
}

spec fn has_accepted_all(db: State, course: [Stretch], district_id: Str) -> Bool {
  every it in course {
    if it.district_id == district_id { was_accepted(it.closure, db.consent_of(district_id)) }
  }
}

// It has each district that the course crosses once, and no other, and says which have agreed.
spec fn lists_its_districts(listed: [CrossedDistrict], db: State, course: [Stretch]) -> Bool {
  has_all = every stretch in course {
    db.districts.row(stretch.district_id) is none
      or any it in listed { it.id == stretch.district_id }
  }

  are_true = every it in listed {
    any stretch in course { stretch.district_id == it.id }
      and db.districts.row(it.id) is some(district)
      and it.name == district.name
      and it.has_agreed == has_accepted_all(db, course, it.id)
  }

  has_all and are_true and listed.all_distinct(it => copy it.id)
}

// It has the plan's closures, in order, less those that their district hasn't accepted.
spec fn lists_accepted_closures(shown: Schedule, db: State, race: Plan) -> Bool {
  shown.stretches == closures.stretches(race).filter(it => {
    db.districts.row(it.district_id) is not none
      and was_accepted(it.closure, db.consent_of(it.district_id))
  })
}

fn publish(db: State, race: Plan, now: Moment) -> Schedule {
  claim lists_accepted_closures(result, db, race)

  course = closures.stretches(race)
  districts = crossed_districts(db, course)
  prove every stretch in course {
    districts.any(it => is_listed(db, it, stretch))
      == (db.districts.row(stretch.district_id) is not none
        and was_accepted(stretch.closure, db.consent_of(stretch.district_id)))
  }

  stretches = course.filter(stretch => districts.any(it => is_listed(db, it, stretch)))
  Schedule {
    name: race.name,
    date: race.timing.date,
    districts,
    stretches,
    is_over: db.is_over(now),
  }
}

// What a district has accepted can be long, so this only searches it if the district hasn't agreed,
// and doesn't copy it.
fn is_listed(db: State, district: CrossedDistrict, stretch: Stretch) -> Bool {
  district.id == stretch.district_id
    and (district.has_agreed
      or db.consents.read(district.id, it => it.covers(stretch.closure)) == true)
}

fn crossed_districts(db: State, course: [Stretch]) -> List<CrossedDistrict> {
  claim lists_its_districts(result, db, course)

  crossed = db.districts.all().keys().filter(id => course.any(stretch => stretch.district_id == id))
  prove every it in course {
    db.districts.row(it.district_id) is none or crossed.has(it.district_id)
  }

  crossed.map(id => CrossedDistrict {
    id,
    name: name_of(db, id),
    has_agreed: has_agreed(db, course, id),
  })
}

fn has_agreed(db: State, course: [Stretch], district_id: Str) -> Bool {
  claim result
    == (any it in course { it.district_id == district_id }
      and has_accepted_all(db, course, district_id))

  db.consent_of(district_id).standing(closures.in_district(course, district_id)) is :agreed
}

fn name_of(db: State, district_id: Str) -> Text {
  db.districts.get(district_id)?.name else panic("it's one of the table's keys")
}
