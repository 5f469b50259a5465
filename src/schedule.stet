// The agreed schedule, which is all that a visitor can read.
import time
import server/backend { Now }
import ../share/closures { Stretch }
import ../share/consent { was_accepted }
import ../share/plan { Plan }
import ./state { State }

pub data CrossedDistrict { key id: Text, name: Text, has_agreed: Bool }

pub data Schedule {
  name: Text,
  date: time.Date,
  districts: List<CrossedDistrict>,
  stretches: List<Stretch>,
  is_over: Bool,
}

// It's none until there's a course.
export query get(db: State, now: Now) -> Schedule? by anyone {
  race = try db.race
  if race.course.is_empty() { none } else { publish(db, race, now) }
}

fn publish(db: State, race: Plan, now: Moment) -> Schedule {
  // A visitor never sees a closure that its district hasn't accepted.
  claim every it in result.stretches { was_accepted(it.closure, db.consent_of(it.district_id)) }

  // No closure is left out of a district that's shown as having agreed.
  claim every district in result.districts {
    every it in closures.stretches(race) {
      if district.has_agreed and it.district_id == district.id { result.stretches.has(it) }
    }
  }

  course = closures.stretches(race)
  crossed = db.districts.all().keys().filter(id => race.crosses(id))
  agreed = crossed.filter(id => has_agreed(db, course, id))
  Schedule {
    name: race.name,
    date: race.timing.date,
    districts: crossed.map(id => CrossedDistrict {
      id,
      name: name_of(db, id),
      has_agreed: agreed.has(id),
    }),
    stretches: course.filter(stretch => agreed.has(stretch.district_id)),
    is_over: db.is_over(now),
  }
}

fn has_agreed(db: State, course: [Stretch], district_id: Str) -> Bool {
  claim if result {
    every it in course {
      it.district_id != district_id or was_accepted(it.closure, db.consent_of(district_id))
    }
  }

  db.consent_of(district_id).standing(closures.in_district(course, district_id)) is :agreed
}

fn name_of(db: State, district_id: Str) -> Text {
  db.districts.get(district_id)?.name else panic("it's one of the table's keys")
}
