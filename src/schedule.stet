// The agreed schedule, which is all that a visitor can read. It has each closure that's within what
// its district accepted, even while that district has others to answer for.
// schedule_spec.stet has the rule that it follows, and the harms that it never does.
import time
import server/backend { Now }
import ../share/closures { Closure, Stretch }
import ../share/plan { Plan }
import ./schedule_spec { has_accepted_all, is_accepted }
import ./state { State }

pub data CrossedDistrict { key id: Text, name: Text, has_agreed: Bool }

pub data Schedule {
  name: Text,
  date: time.Date,
  districts: List<CrossedDistrict>,
  stretches: List<Stretch>,
  is_over: Bool,
}

// It's none until there's a course.
export query get(db: State, now: Now) -> Schedule? by anyone {
  claim succeeds
    and (result is not none) == (db.race is some(planned) and not planned.course.is_empty())
  claim if succeeds and result is some(shown) and db.race is some(planned) {
    schedule_spec.is_as_agreed(shown, db, planned, now)
      and schedule_spec.is_never_outside_an_acceptance(shown, db, planned)
      and schedule_spec.is_never_too_much(db, shown.stretches)
      and schedule_spec.is_never_falsely_complete(shown, db, planned)
  }

  race = try db.race
  if race.course.is_empty() { return none }
  published = publish(db, race, now)
  proof schedule_spec.listed_is_within_an_acceptance(published, db, race)
  published
}

fn publish(db: State, race: Plan, now: Moment) -> Schedule {
  claim schedule_spec.is_as_agreed(result, db, race, now)
  claim schedule_spec.is_never_too_much(db, result.stretches)

  course = closures.stretches(race)
  districts = crossed_districts(db, course)
  waiting = districts.map(it => waiting_in(db, course, it))
  prove every stretch in course {
    waiting.any(it => it.lets_through(stretch))
      == (db.districts.row(stretch.district_id) is not none and is_accepted(db, course, stretch))
  }

  stretches = course.filter(stretch => waiting.any(it => it.lets_through(stretch)))
  proof schedule_spec.listed_is_never_too_much(
    db,
    course,
    stretch => waiting.any(it => it.lets_through(stretch)),
  )

  Schedule {
    name: race.name,
    date: race.timing.date,
    districts,
    stretches,
    is_over: db.is_over(now),
  }
}

// The closures that wait for a district's answer.
data Waiting { district_id: Text, outside: List<Closure> }

// What a district has accepted can be long, so this only searches it if the district hasn't agreed.
fn waiting_in(db: State, course: [Stretch], district: CrossedDistrict) -> Waiting {
  if district.has_agreed { return Waiting { district_id: district.id, outside: [] } }
  outside = db.consent_of(district.id).outside(closures.in_district(course, district.id))
  Waiting { district_id: district.id, outside }
}

fn Waiting.lets_through(self, stretch: Stretch) -> Bool {
  @district_id == stretch.district_id and not @outside.has(stretch.closure)
}

fn crossed_districts(db: State, course: [Stretch]) -> List<CrossedDistrict> {
  claim schedule_spec.lists_its_districts(result, db, course)

  crossed = db.districts.all().keys().filter(id => course.any(stretch => stretch.district_id == id))
  prove every it in course {
    db.districts.row(it.district_id) is none or crossed.has(it.district_id)
  }

  crossed.map(id => CrossedDistrict {
    id,
    name: name_of(db, id),
    has_agreed: has_agreed(db, course, id),
  })
}

fn has_agreed(db: State, course: [Stretch], district_id: Str) -> Bool {
  claim result
    == (any it in course { it.district_id == district_id }
      and has_accepted_all(db, course, district_id))

  db.consent_of(district_id).standing(closures.in_district(course, district_id)) is :agreed
}

fn name_of(db: State, district_id: Str) -> Text {
  db.districts.get(district_id)?.name else panic("it's one of the table's keys")
}
