// What schedule.stet is proved to publish. None of this runs. The rule comes first.
import server/backend { Now }
import ../share/closures { Stretch }
import ../share/consent { Consent }
import ../share/consent_spec { has_room, was_accepted }
import ../share/plan { Plan }
import ./schedule { CrossedDistrict, Schedule }
import ./state { State }

pub spec fn is_as_agreed(shown: Schedule, db: State, race: Plan, now: Moment) -> Bool {
  shown.name == race.name
    and shown.date == race.timing.date
    and shown.is_over == db.is_over(now)
    and lists_its_districts(shown.districts, db, closures.stretches(race))
    and lists_accepted_closures(shown, db, race)
}

pub spec fn is_accepted(db: State, course: [Stretch], stretch: Stretch) -> Bool {
  id = stretch.district_id
  was_accepted(stretch.closure, closures.in_district(course, id), db.consent_of(id))
}

pub spec fn has_accepted_all(db: State, course: [Stretch], district_id: Str) -> Bool {
  every it in course {
    if it.district_id == district_id { is_accepted(db, course, it) }
  }
}

// It has each district that the course crosses once, and no other, and says which have agreed.
pub spec fn lists_its_districts(listed: [CrossedDistrict], db: State, course: [Stretch]) -> Bool {
  has_all = every stretch in course {
    db.districts.row(stretch.district_id) is none
      or any it in listed { it.id == stretch.district_id }
  }

  are_true = every it in listed {
    any stretch in course { stretch.district_id == it.id }
      and db.districts.row(it.id) is some(district)
      and it.name == district.name
      and it.has_agreed == has_accepted_all(db, course, it.id)
  }

  has_all and are_true and listed.all_distinct(it => copy it.id)
}

// It has the plan's closures, in order, less those that their district hasn't accepted.
spec fn lists_accepted_closures(shown: Schedule, db: State, race: Plan) -> Bool {
  shown.stretches == closures.stretches(race).filter(it => {
    db.districts.row(it.district_id) is not none and is_accepted(db, closures.stretches(race), it)
  })
}

// These are the harms. They're worded from a visitor's side, and don't go by the rule above.

// A visitor never sees more of a street than was accepted for those times, however the plan divides
// it.
pub spec fn is_never_outside_an_acceptance(shown: Schedule, db: State, race: Plan) -> Bool {
  every it in shown.stretches {
    any acceptance in db.consent_of(it.district_id).accepted {
      any earlier in acceptance {
        earlier.street == it.closure.street
          and earlier.closes <= it.closure.closes
          and it.closure.reopens <= earlier.reopens
          and if earlier.street_meters is some(most) {
            closures.length_of(race.course, it.district_id, earlier.street) <= most
          }
      }
    }
  }
}

// Nor, at any minute, more of a street than one acceptance was for at that minute.
pub spec fn is_never_too_much(db: State, listed: [Stretch]) -> Bool {
  opaque

  every it in listed {
    every minute in it.closure.closes..it.closure.reopens {
      any acceptance in db.consent_of(it.district_id).accepted {
        has_room(acceptance, it.closure.street, minute, seen_closed(listed, it, minute))
      }
    }
  }
}

// How much of this stretch's street a visitor reads as closed at that minute.
spec fn seen_closed(listed: [Stretch], stretch: Stretch, minute: Int) -> Int {
  listed.sum(it => {
    is_same = it.district_id == stretch.district_id and it.closure.street == stretch.closure.street
    if is_same and it.closure.closes <= minute < it.closure.reopens { it.to - it.from } else { 0 }
  })
}

// A visitor who is told that every district has agreed is shown every closure.
pub spec fn is_never_falsely_complete(shown: Schedule, db: State, race: Plan) -> Bool {
  if db.knows_its_districts() and every it in shown.districts { it.has_agreed } {
    shown.stretches == closures.stretches(race)
  }
}

// However many of its streets stay, a district that's asked or objects is never shown as agreed.
// This one is a proof about `get`, since the prover can't follow `standing_of` in a spec function.
pub proof fn is_never_falsely_agreed(db: State, now: Now) {
  require db.knows_its_districts()
  claim if schedule.get(db, now) is some(shown) and db.race is some(race) {
    every segment in race.course {
      db.standing_of(segment.district_id) is :agreed
        or any it in shown.districts { it.id == segment.district_id and not it.has_agreed }
    }
  }
}

// The rest are lemmas, which only help the prover.

pub proof fn listed_is_within_an_acceptance(shown: Schedule, db: State, race: Plan) {
  require lists_accepted_closures(shown, db, race)
  claim is_never_outside_an_acceptance(shown, db, race)

  course = closures.stretches(race)
  prove every it in shown.stretches { course.has(it) and is_accepted(db, course, it) }
  prove every it in shown.stretches {
    consent_spec.holds(it.closure, db.consent_of(it.district_id))
  } by {
    unfold was_accepted(
      it.closure,
      closures.in_district(course, it.district_id),
      db.consent_of(it.district_id),
    )
  }
}

pub proof fn listed_is_never_too_much(
  db: State,
  course: [Stretch],
  is_listed: fn(Stretch) -> Bool,
) {
  require every it in course {
    it.closure.segment_meters is some(meters) and meters == it.to - it.from
  }

  require every it in course {
    if is_listed(it) { is_accepted(db, course, it) }
  }

  claim is_never_too_much(db, course.filter(is_listed))

  unfold is_never_too_much(db, course.filter(is_listed))
  prove every it in course.filter(is_listed) {
    every minute in it.closure.closes..it.closure.reopens {
      any acceptance in db.consent_of(it.district_id).accepted {
        has_room(
          acceptance,
          it.closure.street,
          minute,
          seen_closed(course.filter(is_listed), it, minute),
        )
      }
    }
  } by {
    listed_is_held(course, is_listed, it, db.consent_of(it.district_id), minute)
  }
}

// Visitors see no more of a street than the closures that consent adds up.
proof fn listed_is_held(
  course: [Stretch],
  is_listed: fn(Stretch) -> Bool,
  stretch: Stretch,
  answered: Consent,
  minute: Int,
) {
  require every it in course {
    it.closure.segment_meters is some(meters) and meters == it.to - it.from
  }

  require every it in course {
    if is_listed(it) and it.district_id == stretch.district_id {
      consent_spec.holds(it.closure, answered)
    }
  }

  claim seen_closed(course.filter(is_listed), stretch, minute) <= consent_spec.meters_closed(
    consent_spec.held_of(closures.in_district(course, stretch.district_id), answered),
    stretch.closure.street,
    minute,
  )
}
