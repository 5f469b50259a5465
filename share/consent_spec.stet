// The rule of consent, stated plainly for the claims to go by. None of this runs. Where the code
// works out the same thing, its function has the same name and claims to equal the one here.
// Don't have either call the other, or one slip would change both.
import ./closures { Closure, Stretch }
import ./consent { Consent }

// `current` is all of the district's closures.
pub spec fn was_accepted(closure: Closure, current: [Closure], consent: Consent) -> Bool {
  opaque

  holds(closure, consent) and every minute in closure.closes..closure.reopens {
    fits_an_acceptance(held_of(current, consent), closure.street, minute, consent)
  }
}

// One accepted closure has to hold both the times and the street's length.
pub spec fn holds(closure: Closure, consent: Consent) -> Bool {
  any acceptance in consent.accepted {
    any earlier in acceptance {
      earlier.street == closure.street
        and earlier.closes <= closure.closes
        and closure.reopens <= earlier.reopens
        and if earlier.street_meters is some(most) {
          closure.street_meters is some(meters) and meters <= most
        } else {
          true
        }
    }
  }
}

pub spec fn held_of(current: [Closure], consent: Consent) -> [Closure] {
  current.filter(it => holds(it, consent))
}

// One acceptance was for as much of the street at this minute as these closures have closed.
pub spec fn fits_an_acceptance(
  closed: [Closure],
  street: Str,
  minute: Int,
  consent: Consent,
) -> Bool {
  any acceptance in consent.accepted { fits(closed, street, minute, acceptance) }
}

pub spec fn fits(closed: [Closure], street: Str, minute: Int, acceptance: [Closure]) -> Bool {
  has_room(acceptance, street, minute, meters_closed(closed, street, minute))
}

// A closure that was saved without its own length allows its whole street's, or else any.
pub spec fn has_room(acceptance: [Closure], street: Str, minute: Int, meters: Int) -> Bool {
  meters <= meters_closed(acceptance, street, minute) or any it in acceptance {
    it.street == street
      and it.closes <= minute < it.reopens
      and it.segment_meters is none
      and if it.street_meters is some(most) { meters <= most }
  }
}

pub spec fn meters_closed(closed: [Closure], street: Str, minute: Int) -> Int {
  closed.sum(it => part_closed(it, street, minute))
}

spec fn part_closed(closure: Closure, street: Str, minute: Int) -> Int {
  is_closed = closure.street == street and closure.closes <= minute < closure.reopens
  if is_closed and closure.segment_meters is some(meters) { meters } else { 0 }
}

pub spec fn has_agreed_to(current: [Closure], consent: Consent) -> Bool {
  not current.is_empty() and every closure in current { was_accepted(closure, current, consent) }
}

// It has objected to these very closures, apart from any lengths that the objection doesn't have.
pub spec fn has_objected_to(current: [Closure], consent: Consent) -> Bool {
  consent.objected_to is some(refused)
    and (refused == current
      or refused == current.map(it => Closure { ..it, segment_meters: none })
      or refused == current.map(it => Closure { ..it, street_meters: none, segment_meters: none }))
}

// A closure is outside what the district accepted, and it hasn't objected to these very closures.
pub spec fn is_asked_about(current: [Closure], consent: Consent) -> Bool {
  any closure in current { not was_accepted(closure, current, consent) }
    and not has_objected_to(current, consent)
}

// A change from one course to another asks the district, which wasn't being asked already.
pub spec fn change_asks(
  before: [Stretch],
  after: [Stretch],
  was_over: Bool,
  district_id: Str,
  consent: Consent,
) -> Bool {
  is_asked_about(closures.in_district(after, district_id), consent)
    and (was_over or not is_asked_about(closures.in_district(before, district_id), consent))
}

// What fits goes on fitting until more of the street closes, or the acceptance reopens some of it.
pub proof fn room_lasts(acceptance: [Closure], held: [Closure], street: Str, from: Int, to: Int) {
  require from <= to and fits(held, street, from, acceptance)
  require every it in held { not (it.street == street and from < it.closes <= to) }
  require every it in acceptance {
    not (it.street == street and it.closes <= from < it.reopens <= to)
  }

  claim fits(held, street, to, acceptance)

  sum_le(held, it => part_closed(it, street, to), it => part_closed(it, street, from))
  sum_le(acceptance, it => part_closed(it, street, from), it => part_closed(it, street, to))
}

// Leaving out only other streets' closures makes no difference to this one.
pub proof fn keeps_length(closed: [Closure], keep: fn(Closure) -> Bool, street: Str) {
  require every it in closed { it.street != street or keep(it) }
  claim every minute: Int {
    meters_closed(closed.filter(keep), street, minute) == meters_closed(closed, street, minute)
  }
}
