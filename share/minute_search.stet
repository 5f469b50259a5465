// Finds the minutes at which more of a street is closed than its district accepted. That's the
// second of the two tests that a closure has to pass, and consent.stet makes the first.
import ./closures { Closure, Minute }
import ./consent { Consent }
import ./consent_spec { fits, fits_an_acceptance }

// `meters` of a street are closed at this minute, which is more than any acceptance has room for.
pub data Excess { street: Text, minute: Minute, meters: Int }

// It doesn't list every such minute, but has one in each closure that has any. Pass just the
// closures that are held, since the others wait anyway.
pub fn excesses(consent: Consent, held: [Closure]) -> List<Excess> {
  claim every it in result { not fits_an_acceptance(held, it.street, it.minute, consent) }
  claim every closure in held { is_checked(closure, closure.reopens, held, consent, result) }

  streets = Set.of(held.map(it => copy it.street)).keys()
  streets.flat_map(street => excesses_of(consent, held, street))
}

// Each of its minutes before `end` fits, or else an excess has been found in it by then.
spec fn is_checked(
  closure: Closure,
  end: Int,
  held: [Closure],
  consent: Consent,
  found: [Excess],
) -> Bool {
  every minute in closure.closes..min(closure.reopens, end) {
    fits_an_acceptance(held, closure.street, minute, consent) or any it in found {
      it.street == closure.street and closure.closes <= it.minute <= minute
    }
  }
}

// A closure can last for years, so this only stops at the minutes when something could go wrong:
// when more of the street closes, and when the acceptance that had room for it reopens some.
fn excesses_of(consent: Consent, held: [Closure], street: Str) -> List<Excess> {
  claim every it in result { not fits_an_acceptance(held, it.street, it.minute, consent) }
  claim every it in held {
    if it.street == street { is_checked(it, it.reopens, held, consent, result) }
  }

  closings = held.filter(it => it.street == street).map(it => it.closes)
  var found = List<Excess>(), next = closings.min()
  while next is some(minute) {
    invariant every it in found { not fits_an_acceptance(held, it.street, it.minute, consent) }
    invariant every it in held {
      if it.street == street { is_checked(it, next else it.reopens, held, consent, found) }
    }

    meters = meters_closed(held, street, minute)
    if consent.accepted.last_where(it => has_room(it, street, minute, meters)) is some(acceptance) {
      var stops = acceptance.filter(it => it.is_closed(street, minute)).map(it => it.reopens)
      stops.extend(closings)
      next = first_after(minute, stops)
      prove every later: Int {
        if minute <= later and (if next is some(end) { later < end }) {
          fits(held, street, later, acceptance)
        }
      } by {
        consent_spec.room_lasts(acceptance, held, street, minute, later)
      }
    } else {
      prove every it in consent.accepted { not consent_spec.has_room(it, street, minute, meters) }
      found.push(Excess { street, minute, meters })
      next = first_after(minute, closings)
    }
  }

  found
}

fn first_after(minute: Minute, minutes: [Minute]) -> Minute? {
  claim if result is some(first) { first > minute }
  claim every it in minutes { it <= minute or (result is some(first) and first <= it) }

  minutes.filter(it => it > minute).min()
}

fn has_room(acceptance: [Closure], street: Str, minute: Minute, meters: Int) -> Bool {
  claim result == consent_spec.has_room(acceptance, street, minute, meters)

  meters <= meters_closed(acceptance, street, minute)
    or acceptance.any(
      it => it.segment_meters is none
        and meters <= (it.street_meters else meters)
        and it.is_closed(street, minute)
    )
}

pub fn meters_closed(closed: [Closure], street: Str, minute: Minute) -> Int {
  claim result == consent_spec.meters_closed(closed, street, minute)

  closed.sum(it => if it.is_closed(street, minute) { it.segment_meters else 0 } else { 0 })
}
