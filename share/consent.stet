// What a district has answered, and where that leaves it. A standing is never saved. It's worked
// out from the closures as they are now, so no change to the plan can leave it out of date.
// consent_spec.stet has the rule that this is proved to follow.
import bytes { Bytes }
import json { Json }
import ./closures { Closure }
import ./consent_spec { has_agreed_to, was_accepted }
import ./minute_search { Excess }

// The closures that were accepted together. Their lengths add up where their times overlap.
pub type Acceptance = List<Closure>

// `accepted` keeps the closures as the officer saw them. They aren't narrowed when the plan
// shrinks, so it can grow back without asking. Each answer raises `revision`, even one that leaves
// the rest as it was, such as a new reason for an objection.
pub data Consent {
  accepted: List<Acceptance> = [],
  objected_to: List<Closure>? = none,
  revision: Int = 0,
}

// Every officer is sent all of this, so an objection's reason is kept in the history.
pub Consent is Json

pub Consent is Bytes {
  version = 2

  // Its closures have no `segment_meters` to add up, so they can all go in one acceptance.
  fn upgrade(take old: ConsentV1) -> Consent {
    ConsentV1 { accepted, objected_to, revision } = take old
    Consent { accepted: if accepted.is_empty() { [] } else { [accepted] }, objected_to, revision }
  }
}

// As it was saved before acceptances were kept apart.
data ConsentV1 {
  accepted: List<Closure> = [],
  objected_to: List<Closure>? = none,
  revision: Int = 0,
}

pub ConsentV1 is Bytes

pub type Standing = objected | asked_again | asked | agreed | off_course

pub fn Standing.needs_answer(self) -> Bool { self is :asked | :asked_again }

// A race that's over is asking nobody, even a district that never answered.
pub fn is_newly_asked(before: Standing, after: Standing, was_over: Bool) -> Bool {
  after.needs_answer() and (was_over or not before.needs_answer())
}

// Those of a district's closures that it hasn't accepted.
pub fn Consent.outside(self, current: [Closure]) -> List<Closure> {
  claim every it in current { result.has(it) == not was_accepted(it, current, self) }
  claim every it in result { current.has(it) }

  findings = @examine(current)
  current.filter(it => findings.is_outside(it))
}

// A closure has to pass two tests. One that was accepted has to hold it, and then there mustn't be
// too much of its street closed at any of its minutes.
pub data Findings { held: List<Closure>, excesses: List<Excess> }

pub fn Findings.is_outside(self, closure: Closure) -> Bool {
  not @held.has(closure) or @excesses.any(it => closure.is_closed(it.street, it.minute))
}

// `current` is all of the district's closures.
pub fn Consent.examine(self, current: [Closure]) -> Findings {
  claim every it in current { result.is_outside(it) == not was_accepted(it, current, self) }

  held = current.filter(it => @holds(it))
  prove held == consent_spec.held_of(current, self)
  excesses = minute_search.excesses(self, held)
  prove every closure in current {
    was_accepted(closure, current, self)
      == (held.has(closure) and not excesses.any(it => closure.is_closed(it.street, it.minute)))
  } by {
    unfold was_accepted(closure, current, self)
  }

  Findings { held, excesses }
}

// The newest acceptance is the likeliest, so the search begins there.
fn Consent.holds(self, closure: Closure) -> Bool {
  claim result == consent_spec.holds(closure, self)

  // Long closures hold many others' times, so the length saves comparing most of their names.
  @accepted.find_last_where(
    acceptance => acceptance.any(it => holds_length(it, closure) and holds_times(it, closure))
  ) is not none
}

// The times come first, since they're much quicker to compare.
pub fn holds_times(outer: Closure, inner: Closure) -> Bool {
  outer.closes <= inner.closes and inner.reopens <= outer.reopens and outer.street == inner.street
}

fn holds_length(accepted: Closure, closure: Closure) -> Bool {
  most = accepted.street_meters else return true
  closure.street_meters is some(meters) and meters <= most
}

fn Consent.has_objected_to(self, current: [Closure]) -> Bool {
  claim result == consent_spec.has_objected_to(current, self)

  refused = @objected_to else return false
  refused == current
    or refused == current.map(it => Closure { ..it, segment_meters: none })
    or refused == current.map(it => Closure { ..it, street_meters: none, segment_meters: none })
}

pub fn Consent.standing(self, current: [Closure]) -> Standing {
  spec is_all_accepted = every closure in current { was_accepted(closure, current, self) }
  claim (result is :off_course) == current.is_empty()
  claim (result is :agreed) == (not current.is_empty() and is_all_accepted)
  claim result.needs_answer()
    == (not is_all_accepted and not consent_spec.has_objected_to(current, self))

  // Nobody is asked "again" who has never answered.
  claim if result.needs_answer() {
    (result is :asked) == (self == Consent { revision: @revision })
  }

  if current.is_empty() { return :off_course }

  // The first test only saves time, since it can stop at the first closure that isn't held.
  if current.all(it => @holds(it)) and @outside(current).is_empty() { return :agreed }
  if @has_objected_to(current) { return :objected }
  if @accepted.is_empty() and @objected_to is none { :asked } else { :asked_again }
}

// A street that's accepted already isn't saved again. Any other is saved with all its closures.
pub fn Consent.accepting(self, current: [Closure]) -> Consent {
  claim every closure in current { was_accepted(closure, current, result) }
  claim result.accepted.size >= @accepted.size and result.accepted[..@accepted.size] == @accepted
  claim every acceptance in result.accepted[@accepted.size..] {
    has_whole_streets(acceptance, current)
  }

  claim result.objected_to is none and result.revision == @revision + 1

  streets = @outside(current).map(it => copy it.street)
  acceptance = current.filter(it => streets.has(it.street))
  after = Consent {
    accepted: if acceptance.is_empty() { @accepted } else { @accepted + [acceptance] },
    revision: @revision + 1,
  }

  prove every closure in current { consent_spec.holds(closure, after) }
  prove every closure in current { was_accepted(closure, current, after) } by {
    unfold was_accepted(closure, current, after)
    unfold was_accepted(closure, current, self)
    filter_all(current, it => consent_spec.holds(it, after))
    if streets.has(closure.street) {
      consent_spec.keeps_length(current, it => streets.has(it.street), closure.street)
    } else {
      consent_spec.keeps_length(current, it => consent_spec.holds(it, self), closure.street)
    }
  }

  after
}

// For each street that it names, the acceptance has exactly these closures, so none is counted
// twice.
pub fn has_whole_streets(acceptance: [Closure], current: [Closure]) -> Bool {
  acceptance == current.filter(closure => acceptance.any(it => it.street == closure.street))
}

// An objection to a change leaves what was accepted before, so the organizers can go back to that.
// It takes that back if the officer says so, or if it's what they're objecting to.
pub fn Consent.objecting(self, current: [Closure], takes_back: Bool) -> Consent {
  claim current.is_empty() or result.standing(current) is :objected
  claim result.objected_to is some(refused) and refused == current
  claim result.revision == @revision + 1
  claim if takes_back or has_agreed_to(current, self) {
    result.accepted.is_empty()
  } else {
    result.accepted == @accepted
  }

  is_taken_back = takes_back or @standing(current) is :agreed
  Consent {
    accepted: if is_taken_back { [] } else { @accepted },
    objected_to: current.list(),
    revision: @revision + 1,
  }
}

// The harm to residents: their street is shut at a minute that their district never accepted.
pub proof fn no_minute_is_taken(consent: Consent, current: [Closure], at: Size, minute: Int) {
  require consent.standing(current) is :agreed and at < current.size
  require current[at].closes <= minute < current[at].reopens
  claim any acceptance in consent.accepted {
    any it in acceptance {
      it.street == current[at].street and it.closes <= minute < it.reopens
    }
  }
}

// The harm to officers: they're asked again about closures that have only shrunk.
pub proof fn shrinking_never_asks(consent: Consent, shown: [Closure], later: [Closure]) {
  require every small in later {
    any big in shown {
      big.street == small.street
        and big.closes <= small.closes
        and small.reopens <= big.reopens
        and if big.street_meters is some(most) { small.street_meters is some(it) and it <= most }
    }
  }

  require every small in later {
    every minute in small.closes..small.reopens {
      consent_spec.meters_closed(later, small.street, minute)
        <= consent_spec.meters_closed(shown, small.street, minute)
    }
  }

  claim not consent.accepting(shown).standing(later).needs_answer()
}

// The harm to organizers: a district objects to a change, and they can't go back to what it agreed.
pub proof fn going_back_is_agreed(consent: Consent, agreed: [Closure], changed: [Closure]) {
  require consent.standing(agreed) is :agreed and consent.standing(changed) is not :agreed
  claim consent.objecting(changed, false).standing(agreed) is :agreed
}

// The harm to both: a district is shown as objecting, whatever the plan, after it has accepted.
pub proof fn accepting_ends_an_objection(consent: Consent, shown: [Closure], later: [Closure]) {
  claim consent.accepting(shown).standing(later) is not :objected
}
