// What a district has answered, and where that leaves it. A standing is never saved. It's worked
// out from the closures as they are now, so no change to the plan can leave it out of date.
import json { Json }
import ./closures { Closure, Stretch }

// `accepted` keeps the closures as the officer saw them. They aren't narrowed when the plan
// shrinks, so it can grow back without asking. Each answer raises `revision`, even one that leaves
// the rest as it was, such as a new reason for an objection.
pub data Consent {
  accepted: List<Closure> = [],
  objected_to: List<Closure>? = none,
  revision: Int = 0,
}

// Every officer is sent all of this, so an objection's reason is kept in the history.
pub Consent is Json

pub type Standing = objected | asked_again | asked | agreed | off_course

pub fn Standing.needs_answer(self) -> Bool { self is :asked | :asked_again }

// A race that's over is asking nobody, even a district that never answered.
pub fn is_newly_asked(before: Standing, after: Standing, was_over: Bool) -> Bool {
  after.needs_answer() and (was_over or not before.needs_answer())
}

// The rule, for the claims to go by. One acceptance has to hold both the times and the length.
pub spec fn was_accepted(closure: Closure, consent: Consent) -> Bool {
  any earlier in consent.accepted {
    earlier.street == closure.street
      and earlier.closes <= closure.closes
      and closure.reopens <= earlier.reopens
      and if earlier.street_meters is some(most) {
        closure.street_meters is some(meters) and meters <= most
      } else {
        true
      }
  }
}

pub spec fn has_agreed_to(current: [Closure], consent: Consent) -> Bool {
  not current.is_empty() and every closure in current { was_accepted(closure, consent) }
}

// It has objected to these very closures, or to their times if the objection has no lengths.
pub spec fn has_objected_to(current: [Closure], consent: Consent) -> Bool {
  consent.objected_to is some(refused)
    and (refused == current or refused == current.map(it => Closure { ..it, street_meters: none }))
}

// A closure is outside what the district accepted, and it hasn't objected to these very closures.
pub spec fn is_asked_about(current: [Closure], consent: Consent) -> Bool {
  any closure in current { not was_accepted(closure, consent) }
    and not has_objected_to(current, consent)
}

// A change from one course to another asks the district, which wasn't being asked already.
pub spec fn change_asks(
  before: [Stretch],
  after: [Stretch],
  was_over: Bool,
  district_id: Str,
  consent: Consent,
) -> Bool {
  is_asked_about(closures.in_district(after, district_id), consent)
    and (was_over or not is_asked_about(closures.in_district(before, district_id), consent))
}

pub fn Consent.covers(self, closure: Closure) -> Bool {
  claim result == was_accepted(closure, self)

  // Long closures hold many others' times, so the length saves comparing most of their names.
  @accepted.any(it => holds_length(it, closure) and holds_times(it, closure))
}

// The times come first, since they're much quicker to compare.
pub fn holds_times(outer: Closure, inner: Closure) -> Bool {
  outer.closes <= inner.closes and inner.reopens <= outer.reopens and outer.street == inner.street
}

pub fn holds_length(accepted: Closure, closure: Closure) -> Bool {
  most = accepted.street_meters else return true
  closure.street_meters is some(meters) and meters <= most
}

fn Consent.objects_to(self, current: [Closure]) -> Bool {
  claim result == has_objected_to(current, self)

  refused = @objected_to else return false
  refused == current or refused == current.map(it => Closure { ..it, street_meters: none })
}

pub fn Consent.standing(self, current: [Closure]) -> Standing {
  spec is_all_accepted = every closure in current { was_accepted(closure, self) }
  claim (result is :off_course) == current.is_empty()
  claim (result is :agreed) == (not current.is_empty() and is_all_accepted)
  claim result.needs_answer() == (not is_all_accepted and not has_objected_to(current, self))

  // Nobody is asked "again" who has never answered.
  claim if result.needs_answer() {
    (result is :asked) == (self == Consent { revision: @revision })
  }

  if current.is_empty() { return :off_course }
  if current.all(closure => @covers(closure)) { return :agreed }
  if @objects_to(current) { return :objected }
  if @accepted.is_empty() and @objected_to is none { :asked } else { :asked_again }
}

pub fn Consent.accepting(self, current: [Closure]) -> Consent {
  claim every closure in current { was_accepted(closure, result) }
  claim every earlier in @accepted { result.accepted.has(earlier) }
  claim result.accepted.size >= @accepted.size and result.accepted[..@accepted.size] == @accepted
  claim every closure in result.accepted { @accepted.has(closure) or current.has(closure) }
  claim every closure in result.accepted[@accepted.size..] { current.has(closure) }
  claim result.objected_to is none and result.revision == @revision + 1

  Consent {
    accepted: @accepted + current.filter(closure => not @covers(closure)),
    revision: @revision + 1,
  }
}

// An objection to a change leaves what was accepted before, so the organizers can go back to that.
// It takes that back if the officer says so, or if it's what they're objecting to.
pub fn Consent.objecting(self, current: [Closure], takes_back: Bool) -> Consent {
  claim current.is_empty() or result.standing(current) is :objected
  claim result.objected_to is some(refused) and refused == current
  claim result.revision == @revision + 1
  claim if takes_back or has_agreed_to(current, self) {
    result.accepted.is_empty()
  } else {
    result.accepted == @accepted
  }

  is_taken_back = takes_back or @standing(current) is :agreed
  Consent {
    accepted: if is_taken_back { [] } else { @accepted },
    objected_to: current.list(),
    revision: @revision + 1,
  }
}

// What to compare a closure with: the acceptance of its street that it's least outside. One that
// overlaps it in time comes first, and then one that's long enough.
pub fn Consent.nearest(self, closure: Closure) -> Closure? {
  same_street = @accepted.filter(it => it.street == closure.street)
  same_street.reversed().min_by(
    it => (not overlaps(it, closure), meters_outside(closure, it), minutes_outside(closure, it))
  )
}

pub fn overlaps(one: Closure, other: Closure) -> Bool {
  one.closes < other.reopens and other.closes < one.reopens
}

pub fn meters_outside(closure: Closure, accepted: Closure) -> Int {
  (some(meters), some(most)) = (closure.street_meters, accepted.street_meters) else return 0
  max(0, meters - most)
}

fn minutes_outside(closure: Closure, accepted: Closure) -> Int {
  max(0, accepted.closes - closure.closes) + max(0, closure.reopens - accepted.reopens)
}

// The harm to residents: their street is shut at a minute that their district never accepted.
pub proof fn no_minute_is_taken(consent: Consent, current: [Closure], at: Size, minute: Int) {
  require consent.standing(current) is :agreed and at < current.size
  require current[at].closes <= minute < current[at].reopens
  claim any it in consent.accepted {
    it.street == current[at].street and it.closes <= minute < it.reopens
  }
}

// The harm to officers: they're asked again about closures that have only shrunk.
pub proof fn shrinking_never_asks(consent: Consent, shown: [Closure], later: [Closure]) {
  require every small in later {
    any big in shown {
      big.street == small.street
        and big.closes <= small.closes
        and small.reopens <= big.reopens
        and if big.street_meters is some(most) { small.street_meters is some(it) and it <= most }
    }
  }

  claim not consent.accepting(shown).standing(later).needs_answer()
}

// The harm to organizers: a district objects to a change, and they can't go back to what it agreed.
pub proof fn going_back_is_agreed(consent: Consent, agreed: [Closure], changed: [Closure]) {
  require consent.standing(agreed) is :agreed and consent.standing(changed) is not :agreed
  claim consent.objecting(changed, false).standing(agreed) is :agreed
}

// The harm to both: a district is shown as objecting, whatever the plan, after it has accepted.
pub proof fn accepting_ends_an_objection(consent: Consent, shown: [Closure], later: [Closure]) {
  claim consent.accepting(shown).standing(later) is not :objected
}
