// Sets a closure beside what its district has accepted, for the chart and the officer's table.
import ../../share/closures { Closure, minutes_a_day }
import ../../share/consent { Acceptance, Consent }
import ../../share/minute_search { Excess, meters_closed }

// In meters. `asked` is more than `accepted`.
pub data Lengths { accepted: Int, asked: Int }

// `longer` is none unless more of the street is asked for than `accepted` was for.
pub data Comparison { accepted: Closure, longer: Lengths? }

pub fn excesses_in(answered: Consent, current: [Closure]) -> List<Excess> {
  minute_search.excesses(answered, current.filter(it => answered.holds(it)))
}

// `excesses` are those of all the district's closures. It's none for a street that's new to it.
pub fn compare(answered: Consent, excesses: [Excess], closure: Closure) -> Comparison? {
  accepted = try nearest(answered, closure)
  if lengths(accepted.street_meters, closure.street_meters) is some(longer) {
    return Comparison { accepted, longer }
  }

  if not consent.holds_times(accepted, closure) {
    return Comparison { accepted, longer: longer_segment(answered, accepted, closure) }
  }

  worst = excesses.filter(it => closure.is_closed(it.street, it.minute)).max_by(it => it.meters)
  excess = worst else return Comparison { accepted, longer: none }
  answered.accepted
    .filter_map(acceptance => with_acceptance(acceptance, closure, excess))
    .max_by(it => it.longer?.accepted else 0)
}

// It's none unless the acceptance holds the closure's times.
fn with_acceptance(acceptance: Acceptance, closure: Closure, excess: Excess) -> Comparison? {
  accepted = try acceptance.first_where(it => consent.holds_times(it, closure))
  most = match accepted.segment_meters {
    some(_) => some(meters_closed(acceptance, excess.street, excess.minute))
    none => accepted.street_meters
  }

  Comparison { accepted, longer: lengths(most, excess.meters) }
}

// It's none unless the segment is longer than all that was accepted at once during those times.
fn longer_segment(answered: Consent, accepted: Closure, closure: Closure) -> Lengths? {
  var longer = try lengths(accepted.segment_meters, closure.segment_meters)
  acceptance = answered.accepted.last_where(it => it.has(accepted)) else panic("it was accepted")
  for it in acceptance {
    if not overlaps(it, accepted) or it.street != accepted.street { continue }
    at_once = meters_closed(acceptance, it.street, max(it.closes, accepted.closes))
    longer = try lengths(max(longer.accepted, at_once), longer.asked)
  }

  longer
}

fn lengths(accepted: Int?, asked: Int?) -> Lengths? {
  found = Lengths { accepted: try accepted, asked: try asked }
  if found.asked > found.accepted { found } else { none }
}

// What to compare a closure with: the acceptance of its street that it's least outside. One for its
// own day comes first, then one that overlaps it in time, and then one that's long enough.
fn nearest(answered: Consent, closure: Closure) -> Closure? {
  same_street =
    answered.accepted.flat_map(acceptance => acceptance.filter(it => it.street == closure.street))
  same_street.reversed().min_by(
    it => (
      is_another_day(it, closure),
      not overlaps(it, closure),
      meters_outside(closure, it),
      minutes_outside(closure, it),
    )
  )
}

pub fn is_another_day(accepted: Closure, asked: Closure) -> Bool {
  max(accepted.closes - asked.closes, asked.reopens - accepted.reopens) >= 12 * 60
    and (is_on_later_days(asked, accepted) or is_on_later_days(accepted, asked))
}

// Both ends count, since barrier time alone can take either one over midnight.
fn is_on_later_days(one: Closure, other: Closure) -> Bool {
  one.closes.floor_div(minutes_a_day) > other.closes.floor_div(minutes_a_day)
    and one.reopens.floor_div(minutes_a_day) > other.reopens.floor_div(minutes_a_day)
}

pub fn overlaps(one: Closure, other: Closure) -> Bool {
  one.closes < other.reopens and other.closes < one.reopens
}

fn meters_outside(closure: Closure, accepted: Closure) -> Int {
  (some(meters), some(most)) = (closure.street_meters, accepted.street_meters) else return 0
  max(0, meters - most)
}

fn minutes_outside(closure: Closure, accepted: Closure) -> Int {
  max(0, accepted.closes - closure.closes) + max(0, closure.reopens - accepted.reopens)
}
