// Sets a closure beside what its district has accepted, for the chart and the officer's table.
import ../../share/closures { Closure }
import ../../share/consent { Answer, Consent, Excess }

// In meters. `asked` is more than `accepted`.
pub data Lengths { accepted: Int, asked: Int }

// `longer` is none unless more of the street is asked for than `accepted` was for.
pub data Comparison { accepted: Closure, longer: Lengths? }

pub fn excesses_in(answered: Consent, current: [Closure]) -> List<Excess> {
  answered.excesses(current.filter(it => answered.holds(it)))
}

// `excesses` are those of all the district's closures. It's none for a street that's new to it.
pub fn compare(answered: Consent, excesses: [Excess], closure: Closure) -> Comparison? {
  nearest = try answered.nearest(closure)
  if lengths(nearest.street_meters, closure.street_meters) is some(longer) {
    return Comparison { accepted: nearest, longer }
  }

  if not consent.holds_times(nearest, closure) {
    return Comparison { accepted: nearest, longer: longer_segment(answered, nearest, closure) }
  }

  worst = excesses.filter(it => closure.is_closed(it.street, it.minute)).max_by(it => it.meters)
  excess = worst else return Comparison { accepted: nearest, longer: none }
  answered.accepted
    .filter_map(answer => with_answer(answer, closure, excess))
    .max_by(it => it.longer?.accepted else 0)
}

// It's none unless the answer holds the closure's times.
fn with_answer(answer: Answer, closure: Closure, excess: Excess) -> Comparison? {
  accepted = try answer.first_where(it => consent.holds_times(it, closure))
  most = match accepted.segment_meters {
    some(_) => some(consent.meters_closed(answer, excess.street, excess.minute))
    none => accepted.street_meters
  }

  Comparison { accepted, longer: lengths(most, excess.meters) }
}

// It's none unless the segment is longer than all that was accepted at once during those times.
fn longer_segment(answered: Consent, accepted: Closure, closure: Closure) -> Lengths? {
  var longer = try lengths(accepted.segment_meters, closure.segment_meters)
  answer = answered.accepted.last_where(it => it.has(accepted)) else panic("it was accepted")
  for it in answer {
    if not consent.overlaps(it, accepted) or it.street != accepted.street { continue }
    at_once = consent.meters_closed(answer, it.street, max(it.closes, accepted.closes))
    longer = try lengths(max(longer.accepted, at_once), longer.asked)
  }

  longer
}

fn lengths(accepted: Int?, asked: Int?) -> Lengths? {
  found = Lengths { accepted: try accepted, asked: try asked }
  if found.asked > found.accepted { found } else { none }
}
