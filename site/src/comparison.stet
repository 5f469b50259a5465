// Sets each closure beside what its district has accepted, for the chart and the officer's table.
// This only chooses what a screen shows. Who has agreed is up to share/consent.stet.
import ../../share/closures { Closure, minutes_a_day }
import ../../share/consent { Acceptance, Consent, holds_times }
import ../../share/minute_search { Excess, meters_closed }

// `accepted` is none for a street that's new to the district. `longer` is none unless more of the
// street is asked for than was accepted, in one of the three ways that `compare` lists.
pub data Comparison { asked: Closure, accepted: Closure? = none, longer: Lengths? = none }

// In meters. `asked` is more than `accepted`.
pub data Lengths { accepted: Int, asked: Int }

// How a closure's times differ from those that were accepted. The minutes are 0 for an end that's
// within them.
pub type Shift = another_day | same_day(closes_earlier: Int, reopens_later: Int)

// One for each of a district's closures, in order.
pub fn of_all(answered: Consent, current: [Closure]) -> List<Comparison> {
  excesses = answered.examine(current).excesses
  current.map(it => compare(answered, excesses, it))
}

// The same, for just the closures that the district hasn't accepted.
pub fn of_outside(answered: Consent, current: [Closure]) -> List<Comparison> {
  findings = answered.examine(current)
  current.filter(it => findings.is_outside(it)).map(it => compare(answered, findings.excesses, it))
}

// It's none for a street that's new to the district.
pub fn Comparison.shift(self) -> Shift? {
  accepted = try @accepted
  if is_another_day(accepted, @asked) { return Shift.another_day }
  Shift.same_day(max(0, accepted.closes - @asked.closes), max(0, @asked.reopens - accepted.reopens))
}

// What was accepted, if it covers any of the closure's minutes. It covers none of them if the
// closure is longer.
pub fn Comparison.cover(self) -> Closure? {
  accepted = try @accepted
  if @longer is none and overlaps(accepted, @asked) { accepted } else { none }
}

// A closure can be longer than was accepted in three ways, and the first that applies is shown.
fn compare(answered: Consent, excesses: [Excess], asked: Closure) -> Comparison {
  accepted = nearest(answered, asked) else return Comparison { asked }

  // 1. Its whole street is longer, whatever the times.
  if lengths(accepted.street_meters, asked.street_meters) is some(longer) {
    return Comparison { asked, accepted, longer }
  }

  // 2. It's outside the accepted times, so the search for excesses has left it out. Then only its
  // own segment's length is compared.
  if not holds_times(accepted, asked) {
    return Comparison { asked, accepted, longer: longer_segment(answered, accepted, asked) }
  }

  // 3. It's within those times, but too much of its street is closed at once. Then its worst minute
  // is compared with the acceptance that had the most room at that minute.
  worst = excesses.filter(it => asked.is_closed(it.street, it.minute)).max_by(it => it.meters)
  excess = worst else return Comparison { asked, accepted }
  roomiest = answered.accepted
    .filter_map(acceptance => at_excess(acceptance, asked, excess))
    .max_by(it => it.longer?.accepted else 0)
  roomiest else panic("the nearest holds its times")
}

// It's none unless the segment is longer than all that was accepted at once during those times.
fn longer_segment(answered: Consent, accepted: Closure, asked: Closure) -> Lengths? {
  var longer = try lengths(accepted.segment_meters, asked.segment_meters)
  acceptance = answered.accepted.last_where(it => it.has(accepted)) else panic("it was accepted")
  for it in acceptance {
    if not overlaps(it, accepted) or it.street != accepted.street { continue }
    at_once = meters_closed(acceptance, it.street, max(it.closes, accepted.closes))
    longer = try lengths(max(longer.accepted, at_once), longer.asked)
  }

  longer
}

// It's none unless the acceptance holds the closure's times.
fn at_excess(acceptance: Acceptance, asked: Closure, excess: Excess) -> Comparison? {
  accepted = try acceptance.first_where(it => holds_times(it, asked))
  most = match accepted.segment_meters {
    some(_) => some(meters_closed(acceptance, excess.street, excess.minute))
    none => accepted.street_meters
  }

  Comparison { asked, accepted, longer: lengths(most, excess.meters) }
}

fn lengths(accepted: Int?, asked: Int?) -> Lengths? {
  found = Lengths { accepted: try accepted, asked: try asked }
  if found.asked > found.accepted { found } else { none }
}

// What to compare a closure with: the acceptance of its street that it's least outside. One for its
// own day comes first, then one that overlaps it in time, and then one that's long enough.
fn nearest(answered: Consent, closure: Closure) -> Closure? {
  same_street =
    answered.accepted.flat_map(acceptance => acceptance.filter(it => it.street == closure.street))
  same_street.reversed().min_by(
    it => (
      is_another_day(it, closure),
      not overlaps(it, closure),
      meters_outside(closure, it),
      minutes_outside(closure, it),
    )
  )
}

fn is_another_day(accepted: Closure, asked: Closure) -> Bool {
  max(accepted.closes - asked.closes, asked.reopens - accepted.reopens) >= 12 * 60
    and (is_on_later_days(asked, accepted) or is_on_later_days(accepted, asked))
}

// Both ends count, since barrier time alone can take either one over midnight.
fn is_on_later_days(one: Closure, other: Closure) -> Bool {
  one.closes.floor_div(minutes_a_day) > other.closes.floor_div(minutes_a_day)
    and one.reopens.floor_div(minutes_a_day) > other.reopens.floor_div(minutes_a_day)
}

fn overlaps(one: Closure, other: Closure) -> Bool {
  one.closes < other.reopens and other.closes < one.reopens
}

fn meters_outside(closure: Closure, accepted: Closure) -> Int {
  (some(meters), some(most)) = (closure.street_meters, accepted.street_meters) else return 0
  max(0, meters - most)
}

fn minutes_outside(closure: Closure, accepted: Closure) -> Int {
  max(0, accepted.closes - closure.closes) + max(0, closure.reopens - accepted.reopens)
}
