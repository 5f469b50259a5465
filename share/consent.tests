fn high_street(closes: Int, reopens: Int) -> Closure {
  Closure { street: "High St", closes, reopens }
}

fn accepted_once() -> Consent { Consent {}.accepting([high_street(10, 50)]) }

expect Consent {}.standing([]) is :off_course
expect Consent {}.standing([high_street(10, 50)]) is :asked

test "one minute outside asks again, even if the closure is shorter" {
  expect accepted_once().standing([high_street(each(10, 11), each(49, 50))]) is :agreed
  expect accepted_once().standing([high_street(9, 20)]) is :asked_again
  expect accepted_once().standing([high_street(40, 51)]) is :asked_again
}

test "consent for one street isn't consent for another" {
  mill_lane = Closure { street: "Mill Lane", closes: 20, reopens: 30 }
  expect accepted_once().standing([high_street(10, 50), mill_lane]) is :asked_again
}

test "two accepted closures don't add up to the time between them" {
  twice = accepted_once().accepting([high_street(70, 90)])
  expect twice.standing([high_street(10, 90)]) is :asked_again
  expect twice.standing([high_street(10, 50), high_street(70, 90)]) is :agreed
}

test "an objection stands until the closures change, and leaves what was accepted before" {
  consent = accepted_once().objecting([high_street(10, 60)], false)
  expect consent.standing([high_street(10, 60)]) is :objected
  expect consent.standing([high_street(10, 55)]) is :asked_again
  expect consent.standing([high_street(10, 50)]) is :agreed
}

test "an objection can take back an acceptance" {
  consent = accepted_once().objecting([high_street(10, 60)], true)
  expect consent.standing([high_street(10, 50)]) is :asked_again

  second_thoughts = accepted_once().objecting([high_street(10, 50)], false)
  expect second_thoughts.standing([high_street(20, 30)]) is :asked_again
}

test "closures that were objected to are asked about again once the district has accepted others" {
  consent = Consent {}.objecting([high_street(10, 60)], false).accepting([high_street(10, 50)])
  expect consent.standing([high_street(10, 60)]) is :asked_again
}

fn quay(meters: Int?, reopens: Int = 50) -> Closure {
  Closure { street: "Quay", closes: 10, reopens, street_meters: meters }
}

test "a street can shrink and grow back, but not by a meter more" {
  consent = Consent {}.accepting([quay(4_100)])
  expect consent.standing([quay(each(1, 4_099, 4_100))]) is :agreed
  expect consent.standing([quay(4_101, reopens: 20)]) is :asked_again
}

test "an answer that was saved with no lengths goes by its times alone" {
  (accepted, objected) =
    (Consent { accepted: [[quay(none)]] }, Consent { objected_to: [quay(none)] })
  meters = each(1, 100_000)
  expect accepted.standing([quay(meters)]) is :agreed
  expect objected.standing([quay(meters)]) is :objected
  for consent in [accepted, objected] {
    expect consent.standing([quay(meters, reopens: 51)]) is :asked_again
  }
}

fn part(meters: Size, closes: Int, reopens: Int, whole: Int = 5_000) -> Closure {
  Closure { street: "Quay", closes, reopens, street_meters: whole, segment_meters: meters }
}

test "two answers' lengths don't add up, but each minute can go by another answer" {
  (early, late) = ([part(4_000, 0, 50), part(1_000, 0, 100)], [part(4_000, 50, 100)])
  consent = Consent {}.accepting(early).accepting(late)
  expect consent.outside([part(4_000, 0, 100)]).is_empty()
  expect consent.outside([part(4_001, 0, 100)]).size == 1
}

test "a closure that waits anyway doesn't add to the others" {
  consent = Consent {}.accepting([part(1_000, 0, 50), part(4_000, 60, 100)])
  expect consent.outside([part(1_000, 0, 50), part(4_000, 40, 100)]) == [part(4_000, 40, 100)]
}

test "a closure that lasts for years is checked to its last minute" {
  years = 1_000_000_000
  consent = Consent {}.accepting([part(1_000, 0, years), part(4_000, 0, years - 1)])
  expect consent.standing([part(5_000, 0, years - 1)]) is :agreed
  expect consent.standing([part(5_000, 0, years)]) is :asked_again
}

fn upgraded(saved: ConsentV1) -> Consent {
  var row = List<u8>()
  bytes.write_row(saved, edit row)
  bytes.read_row<Consent>(row) else panic("it can be read")
}

fn without_own_length(closure: Closure) -> Closure { Closure { ..closure, segment_meters: none } }

test "an acceptance from before segments' lengths were saved allows its whole street's" {
  halves = [part(1_000, 0, 50, whole: 2_000), part(1_000, 0, 60, whole: 2_000)]
  consent = upgraded(ConsentV1 { accepted: halves.map(without_own_length), revision: 1 })
  expect consent.standing([part(2_000, 0, 60, whole: 2_000)]) is :agreed

  // Its two closures are each for those 2 km, and not for 4 km together.
  later = consent.accepting([part(300, 0, 60), part(4_700, 70, 90)])
  expect later.standing([part(2_000, 0, 60), part(3_000, 70, 90)]) is :agreed
  expect later.standing([part(2_001, 0, 50), part(2_999, 70, 90)]) is :asked_again
}

test "an objection from before segments' lengths were saved still stands" {
  current = [part(1_000, 0, 50), part(4_000, 60, 100)]
  consent = upgraded(ConsentV1 { objected_to: current.map(without_own_length), revision: 1 })
  expect consent.standing(current) is :objected and consent.accepted.is_empty()
  expect upgraded(ConsentV1 {}).standing(current) is :asked
}
