fn high_street(closes: Int, reopens: Int) -> Closure {
  Closure { street: "High St", closes, reopens }
}

fn accepted_once() -> Consent { Consent {}.accepting([high_street(10, 50)]) }

expect Consent {}.standing([]) is :off_course
expect Consent {}.standing([high_street(10, 50)]) is :asked

test "one minute outside asks again, even if the closure is shorter" {
  expect accepted_once().standing([high_street(each(10, 11), each(49, 50))]) is :agreed
  expect accepted_once().standing([high_street(9, 20)]) is :asked_again
  expect accepted_once().standing([high_street(40, 51)]) is :asked_again
}

test "consent for one street isn't consent for another" {
  mill_lane = Closure { street: "Mill Lane", closes: 20, reopens: 30 }
  expect accepted_once().standing([high_street(10, 50), mill_lane]) is :asked_again
}

test "two accepted closures don't add up to the time between them" {
  twice = accepted_once().accepting([high_street(70, 90)])
  expect twice.standing([high_street(10, 90)]) is :asked_again
  expect twice.standing([high_street(10, 50), high_street(70, 90)]) is :agreed
}

test "an objection stands until the closures change, and leaves what was accepted before" {
  consent = accepted_once().objecting([high_street(10, 60)], false)
  expect consent.standing([high_street(10, 60)]) is :objected
  expect consent.standing([high_street(10, 55)]) is :asked_again
  expect consent.standing([high_street(10, 50)]) is :agreed
}

test "an objection can take back an acceptance" {
  consent = accepted_once().objecting([high_street(10, 60)], true)
  expect consent.standing([high_street(10, 50)]) is :asked_again

  second_thoughts = accepted_once().objecting([high_street(10, 50)], false)
  expect second_thoughts.standing([high_street(20, 30)]) is :asked_again
}

test "closures that were objected to are asked about again once the district has accepted others" {
  consent = Consent {}.objecting([high_street(10, 60)], false).accepting([high_street(10, 50)])
  expect consent.standing([high_street(10, 60)]) is :asked_again
}

test "a closure is compared with the accepted times that fit it best" {
  twice = accepted_once().accepting([high_street(70, 90)])
  expect twice.nearest(high_street(12, 55)) == high_street(10, 50)
  expect twice.nearest(high_street(65, 90)) == high_street(70, 90)
  expect twice.nearest(Closure { street: "Mill Lane", closes: 10, reopens: 50 }) is none
}

fn quay(meters: Int?, reopens: Int = 50) -> Closure {
  Closure { street: "Quay", closes: 10, reopens, street_meters: meters }
}

test "a street can shrink and grow back, but not by a meter more" {
  consent = Consent {}.accepting([quay(4_100)])
  expect consent.standing([quay(each(1, 4_099, 4_100))]) is :agreed
  expect consent.standing([quay(4_101, reopens: 20)]) is :asked_again
}

test "an answer that was saved with no lengths goes by its times alone" {
  (accepted, objected) = (Consent { accepted: [quay(none)] }, Consent { objected_to: [quay(none)] })
  meters = each(1, 100_000)
  expect accepted.standing([quay(meters)]) is :agreed
  expect objected.standing([quay(meters)]) is :objected
  for consent in [accepted, objected] {
    expect consent.standing([quay(meters, reopens: 51)]) is :asked_again
  }
}

test "a closure is compared with an acceptance that's long enough, unless that's for other times" {
  twice = Consent {}.accepting([quay(6_500, reopens: 49)]).accepting([quay(4_100)])
  expect twice.nearest(quay(6_500)) == quay(6_500, reopens: 49)
  expect twice.nearest(quay(4_100)) == quay(4_100)

  next_day = Closure { ..quay(6_500), closes: 1_450, reopens: 1_490 }
  expect Consent {}.accepting([quay(4_100)]).accepting([next_day]).nearest(quay(6_500))
    == quay(4_100)
}
