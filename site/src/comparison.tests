fn high_street(closes: Int, reopens: Int) -> Closure {
  Closure { street: "High St", closes, reopens }
}

test "a closure is compared with the accepted times that fit it best" {
  twice = Consent {}.accepting([high_street(10, 50)]).accepting([high_street(70, 90)])
  expect nearest(twice, high_street(12, 55)) == high_street(10, 50)
  expect nearest(twice, high_street(65, 90)) == high_street(70, 90)
  expect nearest(twice, Closure { street: "Mill Lane", closes: 10, reopens: 50 }) is none
}

fn quay(meters: Int, reopens: Int = 50) -> Closure {
  Closure { street: "Quay", closes: 10, reopens, street_meters: meters }
}

test "a closure is compared with an acceptance that's long enough, unless that's for other times" {
  twice = Consent {}.accepting([quay(6_500, reopens: 49)]).accepting([quay(4_100)])
  expect nearest(twice, quay(6_500)) == quay(6_500, reopens: 49)
  expect nearest(twice, quay(4_100)) == quay(4_100)

  next_day = Closure { ..quay(6_500), closes: 1_450, reopens: 1_490 }
  expect nearest(Consent {}.accepting([quay(4_100)]).accepting([next_day]), quay(6_500))
    == quay(4_100)
}
