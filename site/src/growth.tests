import ../../share/closures { minutes_a_day }

type Day = Int where 0 <= it <= 2
type Hour = Int where 7 <= it <= 12
type Kilometers = Int where 1 <= it <= 3

// These are all in the daytime, so two are on another day exactly if their days differ.
data Wanted { day: Day, hour: Hour, kilometers: Kilometers }

fn quay(wanted: Wanted) -> Closure {
  closes = wanted.day * minutes_a_day + wanted.hour * 60
  meters = wanted.kilometers * 1_000
  Closure {
    street: "Quay",
    closes,
    reopens: closes + 90,
    street_meters: meters,
    segment_meters: meters,
  }
}

test "an officer is told \"another day\" exactly if they never accepted the street for this one" (
  first: Wanted,
  others: List<Wanted>,
  now: Wanted,
) {
  accepted = [first] + others
  var answered = Consent {}
  for wanted in accepted { answered = answered.accepting([quay(wanted)]) }

  for row in grown([quay(now)], answered, wording.date_of(quay(now).closes)) {
    is_new_day = accepted.all(it => it.day != now.day)
    expect row.change.lower_ascii().contains("another day") == is_new_day
    expect row.accepted.contains("Jan") == is_new_day
  }
}
