// A made-up marathon, for an organizer who wants to look around before entering their own.
import calls
import time
import server/backend { Staff, Tx }
import ../share/pace { Pace }
import ../share/plan { BarrierMinutes, Course, Length, Plan, Segment, Street, Timing, Wave, Waves }
import ./districts
import ./planning
import ./state { DistrictName, State }

const district_names: List<DistrictName> = [
  "Old Town", "Harbor", "Riverside", "University", "Northfield",
]

// `district` is a position in `district_names`.
data Leg {
  street: Street,
  length: Length,
  district: Int,
  set_up: BarrierMinutes? = none,
  clearing: BarrierMinutes? = none,
}

const legs: List<Leg> = [
  Leg { street: "Market Square", length: 0.6, district: 0, set_up: 120, clearing: 45 },
  Leg { street: "King Street", length: 2.15, district: 0 },
  Leg { street: "Customs Quay", length: 3.4, district: 1 },
  Leg { street: "Lighthouse Road", length: 4.25, district: 1 },
  Leg { street: "Ferry Bridge", length: 0.9, district: 1 },
  Leg { street: "Willow Embankment", length: 5.3, district: 2 },
  Leg { street: "Mill Lane", length: 2.7, district: 2 },
  Leg { street: "College Avenue", length: 3.8, district: 3 },
  Leg { street: "Observatory Hill", length: 2.45, district: 3 },
  Leg { street: "Orchard Way", length: 4.6, district: 4 },
  Leg { street: "Northfield High Street", length: 3.1, district: 4 },
  Leg { street: "Station Road", length: 4.2, district: 4 },
  Leg { street: "Castle Ring", length: 3.55, district: 0 },
  Leg { street: "Cathedral Walk", length: 1.195, district: 0, set_up: 90, clearing: 60 },
]

expect legs.sum(leg => leg.length.units) == plan.marathon.units

const waves: Waves = [
  Wave {
    id: 0,
    name: "Wheelchairs",
    start: time.TimeOfDay { hour: 8, minute: 50, second: 0, ms: 0 },
    fastest: Pace { seconds: 120 },
    slowest: Pace { seconds: 270 },
  },
  Wave {
    id: 1,
    name: "Elite",
    start: time.TimeOfDay { hour: 9, minute: 0, second: 0, ms: 0 },
    fastest: Pace { seconds: 175 },
    slowest: Pace { seconds: 220 },
  },
  Wave {
    id: 2,
    name: "Mass start",
    start: time.TimeOfDay { hour: 9, minute: 20, second: 0, ms: 0 },
    fastest: Pace { seconds: 210 },
    slowest: Pace { seconds: 510 },
    minutes_to_cross: 15,
  },
]

export mutation load(staff: Staff, edit db: State, edit tx: Tx) {
  if db.race is not none or db.districts.size() > 0 {
    fail calls.invalid("The example can only be loaded while there are no districts and no plan.")
  }

  var ids = List<Text>()
  for name in district_names {
    invariant db.has_unlike_names()

    ids.push(districts.add(staff, edit db, edit tx, name))
  }

  race = Plan {
    name: "Port Ellery Marathon",
    timing: timing_after(tx.now),
    course: course_through(ids),
  }

  planning.adopt(edit db, edit tx, race)
}

// A Sunday in about three months.
fn timing_after(now: Moment) -> Timing {
  Timing {
    date: time.date(now).monday().plus_days(13 * 7 - 1) else panic("it isn't the year 9999"),
    waves,
    set_up: 20,
    clearing: 15,
  }
}

fn course_through(district_ids: [Text]) -> Course {
  List.filled_by(legs.size, id => {
    Leg { street, length, district, set_up, clearing } = legs[id]
    Segment { id, street, length, district_id: district_ids[district], set_up, clearing }
  })
}
