// Draws courses that come back to their streets, and goes through them a minute at a time. Visitors
// never see more of a street closed than was accepted for that minute, and nothing else waits.
// A case that's worked out by hand goes in street_lengths.tests.
import ../share/closures { Stretch }
import ../share/plan { Kilometers, Plan, Segment }
import ./helpers { plan_of, segment }
import ./schedule
import ./state { District, State }

type Position = Int where 0 <= it <= 5
type Tenths = Int where 0 <= it <= 3

// A position goes around the course, however short that is.
type Step =
  | accept
  | go_back(Position)  // To one of the plans that were accepted.
  | split(Position)
  | give_length(Position, Position, Tenths)  // One segment gives some of its length to another.
  | swap_places(Position, Position)
  | shorten(Position)
  | barriers(Position, Tenths, Tenths)  // A segment's own, in tenths of 200 minutes.

type Steps = List<Step> where it.size <= 16

fn first_plan() -> Plan {
  var race = plan_of([
    segment("High St", 0.3, "town"),
    segment("Quay", 4, "town"),
    segment("High St", 2, "town"),
    segment("Quay", 1, "town"),
  ])

  (race.timing.set_up, race.timing.clearing) = (10, 20)
  race
}

fn change(edit race: Plan, step: Step, accepted: [Plan]) {
  size = race.course.size
  match step {
    :accept => {}
    :go_back(to) => race = accepted[to % accepted.size]
    :split(at) => {
      whole = copy race.course[at % size]
      if whole.length.units < 2 { return }
      half = Kilometers.units(whole.length.units / 2)
      race.course[at % size].length = whole.length - half
      race.course.insert(at % size, Segment { ..whole, length: half })
    }
    :give_length(from, to, tenths) => {
      given = Kilometers.units(race.course[from % size].length.units * tenths / 10)
      race.course[from % size].length -= given
      race.course[to % size].length += given
    }
    :swap_places(one, other) => race.course.swap(one % size, other % size)
    :shorten(at) => race.course[at % size].length =
      Kilometers.units(race.course[at % size].length.units.ceil_div(2))
    :barriers(at, set_up, clearing) => {
      race.course[at % size].set_up = set_up * 20
      race.course[at % size].clearing = clearing * 20
    }
  }
}

fn meters_closed(course: [Stretch], street: Str, minute: Int) -> Int {
  course
    .filter(it => it.closure.street == street and it.closure.closes <= minute < it.closure.reopens)
    .sum(it => it.to - it.from)
}

fn whole_length(course: [Stretch], street: Str) -> Int {
  course.filter(it => it.closure.street == street).sum(it => it.to - it.from)
}

fn most_accepted(answers: [List<Stretch>], street: Str, minute: Int) -> Int {
  answers.map(answer => meters_closed(answer, street, minute)).max() else 0
}

fn is_ever_too_much(stretch: Stretch, course: [Stretch], answers: [List<Stretch>]) -> Bool {
  street = stretch.closure.street
  for minute in stretch.closure.closes..stretch.closure.reopens {
    if meters_closed(course, street, minute) > most_accepted(answers, street, minute) {
      return true
    }
  }

  false
}

fn should_be_listed(course: [Stretch], answers: [List<Stretch>]) -> List<Stretch> {
  held = course.filter(now => answers.any(answer => {
    street = now.closure.street
    whole_length(course, street) <= whole_length(answer, street)
      and answer.any(
        then => then.closure.street == street
          and then.closure.closes <= now.closure.closes
          and now.closure.reopens <= then.closure.reopens
      )
  }))

  held.filter(it => not is_ever_too_much(it, held, answers))
}

fn replan(steps: [Step]) {
  var db = State {}, race = first_plan(), accepted = List<Plan>()
  db.districts.insert("town", District { name: "Town" })
  for step in [Step.accept] + steps {
    was_agreed = db.standing_of("town") is :agreed
    change(edit race, step, accepted)
    db.race = race
    if step is :accept {
      db.consents.put("town", db.consent_of("town").accepting(db.closures_of("town")))
      accepted.push(race)
    }

    (course, answers) = (db.course(), accepted.map(it => closures.stretches(it)))
    shown = schedule.get(db, Moment.epoch())?.stretches else panic("there's a course")
    expect not shown.any(it => is_ever_too_much(it, shown, answers))
    expect shown == should_be_listed(course, answers)

    is_agreed = db.standing_of("town") is :agreed
    expect is_agreed == (shown == course)
    if step is :accept | :go_back(_) or (step is :split(_) and was_agreed) { expect is_agreed }
  }
}

test "a street is closed by no more than was accepted, and only then does it wait" (steps: Steps) {
  replan(steps)
}
