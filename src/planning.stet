// The organizers' plan for the race.
import calls { Edit }
import unicode
import server/backend { Staff, Tx }
import ../share/plan { Plan, Street }
import ./state { State }

// It's none until the organizers first save it.
export query current(_: Staff, db: State) -> Plan? { db.race }

// allow(mass-assignment): every part of a plan is the organizers' to set.
export mutation save(_: Staff, edit db: State, edit tx: Tx, change: Edit<Plan?>) -> Plan? {
  typed = change.over(db.race) else fail calls.invalid("Fill in the plan first.")
  check_ids_differ(typed)
  db.race = tidied(typed)
  check(db, tx.now)
  db.race
}

// Refuses the plan that has just been put in `db`, if it can't be run.
pub fn check(db: State, now: Moment) {
  if db.is_over(now) {
    fail calls.invalid("That race day has passed. Choose one that's still to come.")
  }

  if not db.knows_its_districts() {
    fail calls.invalid("One of those districts has been removed. Choose another for its segments.")
  }
}

fn check_ids_differ(race: Plan) {
  if Set.of(race.course.map(segment => segment.id)).size < race.course.size {
    fail calls.invalid("Two segments have the same id. Reload the page, and try again.")
  }
}

fn tidied(take race: Plan) -> Plan {
  for edit segment in race.course {
    segment.street = Street.of(Text(unicode.trim(segment.street)))
      else fail calls.invalid("Enter a street for each segment.")
  }

  race
}
