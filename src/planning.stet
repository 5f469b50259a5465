// The organizers' plan for the race.
import calls { Edit }
import server/backend { Staff, Tx }
import ../share/closures
import ../share/consent { Standing }
import ../share/consent_spec { change_asks }
import ../share/plan { Plan }
import ./history
import ./notices
import ./state { State }

// It's none until the organizers first save it.
export query current(_: Staff, db: State) -> Plan? { db.race }

// allow(mass-assignment): every part of a plan is the organizers' to set.
export mutation save(_: Staff, edit db: State, edit tx: Tx, change: Edit<Plan?>) -> Plan? {
  claim if succeeds {
    change.over((old db).race) returns some(entered)
      and db.race == entered.tidied()
      and result == db.race
  }

  claim if change.over((old db).race) returns some(entered) {
    if may_be_saved(old db, old tx.now, entered) { succeeds }
  }

  // It mails only the officers whose district this change asks.
  claim if succeeds {
    every notices.tell(_, user_id, id, topic) returned _ {
      topic is :asked and db.posts.row(user_id) == id and asks(old db, db, old tx.now, id)
    }
  }

  // It mails every one of them, and nobody twice.
  claim if succeeds {
    every user_id: Text {
      if db.posts.row(user_id) is some(id)
          and db.districts.row(id) is not none
          and asks(old db, db, old tx.now, id) {
        notices.tell(user_id: user_id, district_id: id, topic: :asked) called
      }
    }
  }

  claim before notices.tell(_, user_id, _, _) { not notices.tell(user_id: user_id) called }

  typed = change.over(db.race) else fail calls.invalid("Fill in the plan first.")
  check_ids_differ(typed)
  adopt(edit db, edit tx, typed.tidied())
  db.race
}

spec fn may_be_saved(db: State, now: Moment, race: Plan) -> Bool {
  not plan.has_passed(race.timing.date, now)
    and race.timing.date.year <= 2999
    and race.course.all_distinct(segment => segment.id)
    and race.timing.waves.all_distinct(wave => wave.id)
    and every segment in race.course { db.districts.row(segment.district_id) is not none }
}

spec fn asks(before: State, after: State, now: Moment, district_id: Str) -> Bool {
  change_asks(
    before.course(),
    after.course(),
    before.is_over(now),
    district_id,
    before.consent_of(district_id),
  )
}

// Replaces the plan, and tells each district whose closures that changes.
pub fn adopt(edit db: State, edit tx: Tx, take race: Plan) {
  (old_course, was_over) = (db.course(), db.is_over(tx.now))
  new_course = closures.stretches(race)
  db.race = race
  check(db, tx.now)

  var asked = List<Text>()
  ids = db.districts.all().keys()
  for done, id in ids {
    invariant asked == ids[..done].filter(
      it => change_asks(old_course, new_course, was_over, it, (old db).consent_of(it))
    )
    invariant tx.user_id == old tx.user_id and tx.now == old tx.now and tx.role == old tx.role
    invariant every key: (Text, Text) {
      db.history.row(key) == (old db).history.row(key) or any it in Standing.all {
        db.history.row(key) == history.signed(db, tx, key.0, :replanned(it))
      }
    }

    (before, after) = (closures.in_district(old_course, id), closures.in_district(new_course, id))
    if after == before and not was_over { continue }
    answered = db.consent_of(id)
    standing = answered.standing(after)
    if after != before { history.record(edit db, edit tx, id, :replanned(standing)) }
    if consent.is_newly_asked(answered.standing(before), standing, was_over) { asked.push(id) }
  }

  notices.ask_officers(db, edit tx, asked)
}

fn check(db: State, now: Moment) {
  if db.is_over(now) {
    fail calls.invalid("That race day has passed. Choose one that's still to come.")
  }

  if db.race is some(race) and plan.is_too_far_off(race.timing.date) {
    fail calls.invalid("Choose a race day in {plan.last_year} or earlier.")
  }

  if not db.knows_its_districts() {
    fail calls.invalid("One of those districts has been removed. Choose another for its segments.")
  }
}

fn check_ids_differ(race: Plan) {
  if Set.of(race.course.map(segment => segment.id)).size < race.course.size {
    fail calls.invalid("Two segments have the same id. Reload the page, and try again.")
  }

  if Set.of(race.timing.waves.map(wave => wave.id)).size < race.timing.waves.size {
    fail calls.invalid("Two waves have the same id. Reload the page, and try again.")
  }
}
