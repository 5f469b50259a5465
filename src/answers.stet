// An officer accepts their district's closures, or objects to them.
import calls { Seen }
import server/backend { Tx, User }
import ../share/closures { Closure }
import ../share/consent { Standing }
import ../share/consent_spec { was_accepted }
import ./access
import ./history
import ./notices
import ./roles { Role }
import ./state { State }

pub type Reason = state.Reason

// What the officer was looking at. An answer passes it back, and is refused if it has changed.
pub data Question { district_id: Text, closures: List<Closure>, standing: Standing, revision: Int }

// The district's own officer answers, before the race is over, the question as it is now.
spec fn may_be_answered(db: State, user: User, now: Moment, question: Question) -> Bool {
  Question { district_id, closures: shown, standing, revision } = question
  user.role < Role.organizer.rank()
    and db.posts.row(user.id) == district_id
    and not db.is_over(now)
    and not shown.is_empty()
    and shown == db.closures_of(district_id)
    and standing == db.standing_of(district_id)
    and revision == db.consent_of(district_id).revision
}

export mutation accept(user: User, edit db: State, edit tx: Tx, seen: Seen<Question>) {
  spec id = seen.value.district_id
  claim succeeds == may_be_answered(old db, user, old tx.now, seen.value)
  claim if succeeds { db.standing_of(id) is :agreed }

  // It adds to what was accepted before.
  spec earlier = (old db).consent_of(id).accepted
  claim db.consent_of(id).accepted.size >= earlier.size
    and db.consent_of(id).accepted[..earlier.size] == earlier

  // Accepting what's already agreed isn't a new answer.
  claim if succeeds {
    if seen.value.standing is :agreed {
      identical(db, old db)
    } else {
      history.has_added(db, old db, old tx, id, :accepted(seen.value.closures))
        and db.consent_of(id).revision > seen.value.revision
    }
  }

  // Nothing is newly accepted that the officer wasn't shown, and all that they were shown is.
  claim every acceptance in db.consent_of(id).accepted[earlier.size..] {
    consent.has_whole_streets(acceptance, seen.value.closures)
  }

  claim if succeeds {
    every it in seen.value.closures { was_accepted(it, seen.value.closures, db.consent_of(id)) }
  }

  Question { district_id, closures: current, standing, .. } = open_question(db, user, tx.now, seen)
  if standing is :agreed { return }
  db.consents.put(district_id, db.consent_of(district_id).accepting(current))
  history.record(edit db, edit tx, district_id, :accepted(current))
}

export mutation object(
  user: User,
  edit db: State,
  edit tx: Tx,
  seen: Seen<Question>,
  reason: Reason,
  takes_back: Bool = false,
) {
  spec id = seen.value.district_id
  claim succeeds == may_be_answered(old db, user, old tx.now, seen.value)
  claim if succeeds {
    db.standing_of(id) is :objected and db.consent_of(id).objected_to == seen.value.closures
  }

  // What was accepted stays, unless the officer takes it back or is objecting to it.
  claim if succeeds {
    if takes_back or seen.value.standing is :agreed {
      db.consent_of(id).accepted.is_empty()
    } else {
      db.consent_of(id).accepted == (old db).consent_of(id).accepted
    }
  }

  // It changes just this district's consent, for the closures that were planned. The proofs of
  // State.rules go by this, since they don't always look inside the function.
  claim if succeeds {
    db.consents.differs_only_at((old db).consents, id)
      and db.consent_of(id).revision > (old db).consent_of(id).revision
      and db.consent_of(id).objected_to == (old db).closures_of(id)
      and seen.value.closures == (old db).closures_of(id)
  }

  // Whoever saw the same question has to look again.
  claim if succeeds { not may_be_answered(db, user, old tx.now, seen.value) }

  // The history has the officer's own words.
  claim if succeeds {
    history.has_added(db, old db, old tx, id, :objected(state.Objection {
      reason,
      closures: seen.value.closures,
      took_back: db.consent_of(id).accepted != (old db).consent_of(id).accepted,
    }))
  }

  Question { district_id, closures: current, .. } = open_question(db, user, tx.now, seen)
  before = db.consent_of(district_id)
  after = before.objecting(current, takes_back)
  took_back = after.accepted.size < before.accepted.size
  db.consents.put(district_id, after)
  history.record(edit db, edit tx, district_id, :objected(state.Objection {
    reason,
    closures: current,
    took_back,
  }))

  notices.tell_organizers(edit tx, district_id, :objected)
}

// Returns the question as it's saved, if this user may answer it and it's the one that they saw.
fn open_question(db: State, user: User, now: Moment, seen: Seen<Question>) -> Question {
  claim succeeds == may_be_answered(db, user, now, seen.value)
  claim if succeeds { result == seen.value }

  district_id = seen.value.district_id
  access.check_may_answer(db, user, district_id)
  if db.is_over(now) {
    fail calls.invalid("Race day has passed, so there's nothing left to answer.")
  }

  current = db.closures_of(district_id)
  if current.is_empty() {
    fail calls.invalid("The course doesn't run through your district now.")
  }

  answered = db.consent_of(district_id)
  question = Question {
    district_id,
    closures: current,
    standing: answered.standing(current),
    revision: answered.revision,
  }

  seen.check_unchanged(
    question,
    message: "Your closures or your district's answer have changed. Look again before you answer.",
  )
  question
}
