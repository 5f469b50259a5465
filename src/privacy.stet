// Proves that nobody outside a district can learn an objection's reason or a message from a reply.
// Nothing calls this code. It takes two steps:
//
// 1. The words go into their district's history, and make no difference to anything else.
// 2. No reply to an outsider depends on what's in that history.
//
// When you add an export that takes `db` and not `Staff`, add it here too.
import calls { CallError, Seen }
import error
import server/backend { Now, Tx, User }
import ./account
import ./answers { Question }
import ./history
import ./overview
import ./roles { Role }
import ./schedule
import ./state { Message, Reason, State }

// The two differ only in this district's history.
spec fn are_alike(one: State, other: State, district_id: Str) -> Bool {
  is_rest_the_same = every key: (Text, Text) {
    key.0 == district_id or identical(one.history.row(key), other.history.row(key))
  }

  is_rest_the_same and identical(one, State { ..other, history: one.history })
}

// This doesn't call access.stet, or a mistake there would change the rule along with the code.
spec fn is_outsider(db: State, user: User, district_id: Str) -> Bool {
  user.role < Role.organizer.rank() and db.posts.row(user.id) != district_id
}

// Each mutation of the saved data that an officer can call.
pub type Write =
  | accept(seen: Seen<Question>)
  | object(seen: Seen<Question>, reason: Reason, takes_back: Bool)
  | write(district_id: Text, message: Message)

type Ending = saved(State) | refused(CallError) | failed(error.Error)

fn ending(take db: State, take tx: Tx, user: User, write: Write) -> Ending {
  // allow(lost-edit): it's a dry run.
  make(edit db, edit tx, user, write) catch failure {
    return match failure {
      CallError(it) => :refused(it)
      error.Error(it) => :failed(it)
    }
  }

  :saved(db)
}

fn make(edit db: State, edit tx: Tx, user: User, write: Write) {
  match write {
    :accept(seen) => answers.accept(user, edit db, edit tx, seen)
    :object(seen, reason, takes_back) =>
      answers.object(user, edit db, edit tx, seen, reason, takes_back)
    :write(district_id, message) => history.write(user, edit db, edit tx, district_id, message)
  }
}

spec fn end_alike(first: Ending, second: Ending, district_id: Str) -> Bool {
  if first is :saved(one) and second is :saved(other) {
    are_alike(one, other, district_id)
  } else {
    identical(first, second)
  }
}

pub fn a_reason_stays_in_its_history(
  db: State,
  tx: Tx,
  user: User,
  seen: Seen<Question>,
  reasons: (Reason, Reason),
  takes_back: Bool,
) -> ProofOnly<Bool> fails nothing {
  claim result

  first = ending(copy db, copy tx, user, :object(seen, reasons.0, takes_back))
  second = ending(copy db, copy tx, user, :object(seen, reasons.1, takes_back))
  prove if first is not :saved(_) { identical(first, second) }
  prove if first is :saved(left) and second is :saved(right) {
    identical(left.consents, right.consents)
  }

  proof_only(end_alike(first, second, seen.value.district_id))
}

pub fn a_message_stays_in_its_history(
  db: State,
  tx: Tx,
  user: User,
  district_id: Text,
  messages: (Message, Message),
) -> ProofOnly<Bool> fails nothing {
  claim result

  first = ending(copy db, copy tx, user, :write(district_id, messages.0))
  second = ending(copy db, copy tx, user, :write(district_id, messages.1))
  proof_only(end_alike(first, second, district_id))
}

spec fn next_id(tx: Tx) -> Text {
  var ids = copy tx
  ids.new_id()
}

// Whoever makes it, it gets the same reply, and copies nothing out of that history.
pub fn no_write_tells(
  one: State,
  other: State,
  district_id: Str,
  tx: Tx,
  user: User,
  write: Write,
) -> ProofOnly<Bool> fails nothing {
  proved require are_alike(one, other, district_id)
  claim result

  first = ending(copy one, copy tx, user, write)
  second = ending(copy other, copy tx, user, write)

  // The search is too long unless it takes the parts of the answer one at a time.
  prove one.course() == other.course()
  prove if first is not :saved(_) { identical(first, second) }
  prove if first is :saved(left) and second is :saved(right) {
    identical(left.consents, right.consents)
  }

  prove if write is :object(seen, _, _) and first is :saved(left) and second is :saved(right) {
    key = (copy seen.value.district_id, next_id(tx))
    left.history.differs_only_at(one.history, key)
      and right.history.differs_only_at(other.history, key)
      and identical(left.history.row(key), right.history.row(key))
  }

  prove if write is :object(_, _, _) { end_alike(first, second, district_id) }
  proof_only(end_alike(first, second, district_id))
}

type Outcome<T, E> = replied(T) | refused(E)

fn outcome<T, E>(call: fn() -> T fails E) -> Outcome<T, E> {
  :replied(call() catch failure { return :refused(failure) })
}

// These are the same for everyone, and are all that a visitor can read.
pub fn no_public_query_tells(
  one: State,
  other: State,
  district_id: Str,
  user: User?,
  now: Now,
) -> ProofOnly<Bool> fails nothing {
  proved require are_alike(one, other, district_id)
  claim result

  first = (outcome(() => schedule.get(one, now)), outcome(() => account.me_if_signed_in(user, one)))
  second =
    (outcome(() => schedule.get(other, now)), outcome(() => account.me_if_signed_in(user, other)))
  proof_only(identical(first, second))
}

pub fn no_own_account_tells(
  one: State,
  other: State,
  district_id: Str,
  user: User,
) -> ProofOnly<Bool> fails nothing {
  proved require are_alike(one, other, district_id)
  claim result

  (first, second) = (outcome(() => account.me(user, one)), outcome(() => account.me(user, other)))
  proof_only(identical(first, second))
}

pub fn no_overview_tells(
  one: State,
  other: State,
  district_id: Str,
  user: User,
  now: Now,
) -> ProofOnly<Bool> fails nothing {
  proved require are_alike(one, other, district_id) and is_outsider(one, user, district_id)
  claim result

  prove every (id, district) in one.districts.entries() {
    if overview.status(one, user, id, district.name) returns in_one
        and overview.status(other, user, id, district.name) returns in_other {
      identical(in_one, in_other)
    }
  } by {
    same_reason(one, other, district_id, user, id)
  }

  first = outcome(() => overview.get(user, one, now))
  second = outcome(() => overview.get(user, other, now))
  proof_only(identical(first, second))
}

pub fn no_history_tells(
  one: State,
  other: State,
  district_id: Str,
  user: User,
  asked_id: Text,
  before: Text?,
) -> ProofOnly<Bool> fails nothing {
  proved require are_alike(one, other, district_id) and is_outsider(one, user, district_id)
  claim result

  proof if asked_id != district_id { same_shown(one, other, district_id, user, asked_id, before) }
  first = outcome(() => history.of_district(user, one, asked_id, before))
  second = outcome(() => history.of_district(user, other, asked_id, before))
  proof_only(identical(first, second))
}

proof fn same_reason(one: State, other: State, district_id: Str, user: User, id: Str) {
  require are_alike(one, other, district_id) and is_outsider(one, user, district_id)
  claim identical(history.last_reason(one, user, id), history.last_reason(other, user, id))

  if id != district_id {
    same_keys(one, other, district_id, id)
    prove every key in history.keys_of(one, id) {
      identical(history.reason_at(one, user, key), history.reason_at(other, user, key))
    }
  }
}

proof fn same_shown(
  one: State,
  other: State,
  district_id: Str,
  user: User,
  id: Str,
  before: Text?,
) {
  require are_alike(one, other, district_id) and id != district_id

  spec keys = history.page_of(history.keys_of(one, id), before).0
  claim identical(history.keys_of(one, id), history.keys_of(other, id))
  claim identical(history.shown(one, user, keys), history.shown(other, user, keys))

  same_keys(one, other, district_id, id)
  prove every key in keys {
    identical(history.shown_at(one, user, key), history.shown_at(other, user, key))
  }
}

proof fn same_keys(one: State, other: State, district_id: Str, id: Str) {
  require are_alike(one, other, district_id) and id != district_id
  claim identical(history.keys_of(one, id), history.keys_of(other, id))

  same_members_sorted(history.keys_of(one, id), history.keys_of(other, id), (a, b) => a < b)
}
