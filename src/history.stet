// What has happened in each district, which only its officers and the organizers can read.
import server/backend { Tx, User }
import server/private_rows { Private }
import ./access
import ./account
import ./districts
import ./notices
import ./state { Entry, State }

pub type Event = state.Event
pub type Message = state.Message

pub data ShownEntry { key id: Text, author: Text, at: Moment, event: Event }

pub fn record(edit db: State, edit tx: Tx, district_id: Str, take event: Event) {
  entry = Entry { author_id: tx.user_id, at: tx.now, event }
  db.history.insert((district_id, tx.new_id()), Private(district_id, entry))
}

// The newest comes first.
export query of_district(user: User, db: State, district_id: Text) -> List<ShownEntry> {
  access.check_may_open(db, user, district_id)
  var entries = List<ShownEntry>()
  for row in db.history.all().under(district_id).reversed() {
    stored = row.value()
    Entry { author_id, at, event } = access.read_private(db, user, stored) else continue
    entries.push(ShownEntry { id: row.key().1, author: account.name_of(db, author_id), at, event })
  }

  entries
}

// For a question, or an organizer's reply to an objection. It doesn't change the standing.
export mutation write(
  user: User,
  edit db: State,
  edit tx: Tx,
  district_id: Text,
  message: Message,
) {
  access.check_may_open(db, user, district_id)
  _ = districts.find(db, district_id)
  record(edit db, edit tx, district_id, :wrote(message))
  if access.is_organizer(user) {
    notices.tell_officers(db, edit tx, district_id, :message)
  } else {
    notices.tell_organizers(edit tx, district_id, :message)
  }
}

pub fn last_reason(db: State, user: User, district_id: Str) -> Text? {
  for row in db.history.all().under(district_id).reversed() {
    stored = row.value()
    entry = try access.read_private(db, user, stored)
    if entry.event is :objected(objection) { return Text(objection.reason) }
  }

  none
}
