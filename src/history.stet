// What has happened in each district, which only its officers and the organizers can read.
import time
import server/backend { Tx, User }
import server/private_rows { Private }
import ./access
import ./account
import ./districts
import ./notices
import ./roles { Role }
import ./state { Entry, State }

pub type Event = state.Event
pub type Message = state.Message

pub data ShownEntry {
  key id: Text,
  author: Text,
  author_address: Text?,
  at: Moment,
  race_day: time.Date?,
  event: Event,
}

// The row for an event of this change's.
pub spec fn signed(db: State, tx: Tx, district_id: Str, event: Event) -> Private<Entry> {
  author_address = if tx.role < Role.organizer.rank() {
    tx.members.get(tx.user_id)?.name
  } else {
    none
  }

  race_day = db.race?.timing.date
  Private(district_id, Entry { author_id: tx.user_id, author_address, at: tx.now, race_day, event })
}

// The history has this one entry more than it had, and is otherwise the same.
pub spec fn has_added(db: State, was: State, tx: Tx, district_id: Str, event: Event) -> Bool {
  any key: (Text, Text) {
    key.0 == district_id
      and was.history.row(key) is none
      and db.history.row(key) == signed(was, tx, district_id, event)
      and db.history.differs_only_at(was.history, key)
  }
}

// It's inline so that the proofs of State.rules always see the entry that it adds.
pub inline fn record(edit db: State, edit tx: Tx, district_id: Str, take event: Event) {
  is_officer = tx.role < Role.organizer.rank()
  author_address = if is_officer { tx.members.get(tx.user_id)?.name } else { none }
  race_day = db.race?.timing.date
  entry = Entry { author_id: tx.user_id, author_address, at: tx.now, race_day, event }
  db.history.insert((district_id, tx.new_id()), Private(district_id, entry))
}

pub const page_size = 50

// The newest entry comes first. If there are older ones, pass `older` as `before` to get them.
pub data HistoryPage { entries: List<ShownEntry>, older: Text? }

export query of_district(
  user: User,
  db: State,
  district_id: Text,
  before: Text? = none,
) -> HistoryPage {
  claim succeeds == (user.role >= Role.organizer.rank() or db.posts.row(user.id) == district_id)

  // However long a history gets, its reply doesn't grow.
  claim if succeeds { result.entries.size <= page_size }

  access.check_may_open(db, user, district_id)
  (keys, older) = page_of(keys_of(db, district_id), before)
  HistoryPage { entries: shown(db, user, keys), older }
}

// One page's keys, newest first, and the id that the next page is before.
pub fn page_of(keys: [(Text, Text)], before: Text?) -> (List<(Text, Text)>, Text?) {
  claim result.0.size <= page_size and every key in result.0 { keys.has(key) }

  end = keys.find_where(key => before is some(id) and key.1 >= id) else keys.size
  start = max(0, end - page_size)
  (keys[start..end].reversed(), if start > 0 { some(copy keys[start].1) } else { none })
}

pub fn shown(db: State, user: User, keys: [(Text, Text)]) -> List<ShownEntry> {
  keys.map(key => shown_at(db, user, key)).filter_map(entry => copy entry)
}

pub fn shown_at(db: State, user: User, key: (Text, Text)) -> ShownEntry? {
  Entry { author_id, author_address, at, race_day, event } = try entry_at(db, user, key)
  ShownEntry {
    id: key.1,
    author: account.name_of(db, author_id),
    author_address,
    at,
    race_day,
    event,
  }
}

// The oldest comes first. Reading by key, and not by a walk, lets privacy.stet prove which rows a
// reply depends on.
pub fn keys_of(db: State, district_id: Str) -> List<(Text, Text)> {
  db.history.keys_in(:under(district_id))
}

fn entry_at(db: State, user: User, key: (Text, Text)) -> Entry? {
  stored = try db.history.get(key)
  copy try access.read_private(db, user, stored)
}

// For a question, or an organizer's reply to an objection. It doesn't change the standing.
export mutation write(
  user: User,
  edit db: State,
  edit tx: Tx,
  district_id: Text,
  message: Message,
) {
  claim succeeds
    == ((user.role >= Role.organizer.rank() or (old db).posts.row(user.id) == district_id)
      and (old db).districts.row(district_id) is not none)
  claim if succeeds { has_added(db, old db, old tx, district_id, :wrote(message)) }

  access.check_may_open(db, user, district_id)
  _ = districts.find(db, district_id)
  record(edit db, edit tx, district_id, :wrote(message))
  if access.is_organizer(user) {
    notices.tell_officers(db, edit tx, district_id, :message)
  } else {
    notices.tell_organizers(edit tx, district_id, :message)
  }
}

pub fn last_reason(db: State, user: User, district_id: Str) -> Text? {
  if not access.may_open(db, user, district_id) { return none }
  key = try keys_of(db, district_id).last_where(it => reason_at(db, user, it) is not none)
  reason_at(db, user, key)
}

pub fn reason_at(db: State, user: User, key: (Text, Text)) -> Text? {
  :objected(objection) = (try entry_at(db, user, key)).event else return none
  Text(objection.reason)
}
