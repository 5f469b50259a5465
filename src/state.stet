// What the server saves, and the rules that it follows. Rows are held in memory, and each change is
// synced to a log on disk before the reply is sent.
import time
import unicode
import server/members
import server/private_rows { Private }
import server/saved_state
import server/store
import ../share/closures { Closure, Stretch }
import ../share/consent { Consent, Standing }
import ../share/plan { has_passed, Plan }
import ../share/wording
import ./roles { Role }

// A form shows the message that follows each `where`.
pub type UserName = Text
  where not it.is_blank() and it.char_count() <= 100, "Enter a name of up to 100 characters."

pub type DistrictName = Text
  where not it.is_blank() and it.char_count() <= 60, "Enter a name of up to 60 characters."

pub data District { name: DistrictName }

pub data PostIndexes { district: store.Index<Text> }

pub PostIndexes is store.Indexes<Text, Text> {
  fn add_keys(edit self, _user_id: Text, district_id: Text) { @district.add(district_id) }
}

pub type Message = Text
  where not it.is_blank() and it.char_count() <= 2_000,
    "Write something, in up to 2,000 characters."

pub type Reason = Text
  where not it.is_blank() and it.char_count() <= 2_000, "Give a reason, in up to 2,000 characters."

pub data Objection { reason: Reason, closures: List<Closure>, took_back: Bool }

// An officer as they were then. Organizers choose the name, so only the address tells two apart.
// Entries from before addresses were saved have none.
pub data NamedOfficer { name: Text, address: Text? }

pub NamedOfficer is store.Row {
  version = 2
  fn upgrade(take old: Text) -> NamedOfficer { NamedOfficer { name: old, address: none } }
}

pub type Event =
  | accepted(List<Closure>)
  | objected(Objection)
  | replanned(Standing)  // The district's closures changed, which left it standing so.
  | appointed(NamedOfficer)
  | dismissed(NamedOfficer)
  | renamed(Text)  // It has the district's old name.
  | wrote(Message)

// `author_address` is only saved for an officer. `race_day` is the plan's at the time, which can't
// be told from closures that may begin the day before. Entries from before barrier time have none.
pub data Entry {
  author_id: Text,
  author_address: Text? = none,
  at: Moment,
  race_day: time.Date? = none,
  event: Event,
}

pub type State {
  // By user id. Show these to other districts, and not email addresses.
  pub names: store.Table<Text, UserName> = store.Table(),
  pub race: Plan? = none,
  pub districts: store.Table<Text, District> = store.Table(),  // by id

  pub consents: store.Table<Text, Consent> = store.Table(),  // by district id

  // Each officer's district, by their user id.
  pub posts: store.Table<Text, Text, store.InMemory, PostIndexes> = store.Table(),

  // By district and id. An entry's owner is its district.
  pub history: store.Table<(Text, Text), Private<Entry>> = store.Table(),
}

pub State is store.Tables

pub const database = saved_state.Database<State>.new()

// Users sign in with an email address that they've shown is theirs. Their session is in a cookie.
pub const store_options: saved_state.Options = saved_state.Options {
  members: members.Options {
    token_transport: :cookie,
    names: :confirmed_emails,
    // So that an admin who leaves can be removed by another. Any admin can then demote or disable
    // the rest.
    top_role: Role.admin.rank(),
  },
}

pub State is saved_state.Stored {
  keeps_members = true
  keeps_jobs = true
  staff_role = Role.organizer.rank()  // The lowest rank for an export that takes `Staff`.

  // This runs after every change, whichever mutation, job or sign-up made it. If a rule is broken,
  // nothing is saved. state.tests breaks each on purpose.
  //
  // Whether the rules prove can depend on their order, which is why the rule on districts' names is
  // last. Run `stet prove` after you move or add one.
  fn rules(before: State, after: State, edit tx: saved_state.Tx) {
    // A new table won't compile until it's listed here, which is a reminder to give it rules.
    State { names, race: _, districts: _, consents: _, posts: _, history: _ } = after

    // One `proved require` has to stay here, or the others aren't passed on for each change to
    // prove.
    only_own_name = names.all_changes(before.names, (member_id, _, _) => member_id == tx.user_id)
    kept_names = tx.keeps_rule(
      "only organizers can set someone else's name",
      only_own_name or is_by_organizer(tx),
    )
    proved require kept_names

    plan_rules(before, after, edit tx)
    history_rules(before, after, edit tx)
    answer_rules(before, after, edit tx)
    district_rules(before, after, edit tx)
  }

  // A new release also tests these on all the rows that it starts with, from an empty `before`.
  fn invariants(before: State, after: State, edit checks: saved_state.Checks) {
    kept_course = checks.keeps_rule(
      "every segment is in a district that exists",
      after.knows_its_districts() or not before.knows_its_districts(),
    )
    proved require kept_course

    State { districts, posts, .. } = after
    posts_are_real = posts.all_new_values(before.posts, id => copy id, id => districts.has(id))
      and districts.all_changes(before.districts, (id, _, _) => {
        districts.has(id) or posts.count_by(it => it.district, id) == 0
      })

    kept_posts = checks.keeps_rule("an officer's district exists", posts_are_real)
    proved require kept_posts
  }
}

fn is_by_organizer(tx: saved_state.Tx) -> Bool { tx.role >= Role.organizer.rank() }

fn plan_rules(before: State, after: State, edit tx: saved_state.Tx) {
  is_same_plan = after.race == before.race
  kept_plan = tx.keeps_rule("only organizers change the plan", is_by_organizer(tx) or is_same_plan)
  proved require kept_plan

  kept_future = tx.keeps_rule(
    "nobody plans a race for a day that has passed",
    is_same_plan or not after.is_over(tx.now),
  )
  proved require kept_future

  kept_calendar = tx.keeps_rule(
    "nobody plans a race for after 2999",
    is_same_plan or not (after.race is some(it) and plan.is_too_far_off(it.timing.date)),
  )
  proved require kept_calendar
}

// These hold for every kind of entry.
fn history_rules(before: State, after: State, edit tx: saved_state.Tx) {
  kept_history = tx.keeps_rule(
    "the history is never changed",
    after.history.all_old_rows(before.history, _ => false),
  )
  proved require kept_history

  is_signed = after.history.all_changes(before.history, (key, _, row) => {
    row is some(stored)
      and opened(stored, key.0) is some(entry)
      and entry.author_id == tx.user_id
      and entry.at == tx.now
  })

  kept_signed = tx.keeps_rule("an entry has its own district, author and time", is_signed)
  proved require kept_signed
}

fn answer_rules(before: State, after: State, edit tx: saved_state.Tx) {
  State { consents, history, .. } = after
  (is_organizer, own_district) = (is_by_organizer(tx), before.posts.get(tx.user_id))
  kept_own_answers = tx.keeps_rule(
    "only a district's own officer answers for it",
    all_who_answered(before, after, id => not is_organizer and own_district == id),
  )
  proved require kept_own_answers

  only_planned = consents.all_changes(before.consents, (id, _, _) => {
    (was, now) = (before.consent_of(id).accepted, after.consent_of(id).accepted)
    planned = before.closures_of(id)

    // What was accepted only grows at its end, and is too long to search for each closure.
    kept = if now.starts_with(was) { was.size } else { 0 }
    now[kept..].all(acceptance => consent.has_whole_streets(acceptance, planned))
  })

  kept_planned =
    tx.keeps_rule("a district only accepts closures that are in the plan", only_planned)
  proved require kept_planned

  is_true = history.all_changes(before.history, (key, _, row) => {
    answer = answer_in(row, key.0) else return true
    tells_the_change(answer, before, after, key.0)
  })

  kept_true = tx.keeps_rule("an answer in the history is the one that was given", is_true)
  proved require kept_true

  // A district whose consent has changed has a new entry, and all its new entries are answers.
  has_entry = consents.all_changes(before.consents, (id, _, _) => {
    history.count_under(id) > before.history.count_under(id)
  })

  is_recorded = has_entry and history.all_changes(before.history, (key, _, row) => {
    consents.get(key.0) == before.consents.get(key.0) or answer_in(row, key.0) is not none
  })

  kept_record = tx.keeps_rule("every answer is in its district's history", is_recorded)
  proved require kept_record

  kept_in_time = tx.keeps_rule(
    "nobody answers for a race that's over",
    all_who_answered(before, after, _ => not before.is_over(tx.now)),
  )
  proved require kept_in_time

  // An answer names the revision that it saw, so this puts every older screen out of date.
  kept_revision = tx.keeps_rule(
    "every answer raises its district's revision",
    all_who_answered(
      before,
      after,
      id => after.consent_of(id).revision > before.consent_of(id).revision,
    ),
  )
  proved require kept_revision
}

fn district_rules(before: State, after: State, edit tx: saved_state.Tx) {
  State { districts, consents, posts, .. } = after
  kept_districts = tx.keeps_rule(
    "only organizers change the districts and their officers",
    is_by_organizer(tx)
      or (districts.all_changes(before.districts, (_, _, _) => false)
        and posts.all_changes(before.posts, (_, _, _) => false)),
  )
  proved require kept_districts

  kept_answered = tx.keeps_rule(
    "a district that has answered is kept",
    districts.all_changes(
      before.districts,
      (id, _, _) => districts.has(id) or not consents.has(id),
    ),
  )
  proved require kept_answered

  // An earlier release allowed some names that are alike, and those may stay.
  has_own_name = districts.all_changes(before.districts, (id, was, now) => {
    district = now else return true
    was?.name == district.name or not after.has_namesake(id, district.name)
  })

  // This is the last of all the rules for the proofs' sake, so add any new one above it.
  kept_apart = tx.keeps_rule("a district isn't given another's name", has_own_name)
  proved require kept_apart
}

// Only the rules look inside an entry this way. It's none if the entry is another district's.
fn opened(stored: Private<Entry>, district_id: Str) -> read Entry? {
  from stored

  stored.read(private_rows.read_as(district_id))
}

fn answer_in(row: Private<Entry>?, district_id: Str) -> Event? {
  stored = try row
  event = (try opened(stored, district_id)).event
  if event is :accepted(_) | :objected(_) { event } else { none }
}

// Tests each district that has answered in this change, by its consent or by its history.
fn all_who_answered(before: State, after: State, rule: fn(Text) -> Bool) -> Bool {
  after.consents.all_changes(before.consents, (id, _, _) => rule(id))
    and after.history.all_changes(
      before.history,
      (key, _, row) => answer_in(row, key.0) is none or rule(key.0),
    )
}

// The answer has the plan's times, and says what became of the district's consent.
fn tells_the_change(answer: Event, before: State, after: State, district_id: Str) -> Bool {
  (was, now) = (before.consent_of(district_id), after.consent_of(district_id))
  planned = before.closures_of(district_id)
  match answer {
    :accepted(times) => times == planned
      and now.objected_to is none
      and now.standing(planned) is :agreed
      and was.accepted.size <= now.accepted.size
      and now.accepted[..was.accepted.size] == was.accepted
    :objected(objection) => objection.closures == planned
      and now.objected_to == planned
      and if objection.took_back {
        now.accepted.is_empty() and not was.accepted.is_empty()
      } else {
        now.accepted == was.accepted
      }
    else => false
  }
}

pub fn State.consent_of(self, district_id: Str) -> Consent {
  @consents.get(district_id) else Consent {}
}

pub fn State.course(self) -> List<Stretch> {
  if @race is some(race) { closures.stretches(race) } else { [] }
}

pub fn State.closures_of(self, district_id: Str) -> List<Closure> {
  closures.in_district(@course(), district_id)
}

pub fn State.standing_of(self, district_id: Str) -> Standing {
  @consent_of(district_id).standing(@closures_of(district_id))
}

pub fn State.is_over(self, now: Moment) -> Bool {
  @race is some(race) and has_passed(race.timing.date, now)
}

pub fn State.knows_its_districts(self) -> Bool {
  race = @race else return true
  race.course.all(segment => @districts.has(segment.district_id))
}

// Another district has this name, but for its capitals and its spaces.
pub fn State.has_namesake(self, district_id: Str, name: Str) -> Bool {
  claim result == any id: Text {
    id != district_id and @districts.row(id) is some(it) and name_key(it.name) == name_key(name)
  }

  wanted = name_key(name)
  @districts.all()
    .keys()
    .any(id => id != district_id and @districts.get(id) is some(it) and name_key(it.name) == wanted)
}

fn name_key(name: Str) -> Text { unicode.name_key(wording.single_spaced(name)) }

// `example.load` adds several districts in one change, and needs this as its loop's invariant to
// prove the rule on names. It isn't true of all saved data, since an earlier release allowed names
// that are alike.
pub spec fn State.has_unlike_names(self) -> Bool {
  every id: Text {
    every other_id: Text {
      if id != other_id
          and @districts.row(id) is some(one)
          and @districts.row(other_id) is some(other) {
        name_key(one.name) != name_key(other.name)
      }
    }
  }
}
