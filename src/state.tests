// These tests break each rule in `State.rules` on purpose. The mutations never do, so nothing else
// would notice if a rule were weakened or removed. Each names the rule that has to refuse, so that
// another can't stand in for it.

import ./helpers { plan_of, segment }

// Harbor has accepted this, which the plan no longer has.
const long_ago = Closure { street: "Quay", closes: 10, reopens: 50 }

fn sample_state() -> State {
  var sample = State { race: plan_of([segment("Quay", 5, "harbor")]) }
  sample.districts.insert("harbor", District { name: "Harbor" })
  sample.districts.insert("hills", District { name: "Hills" })
  sample.posts.insert("hal", "harbor")
  sample.posts.insert("ann", "hills")
  sample.posts.insert("olga", "harbor")  // No mutation would leave an organizer with a post.
  sample.consents.put("harbor", Consent { accepted: [[long_ago]], objected_to: [long_ago] })
  note(edit sample, :wrote("Hello"), id: "1")
  sample
}

// Writes in Harbor's history.
fn note(edit db: State, event: Event, id: Str = "2", by: Str = "hal", at: Moment = Moment.epoch()) {
  db.history.put(("harbor", id), Private("harbor", Entry { author_id: by, at, event }))
}

// The first rule that the edit breaks. Olga is an organizer, and everyone else is an officer.
fn broken(
  user_id: Str,
  now: Moment = Moment.epoch(),
  before: State = sample_state(),
  make_edit: fn(edit State),
) -> Text? {
  role: Role = if user_id == "olga" { :organizer } else { :officer }
  var after = copy before, tx = saved_state.fake_tx(user_id, now, role.rank())
  make_edit(edit after)
  saved_state.run_rules(before, after, edit tx)
  tx.broken_rule.map(it => Text(it.text()))
}

test "only organizers can set someone else's name" {
  expect broken(each("ann", "olga"), db => db.names.put("ann", "Ann")) is none
  expect broken("bo", db => db.names.put("ann", "Ann"))
    == "only organizers can set someone else's name"
}

const only_organizers = "only organizers change the districts and their officers"

test "only organizers change the districts" {
  id = each("harbor", "docks")
  expect broken("olga", db => db.districts.put(id, District { name: "Docks" })) is none
  expect broken("ann", db => db.districts.put(id, District { name: "Docks" })) == only_organizers
}

const namesake = "a district isn't given another's name"

test "a district isn't given another's name, whatever its capitals and spaces" {
  var before = sample_state()
  before.districts.put("old", District { name: "Öld Town" })
  spaces = [" ", "\t", "\n", "\u{a0}", "\u{2009}", "\u{202f}", "\u{3000}", "\u{200b}", "\u{feff}"]
  (id, gap) = (each("harbor", "docks"), "{spaces[each(0..9)]}{each("", " ", "\u{a0}")}")
  twin = District { name: each("Öld{gap}Town", "{gap}öLD{gap}town{gap}") }
  expect broken("olga", before: before, db => db.districts.put(id, twin)) == namesake
  expect broken("olga", before: before, db => db.districts.put("old", twin)) is none
  for name in ["ÖldTown", "Öld{gap}Town East", "Ö{gap}ld Town"] {
    expect broken("olga", before: before, db => db.districts.put(id, District { name })) is none
  }
}

test "districts that an earlier release named alike keep their names, but get no other like it" {
  var before = sample_state()
  for (id, name) in [("harbor", "Old Town"), ("hills", "Old  Town")] {
    before.districts.put(id, District { name })
  }

  (name, rule) = each(("Old  Town", none), ("Hills", none), ("old  town", some(namesake)))
  expect broken("olga", before: before, db => db.districts.put("hills", District { name })) == rule
}

const after_the_race = Moment.from_ms(1_900_000_000_000)

test "only organizers change the plan, and not for a day that has passed" {
  race = plan_of([segment("Quay", 6, "harbor")])
  expect broken("olga", db => { db.race = race }) is none
  expect broken("ann", db => { db.race = race }) == "only organizers change the plan"
  expect broken("olga", now: after_the_race, db => { db.race = race })
    == "nobody plans a race for a day that has passed"
}

test "nobody plans a race for after 2999, though one that's saved may stay" {
  var race = plan_of([segment("Quay", 6, "harbor")])
  (year, rule) = each((2999, none), (3000, some("nobody plans a race for after 2999")))
  race.timing.date.year = year
  expect broken("olga", db => { db.race = race }) == rule
  before = State { ..sample_state(), race }
  expect broken("olga", before: before, db => db.names.put("ann", "Ann")) is none
}

test "every segment is in a district that exists" {
  rule = "every segment is in a district that exists"
  expect broken("olga", db => { db.race = plan_of([segment("Quay", 5, "nowhere")]) }) == rule

  var unanswered = sample_state()
  unanswered.consents.remove("harbor")
  expect broken("olga", before: unanswered, db => remove_harbor(edit db)) == rule
}

fn remove_harbor(edit db: State) {
  for id in ["hal", "olga"] { db.posts.remove(id) }
  db.districts.remove("harbor")
}

test "a district that has answered is kept, even off the course" {
  before = State { ..sample_state(), race: none }
  expect broken("olga", before: before, db => remove_harbor(edit db))
    == "a district that has answered is kept"
}

test "only organizers appoint officers, and only to districts that exist" {
  expect broken("olga", db => db.posts.put("ann", "harbor")) is none
  expect broken("ann", db => db.posts.put("ann", "harbor")) == only_organizers
  expect broken("olga", db => db.posts.put("ann", "nowhere")) == "an officer's district exists"
  expect broken("olga", db => db.districts.remove("hills")) == "an officer's district exists"
}

test "the history is never changed" {
  (user_id, rule) = (each("hal", "olga"), "the history is never changed")
  expect broken(user_id, db => note(edit db, :wrote("Goodbye"), by: user_id)) is none
  expect broken(user_id, db => note(edit db, :wrote("Goodbye"), id: "1", by: user_id)) == rule
  expect broken(user_id, db => db.history.remove(("harbor", "1"))) == rule
}

test "an entry has its own district, author and time" {
  rule = "an entry has its own district, author and time"
  expect broken("olga", db => note(edit db, :wrote("Hi"), by: "hal")) == rule
  expect broken("hal", db => note(edit db, :wrote("Hi"), at: Moment.epoch() + 1s)) == rule
  expect broken("hal", db => {
    entry = Entry { author_id: "hal", at: Moment.epoch(), event: :wrote("Hi") }
    db.history.put(("harbor", "2"), Private("hills", entry))
  }) == rule
}

fn planned() -> List<Closure> { sample_state().closures_of("harbor") }

fn longer() -> List<Closure> {
  planned().map(it => Closure { ..it, reopens: it.reopens + 1 })
}

fn agreeing() -> Consent { Consent { accepted: [[long_ago], planned()], revision: 1 } }

fn objection(times: [Closure], took_back: Bool) -> Event {
  :objected(Objection { reason: "No.", closures: times, took_back })
}

// Saves this consent for Harbor, with this entry in its history.
fn broken_by_answer(
  answered: Consent,
  event: Event?,
  by: Str = "hal",
  now: Moment = Moment.epoch(),
) -> Text? {
  broken(by, now: now, db => {
    db.consents.put("harbor", answered)
    if event is some(it) { note(edit db, it, by: by, at: now) }
  })
}

test "only a district's own officer answers for it" {
  expect broken_by_answer(agreeing(), :accepted(planned())) is none
  expect broken_by_answer(agreeing(), :accepted(planned()), by: each("ann", "bo", "olga"))
    == "only a district's own officer answers for it"
}

test "a district only accepts closures that are in the plan" {
  answer = each(longer(), planned() + planned())
  expect broken_by_answer(Consent { accepted: [[long_ago], answer] }, :accepted(planned()))
    == "a district only accepts closures that are in the plan"
}

// Comparing each of these with the others would take far longer than a test may.
test "an answer is checked quickly, however much the district has accepted before" {
  earlier = List.filled_by(200_000, i => Closure { street: "Quay", closes: i, reopens: i + 1 })
  var before = sample_state()
  before.consents.put("harbor", Consent { accepted: [earlier] })
  expect broken("hal", before: before, db => {
    db.consents.put("harbor", db.consent_of("harbor").accepting(planned()))
    note(edit db, :accepted(planned()))
  }) is none
}

test "every answer is in its district's history" {
  event: Event? = each(none, some(Event.wrote("Yes")), some(Event.replanned(:agreed)))
  expect broken_by_answer(agreeing(), event) == "every answer is in its district's history"
}

const as_given = "an answer in the history is the one that was given"

test "an acceptance in the history is the one that was given" {
  event = each(Event.accepted(longer()), objection(planned(), false))
  expect broken_by_answer(agreeing(), event) == as_given

  wrong = each(
    Consent { accepted: [[long_ago]] },
    Consent { accepted: [planned()] },
    Consent { ..agreeing(), objected_to: [long_ago] },
  )

  expect broken_by_answer(wrong, :accepted(planned())) == as_given
}

test "an objection in the history is the one that was given" {
  took_back = each(true, false)
  objecting = Consent {
    accepted: if took_back { [] } else { [[long_ago]] },
    objected_to: planned(),
    revision: 1,
  }

  expect broken_by_answer(objecting, objection(planned(), took_back)) is none
  expect broken_by_answer(objecting, objection(planned(), not took_back)) == as_given
  expect broken_by_answer(objecting, objection(longer(), took_back)) == as_given

  to_others = Consent { ..objecting, objected_to: longer() }
  expect broken_by_answer(to_others, objection(planned(), took_back)) == as_given
}

test "only its own officer, in time, gives a district's objection a new reason" {
  var before = sample_state()
  before.consents.put("harbor", Consent { objected_to: planned() })
  (event, other, late) = (objection(planned(), false), each("ann", "olga"), after_the_race)
  expect broken("hal", before: before, db => {
    db.consents.put("harbor", Consent { objected_to: planned(), revision: 1 })
    note(edit db, event)
  }) is none

  expect broken(other, before: before, db => note(edit db, event, by: other))
    == "only a district's own officer answers for it"
  expect broken("hal", now: late, before: before, db => note(edit db, event, at: late))
    == "nobody answers for a race that's over"
}

test "nobody answers for a race that's over" {
  expect broken_by_answer(agreeing(), :accepted(planned()), now: after_the_race)
    == "nobody answers for a race that's over"
}

test "every answer raises its district's revision" {
  rule = "every answer raises its district's revision"
  expect broken_by_answer(Consent { ..agreeing(), revision: each(0, -1) }, :accepted(planned()))
    == rule

  var before = sample_state()
  before.consents.put("harbor", Consent { objected_to: planned() })
  expect broken("hal", before: before, db => note(edit db, objection(planned(), false))) == rule
}
