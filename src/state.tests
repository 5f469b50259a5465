// These tests break each rule in `State.rules` on purpose. The mutations never do, so nothing else
// would notice if a rule were weakened or removed.

import ./helpers { plan_of, segment }

fn sample_state() -> State {
  var sample = State { race: plan_of([segment("Quay", 5, "harbor")]) }
  sample.districts.insert("harbor", District { name: "Harbor" })
  sample.districts.insert("hills", District { name: "Hills" })
  sample.posts.insert("hal", "harbor")
  sample.posts.insert("ann", "hills")
  sample.posts.insert("olga", "harbor")  // No mutation would leave an organizer with a post.
  note(edit sample, "harbor", "1")
  sample
}

fn note(edit db: State, district_id: Str, id: Str, message: Message = "Hello") {
  entry = Entry { author_id: "hal", at: Moment.epoch(), event: :wrote(message) }
  db.history.put((district_id, id), Private(district_id, entry))
}

// Olga is an organizer, and everyone else is an officer.
fn is_allowed(user_id: Str, now: Moment = Moment.epoch(), make_edit: fn(edit State)) -> Bool {
  before = sample_state()
  role: Role = if user_id == "olga" { :organizer } else { :officer }
  var after = copy before, tx = saved_state.fake_tx(user_id, now, role.rank())
  make_edit(edit after)
  saved_state.run_rules(before, after, edit tx)
  tx.broken_rule is none
}

test "only organizers can set someone else's name" {
  expect is_allowed(each("ann", "olga"), db => db.names.put("ann", "Ann"))
  expect not is_allowed("bo", db => db.names.put("ann", "Ann"))
}

test "only organizers change the districts" {
  id = each("harbor", "docks")
  expect is_allowed("olga", db => db.districts.put(id, District { name: "Docks" }))
  expect not is_allowed("ann", db => db.districts.put(id, District { name: "Docks" }))
}

const after_the_race = Moment.from_ms(1_900_000_000_000)

test "only organizers change the plan, and not for a day that has passed" {
  longer = plan_of([segment("Quay", 6, "harbor")])
  expect is_allowed("olga", db => { db.race = longer })
  expect not is_allowed("ann", db => { db.race = longer })
  expect not is_allowed("olga", now: after_the_race, db => { db.race = longer })
}

test "every segment is in a district that exists" {
  expect not is_allowed("olga", db => { db.race = plan_of([segment("Quay", 5, "nowhere")]) })
  expect not is_allowed("olga", db => {
    for id in ["hal", "olga"] { db.posts.remove(id) }
    db.districts.remove("harbor")
  })
}

test "only organizers appoint officers, and only to districts that exist" {
  expect is_allowed("olga", db => db.posts.put("ann", "harbor"))
  expect not is_allowed("ann", db => db.posts.put("ann", "harbor"))
  expect not is_allowed("olga", db => db.posts.put("ann", "nowhere"))
  expect not is_allowed("olga", db => db.districts.remove("hills"))
}

test "the history is never changed" {
  user_id = each("hal", "olga")
  expect is_allowed(user_id, db => note(edit db, "harbor", "2"))
  expect not is_allowed(user_id, db => note(edit db, "harbor", "1", message: "Goodbye"))
  expect not is_allowed(user_id, db => db.history.remove(("harbor", "1")))
}

// Accepts what Harbor is asked to, with that many minutes added.
fn accept_for_harbor(edit db: State, extra: Int = 0, is_recorded: Bool = true) {
  accepted = db.closures_of("harbor").map(it => Closure { ..it, reopens: it.reopens + extra })
  db.consents.put("harbor", Consent { accepted })
  if is_recorded { note(edit db, "harbor", "2") }
}

test "only a district's own officer answers for it" {
  expect is_allowed("hal", db => accept_for_harbor(edit db))
  expect not is_allowed(each("ann", "bo", "olga"), db => accept_for_harbor(edit db))
}

test "a district only accepts closures that are in the plan" {
  expect not is_allowed("hal", db => accept_for_harbor(edit db, extra: 1))
}

test "every answer is in its district's history" {
  expect not is_allowed("hal", db => accept_for_harbor(edit db, is_recorded: false))
}

test "nobody answers for a race that's over" {
  expect not is_allowed("hal", now: after_the_race, db => accept_for_harbor(edit db))
}
