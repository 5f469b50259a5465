// These tests break each rule in `State.rules` on purpose. The mutations never do, so nothing else
// would notice if a rule were weakened or removed.

fn sample_state() -> State {
  var sample = State {}
  sample.districts.insert("harbor", District { name: "Harbor" })
  sample
}

// Olga is an organizer, and everyone else is an officer.
fn is_allowed(user_id: Str, make_edit: fn(edit State)) -> Bool {
  before = sample_state()
  role: Role = if user_id == "olga" { :organizer } else { :officer }
  var after = copy before, tx = saved_state.fake_tx(user_id, Moment.epoch(), role.rank())
  make_edit(edit after)
  saved_state.run_rules(before, after, edit tx)
  tx.broken_rule is none
}

test "only organizers can set someone else's name" {
  expect is_allowed(each("ann", "olga"), db => db.names.put("ann", "Ann"))
  expect not is_allowed("bo", db => db.names.put("ann", "Ann"))
}

test "only organizers change the districts" {
  id = each("harbor", "docks")
  expect is_allowed("olga", db => db.districts.put(id, District { name: "Docks" }))
  expect not is_allowed("ann", db => db.districts.put(id, District { name: "Docks" }))
}
