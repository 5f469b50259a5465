import calls { Edit, Seen }
import server/access_test { Customer }
import server/scenarios { TestClient, anonymous }
import server/two_worlds
import ./account { joined, signed_in }
import ./helpers { Town, agreed_town, plan_of, planned_town, wave }
import ./main { play }
import ./people { invited }
import ./officers
import ./answers
import ./example
import ./history
import ./planning
import ./overview
import ./schedule

// This fails if a user can see or change what's another's, or use what's only for staff. It finds
// each export by itself. What the app is meant to share is listed here.
test "each route keeps users apart" with scenarios {
  set_time_limit(5m)
  access_test.run(play_planned, set_up_users, [
    :shared("/_calls/account/join"),
    :shared("/_calls/reset/*"),
    :shared("/_calls/schedule/get"),
    // Officers see the whole course. A test below shows that it doesn't give away an objection.
    :shared_reply("POST /_calls/overview/get"),
  ])
}

// The test above lets a `:shared` route send anything. This one plays a scene twice, changing only
// a secret, and fails if any route then sends an outsider something different.
test "only organizers can tell what an officer's email address is" with scenarios {
  set_time_limit(5m)
  two_worlds.run(play, worlds => {
    (admin, (bo, bo_id)) = (signed_in("admin"), invited("bo"))
    _ = worlds.secretly_either(
      owner: admin,
      outsiders: [bo, anonymous()],
      () => admin.post_call(Server.people.invite("Ann", "ann@example.com", :officer)),
      () => admin.post_call(Server.people.invite("Ann", "amy@example.com", :officer)),
    )

    // The test can't make these calls up.
    for outsider in [copy bo, anonymous()] {
      _ = outsider.post_call(Server.planning.save(Edit.of(none, some(plan_of([])))))
      _ = outsider.post_call(Server.example.load())
      _ = outsider.post_call(Server.officers.invite_again(bo_id))
    }
  })
}

test "nobody outside a district can tell what its officers' addresses are" with scenarios {
  set_time_limit(5m)
  two_worlds.run(play, worlds => {
    town = planned_town()
    (hal, otto) = (town.officer("hal", town.harbor), town.officer("otto", town.old_town))
    _ = worlds.secretly_either(
      owner: hal,
      outsiders: [copy otto, anonymous()],
      () => town.olga.post_call(Server.officers.invite(town.harbor, "Ann", "ann@example.com")),
      () => town.olga.post_call(Server.officers.invite(town.harbor, "Ann", "amy@example.com")),
    )
    town.accept(otto, town.old_town)
  })
}

test "nobody outside a district can tell why it objected" with scenarios {
  set_time_limit(5m)
  two_worlds.run(play, worlds => {
    town = planned_town()
    (hal, otto) = (town.officer("hal", town.harbor), town.officer("otto", town.old_town))
    seen = Seen.of(town.question(town.harbor))
    _ = worlds.secretly_either(
      owner: hal,
      outsiders: [copy otto, invited("ann").0, anonymous()],
      () => hal.post_call(Server.answers.object(seen, "A convoy is due.")),
      () => hal.post_call(Server.answers.object(seen, "The mayor is against it.")),
    )
    town.accept(otto, town.old_town)
  })
}

test "nobody outside a district can tell what was written in its history" with scenarios {
  set_time_limit(5m)
  two_worlds.run(play, worlds => {
    town = planned_town()
    (hal, otto) = (town.officer("hal", town.harbor), town.officer("otto", town.old_town))
    _ = worlds.secretly_either(
      owner: hal,
      outsiders: [copy otto, invited("ann").0, anonymous()],
      () => town.olga.post_call(Server.history.write(town.harbor, "A convoy is due.")),
      () => town.olga.post_call(Server.history.write(town.harbor, "The mayor is against it.")),
    )
    town.accept(otto, town.old_town)
  })
}

test "a visitor can't tell which waves and barrier times the closures come from" with scenarios {
  play(() => {
    (town, _, _) = agreed_town()
    before = anonymous().send(Server.schedule.get())
    town.change_plan(race => {
      race.timing.waves = [wave("Club", "09:02", 180, 240)]
      race.timing.set_up = 2
      for i, minutes in [7, 24, 38] { race.course[i].clearing = minutes }
    })

    expect before?.stretches.size == 3 and anonymous().send(Server.schedule.get()) == before
  })
}

// List what a lower role may use after `except`, so that a route that's added later is refused too.
const only_for_admins = """
  /_calls/people/* except /_calls/people/list /_calls/people/invite /_calls/people/withdraw
  /_calls/people/set_disabled
  """

// This is called for each of two users, on one server. If the test can't make an export work, it
// prints a line to add here, and a release waits for that.
fn set_up_users(name: Str) -> Customer {
  ((user, user_id), signed_out, admin) = (invited(name), joined("old-{name}"), signed_in("admin"))
  district_id = answer_for_a_district(user, user_id, admin, name)
  (deputy, deputy_id) = invited("deputy-{name}")
  admin.send(Server.officers.appoint(district_id, deputy_id))
  expect signed_out.post("/_calls/sign_out", "").status() == 204
  ((clerk, _), (leaver, leaver_id)) =
    (invited("clerk-{name}", :organizer), invited("left-{name}", :organizer))
  Customer {
    people: [user],
    staff: [copy admin, copy clerk],  // They may see every user's data.
    staff_only: [
      "/_calls/people/*", "/_calls/districts/*", "/_calls/example/*", "/_calls/officers/*",
      "/_calls/planning/*",
    ],
    refused: [(signed_out, "/_calls/account/me"), (clerk, only_for_admins)],
    leavers: [
      (leaver, admin.new_call(Server.people.set_disabled(leaver_id, true))),
      (deputy, admin.new_call(Server.officers.dismiss(district_id, deputy_id))),
    ],
  }
}

// The test needs its two users to be alike, so each district has one segment.
fn play_planned(scene: fn()) {
  play(() => {
    planned_town().change_plan(race => race.course.truncate(2))
    scene()
  })
}

// Gives them a district that has no officer yet, and has them give both kinds of answer. Returns
// its id.
fn answer_for_a_district(officer: TestClient, user_id: Str, admin: TestClient, name: Str) -> Text {
  all_districts = admin.send(Server.overview.get()).districts
  id = copy (all_districts.first_where(it => it.officers.is_empty()) else panic("there are two")).id
  admin.send(Server.officers.appoint(id, user_id))

  town = Town { olga: admin, old_town: id, harbor: id }
  town.accept(officer, id)
  town.object(officer, id, "The reason of {name}")
  id
}
