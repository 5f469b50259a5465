// An organizer's unsaved plan outlasts another organizer's save.
import calls { Edit, Seen }
import random
import test_tabs { BrowserTab, css, open_tab, wait }
import server/scenarios
import ./account { sign_in_by_form, signed_in }
import ./districts { NamedDistrict }
import ./helpers { add_segment, move_down, plan_of, planned_town, segment, Town }
import ./main { play }
import ./people { id_of }
import ./planning

with scenarios, test_tabs

// It leaves Quay 4.1 km, High St 2 km and Park Road 1 km.
fn reroute(tab: BrowserTab) {
  tab.type("Length 1", "2")
  move_down(tab, 1)
  tab.click("Remove segment 3")
  add_segment(tab, 3, "Park Road", "1")
}

fn segments(tab: BrowserTab) -> List<Text> {
  List.filled_by(tab.count(css(".street input")), i => {
    ["Street", "Length", "Set-up"].map(field => tab.value("{field} {i + 1}")).join("/")
  })
}

// Saving stops once, to show what the other organizer has changed.
fn save_beside_theirs(tab: BrowserTab) {
  tab.click("Save plan")
  if not tab.is_visible("The plan is saved.") { tab.click("Save plan") }
}

fn saved_segments(town: Town) -> List<Text> {
  town.saved_plan().course.map(it => "{it.street}/{it.length}/{it.set_up else 0}")
}

test "an unsaved course comes back beside another organizer's change to one of its rows" {
  play(() => {
    town = planned_town()
    tab = town.olga.open_tab("/plan")
    reroute(tab)
    tab.click("Overview")
    town.change_plan(race => { race.course[0].set_up = 5 })
    wait(20s)
    if each(true, false) { tab.click("Plan") } else { tab.visit("/plan") }

    expect segments(tab) == ["Quay/4.100/", "High St/2/5", "Park Road/1/"]
    expect saved_segments(town) == ["High St/2.300/5", "Quay/4.100/0", "Mill Lane/3.600/0"]
    tab.reload()
    expect segments(tab) == ["Quay/4.100/", "High St/2/5", "Park Road/1/"]
    save_beside_theirs(tab)
    expect saved_segments(town) == ["Quay/4.100/0", "High St/2.000/5", "Park Road/1.000/0"]
  })
}

test "an unsaved pace comes back beside another organizer's name for its wave" {
  play(() => {
    town = planned_town()
    tab = town.olga.open_tab("/plan")
    tab.type("Slowest pace 1", "8:10")
    tab.type("Length 2", "4")
    tab.hide()
    town.change_plan(race => { race.timing.waves[0].name = "All" })
    tab.reload()
    tab.show()
    expect ["Wave 1", "Slowest pace 1", "Length 2"].map(it => tab.value(it)) == ["All", "8:10", "4"]
  })
}

test "a row that the other organizer added is saved too" {
  play(() => {
    town = planned_town()
    tab = town.olga.open_tab("/plan")
    reroute(tab)
    tab.click("Overview")
    set_up = each(none, some(5))
    town.change_plan(race => {
      race.course[0].set_up = set_up
      race.course.insert(0, segment("Square", 0.5, town.old_town, id: 4))
    })

    wait(20s)
    tab.click("Plan")
    save_beside_theirs(tab)
    expect saved_segments(town)
      == ["Square/0.500/0", "Quay/4.100/0", "High St/2.000/{set_up else 0}", "Park Road/1.000/0"]
  })
}

test "where both changed one field, she's asked before her own is saved" {
  play(() => {
    town = planned_town()
    tab = town.olga.open_tab("/plan")
    tab.type("Length 1", "2")
    tab.click("Overview")
    town.change_plan(race => { race.course[0].length = 3 })
    wait(20s)
    tab.click("Plan")
    if each(false, true) { tab.reload() }
    expect tab.value("Length 1") == "2"
    tab.click("Save plan")
    expect town.saved_plan().course[0].length == 3
  })
}

fn as_left(tab: BrowserTab) -> List<Text> { tab.texts(css(".unsaved > p, .unsaved li")) }

const rerouted: List<Text> = [
  "Bay Marathon, 2027-05-02, set-up 0 min, clearing 0 min",
  "Everyone, from 09:00, 3:00 to 8:00 per km, 0 min to cross",
  "Quay, 4.1 km, Harbor",
  "High St, 2 km, Old Town",
  "Park Road, 1 km, Old Town",
]

test "an unsaved plan that isn't in the form can be read in full, until it's discarded" {
  play(() => {
    town = planned_town()
    first = town.olga.open_tab("/plan")
    reroute(first)
    expect as_left(first).is_empty()
    tab = town.olga.open_tab("/plan")
    expect as_left(tab) == rerouted

    // The form is taken by other changes, and the colleague's save comes after she has left.
    tab.type("Length 2", "7")
    first.close()
    town.change_plan(race => { race.course[0].set_up = 5 })
    wait(20s)
    tab.reload()
    wait(20s)
    expect segments(tab) == ["High St/2.300/5", "Quay/7/", "Mill Lane/3.600/"]
    expect as_left(tab) == rerouted
    tab.resize(390, 800)
    expect not tab.overflows_horizontally(css("main"))

    if each(true, false) {
      tab.click("Discard this plan")
      expect as_left(tab).is_empty() and tab.value("Length 2") == "7"
      tab.click("Discard changes")
      wait(5s)
      expect not (tab.stored(:unsent, "unsaved-plans") else "").contains("Quay")
    } else {
      save_beside_theirs(tab)
      expect segments(tab) == ["Quay/7.000/", "High St/2/5", "Park Road/1/"]
      expect as_left(tab).is_empty()
    }
  })
}

test "however little an unsaved plan changes, it can be read while the form has other changes" {
  play(() => {
    town = planned_town()
    town.change_plan(race => { race.course[0].clearing = 9 })
    (first, tab) = (town.olga.open_tab("/plan"), town.olga.open_tab("/plan"))
    line = match each("blank", "district", "move") {
      "blank" => {
        first.type("Clearing 1", "")
        "High St, 2.3 km, Old Town"
      }
      "district" => {
        first.type("District 1", "Harbor")
        "High St, 2.3 km, Harbor, clearing 9 min"
      }
      else => {
        move_down(first, 1)
        "Quay, 4.1 km, Harbor"
      }
    }

    tab.type("Length 3", "7")
    first.close()
    town.change_plan(race => { race.course[0].set_up = 5 })
    wait(20s)
    tab.reload()
    expect tab.count(css(".unsaved")) == 1 and as_left(tab)[2] == line
  })
}

test "a plan whose save got no reply doesn't come back as unsaved" {
  play(() => {
    town = planned_town()
    tab = town.olga.open_tab("/plan")
    tab.type("Length 1", "2")
    tab.set_network(:lost_reply(1))
    tab.click("Save plan")
    town.change_plan(race => { race.course[0].length = 3 })
    tab.reload()
    wait(1m)
    expect tab.value("Length 1") == "3.000" and as_left(tab).is_empty()
  })
}

test "a change that's typed back as it was leaves no unsaved plan" {
  play(() => {
    tab = planned_town().olga.open_tab("/plan")
    for street in ["Low St", "High St"] { tab.type("Street 1", street) }
    expect as_left(tab).is_empty()
  })
}

test "a first plan can be read, mistakes and all, when its districts have gone" {
  play(() => {
    admin = signed_in("admin")
    id = admin.send(Server.districts.add("Harbor"))
    tab = admin.open_tab("/plan")
    tab.type("Fastest pace 1", "3.10")
    tab.click("Add segment")
    for (field, text) in [("Street 1", "Quay"), ("Length 1", "far"), ("Clearing 1", "15")] {
      tab.type(field, text)
    }

    tab.click("Overview")
    admin.send(Server.districts.remove(Seen.of(NamedDistrict { id, name: "Harbor" })))
    tab.visit("/plan")
    wait(20s)
    expect as_left(tab) == [
      "(blank), (blank), set-up 0 min, clearing 0 min",
      "Everyone, from (blank), 3.10 to (blank) per km, 0 min to cross",
      "Quay, far km, Harbor, clearing 15 min",
    ]
  })
}

test "a first plan isn't lost when another organizer saves theirs first" {
  play(() => {
    admin = signed_in("admin")
    id = admin.send(Server.districts.add("Harbor"))
    tab = admin.open_tab("/plan")
    tab.type("Name", "Night Run")
    tab.click("Add segment")
    tab.type("Street 1", "Quay")
    tab.click("Overview")
    _ = admin.send(Server.planning.save(Edit.of(none, some(plan_of([segment("Pier", 1, id)])))))
    tab.visit("/plan")
    wait(20s)
    expect tab.value("Name") == "Night Run" and segments(tab) == ["Pier/1.000/", "Quay//"]
  })
}

test "an unsaved plan outlasts its session, and no other account is shown it" {
  play(() => {
    town = planned_town()
    tab = open_tab("/plan", browser: "shared")
    sign_in_by_form(tab, "olga", "a-password")
    tab.type("Length 1", "2")
    if each(true, false) {
      tab.click("Sign out")
    } else {
      admin = signed_in("admin")
      for is_disabled in [true, false] {
        admin.send(Server.people.set_disabled(id_of(admin, "olga"), is_disabled))
        wait(1m)
      }
    }

    admin = signed_in("admin")
    Town { ..town, olga: admin }.change_plan(race => { race.course[0].set_up = 5 })
    tab.visit("/plan")
    sign_in_by_form(tab, "admin", "a-password")
    wait(20s)
    expect tab.value("Length 1") == "2.300" and as_left(tab).is_empty()
    tab.click("Sign out")
    tab.visit("/plan")
    sign_in_by_form(tab, "olga", "a-password")
    expect segments(tab)[0] == "High St/2/5"
  })
}

test "two unsaved plans that change places each keep their own words" {
  play(() => {
    town = planned_town()
    (first, tab) = (town.olga.open_tab("/plan"), town.olga.open_tab("/plan"))
    first.type("Street 1", "First St")
    tab.type("Street 1", "Second St")
    expect as_left(tab)[2] == "First St, 2.3 km, Old Town"
    first.close()
    tab.click("Continue here")
    expect tab.value("Street 1") == "First St" and as_left(tab)[2] == "Second St, 2.3 km, Old Town"
    expect as_left(town.olga.open_tab("/plan")).any(it => it.starts_with("First St"))
  })
}

// A row goes around the course, however short that is.
type Change =
  | length(Int)
  | bad_length(Int)
  | clearing(Int)
  | district(Int)
  | move(Int)
  | remove(Int)
  | add
  | pace
  | wave_name

fn all_changes() -> List<Change> {
  [0, 1, 2].flat_map(row => [
    Change.length(row),
    :bad_length(row),
    :clearing(row),
    :district(row),
    :move(row),
    :remove(row),
    :add,
    :pace,
    :wave_name,
  ])
}

// Each organizer types their own digit, so that two changes to one field clash.
fn make(tab: BrowserTab, changes: [Change], digit: Int) {
  for change in changes {
    rows = tab.count(css(".street input"))
    match change {
      :length(row) => tab.type("Length {row % rows + 1}", "{digit}")
      :bad_length(row) => if digit == 1 { tab.type("Length {row % rows + 1}", "far") }
      :clearing(row) => tab.type("Clearing {row % rows + 1}", "{digit}")
      :district(row) => tab.type("District {row % rows + 1}", "Harbor")
      :move(row) => if rows > 1 { move_down(tab, row % (rows - 1) + 1) }
      :remove(row) => if rows > 1 { tab.click("Remove segment {row % rows + 1}") }
      :add => add_segment(tab, rows + 1, "Road {digit}", "{digit}")
      :pace => tab.type("Slowest pace 1", "8:{digit}0")
      :wave_name => tab.type("Wave 1", "Wave {digit}")
    }
  }
}

fn whole_form(tab: BrowserTab) -> List<Text> {
  var fields: List<Text> = ["Wave 1", "Slowest pace 1"]
  for number in 1..=tab.count(css(".street input")) {
    fields.extend(["Street", "Length", "District", "Clearing"].map(it => "{it} {number}"))
  }

  fields.map(it => tab.value(it))
}

fn leave_and_return(hers: [Change], theirs: [Change], reloads: Bool) {
  town = planned_town()
  (stays, leaves) = (town.olga.open_tab("/plan", browser: "desk"), town.olga.open_tab("/plan"))
  for tab in [stays, leaves] { make(tab, hers, 1) }
  leaves.click("Overview")

  colleague = signed_in("admin").open_tab("/plan")
  make(colleague, theirs, 2)
  colleague.click("Save plan")
  wait(20s)
  if reloads { leaves.visit("/plan") } else { leaves.click("Plan") }
  expect whole_form(leaves) == whole_form(stays)
}

// A run takes some seconds in Chromium, so this draws from a few seeds.
test "an organizer who leaves the Plan screen comes back to what she'd have if she had stayed" {
  set_time_limit(3m)
  seed = each(0..16)
  var rng = random.new(seed), changes = all_changes()
  rng.shuffle(edit changes)
  play(() => leave_and_return(changes[..4], changes[4..8], seed % 2 == 0))
}
