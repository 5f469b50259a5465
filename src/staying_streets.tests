// What stays on the visitors' schedule while a district is asked again, or objects to a change.
import calls { Seen }
import test_tabs { BrowserTab, css }
import time
import server/scenarios { anonymous, checkpoint, wait }
import ./answers
import ./districts
import ./schedule
import ./account { signed_in }
import ./helpers { agreed_town, listed, mail_counts, pace, segment, spreadsheet_rows, Town, visit }
import ./main { play }
import ./example
import ./overview

with scenarios, test_tabs

const high_st = "High St 09:00–09:19"
const quay = "Quay 09:06–09:52"
const mill_lane = "Mill Lane 09:19–10:20"

fn headings(tab: BrowserTab) -> List<Text> { tab.texts(css(".district")) }

const marked_old_town = "Old Town More to come"

fn warns_of(tab: BrowserTab, names: Str) -> Bool {
  tab.texts(css(".alert")) == [
    "This schedule isn't complete. More closures are planned in {names}, and will be listed once they're agreed.",
  ]
}

fn add_park_road(town: Town) {
  town.change_plan(race => race.course.push(segment("Park Road", 1, town.old_town, id: 4)))
}

test "a new street waits for its answer, and its district is marked until then" {
  play(() => {
    (town, _, otto) = agreed_town()
    since = checkpoint()
    add_park_road(town)
    expect town.standings() == [:asked_again, :agreed] and mail_counts(since) == [1, 0]

    rows: List<Text> = [
      "High St,Old Town,0,2.3,2027-05-02 09:00,2027-05-02 09:19",
      "Quay,Harbor,2.3,6.4,2027-05-02 09:06,2027-05-02 09:52",
      "Mill Lane,Old Town,6.4,10,2027-05-02 09:19,2027-05-02 10:20",
    ]

    tab = visit()
    expect listed(tab) == [high_st, quay, mill_lane]
    expect headings(tab) == [marked_old_town, "Harbor", marked_old_town]
    expect warns_of(tab, "Old Town")
    expect spreadsheet_rows(tab)
      == rows + ["Not agreed: more closures are planned here,Old Town,,,,"]
    expect tab.received_text().contains("Mill Lane")
      and not tab.received_text().contains("Park Road")

    town.accept(otto, town.old_town)
    later = visit()
    expect listed(later) == [high_st, quay, mill_lane, "Park Road 09:30–10:28"]
    expect headings(later) == ["Old Town", "Harbor", "Old Town"]
    expect later.texts(css(".alert")) == ["Every district has agreed. These are all the closures."]
    expect spreadsheet_rows(later)
      == rows + ["Park Road,Old Town,10,11,2027-05-02 09:30,2027-05-02 10:28"]
  })
}

test "visitors can't tell that a district objects, until it takes back what it accepted" {
  play(() => {
    (town, _, otto) = agreed_town()
    add_park_road(town)
    (screen, reply) = (visit().screen(), anonymous().post_call(Server.schedule.get()))
    town.object(otto, town.old_town, "The park has a fair.")
    expect visit().screen() == screen and anonymous().post_call(Server.schedule.get()) == reply

    otto.send(Server.answers.object(Seen.of(town.question(town.old_town)), "Nor the rest.", true))
    tab = visit()
    expect listed(tab) == [quay] and headings(tab) == ["Harbor"] and warns_of(tab, "Old Town")
  })
}

test "a street that moves to another district is new there" {
  play(() => {
    (town, _, otto) = agreed_town()
    town.change_plan(race => { race.course[1].district_id = town.old_town })
    tab = visit()
    expect listed(tab) == [high_st, mill_lane] and headings(tab) == [marked_old_town]
    expect warns_of(tab, "Old Town")
    town.accept(otto, town.old_town)
    expect listed(visit()) == [high_st, quay, mill_lane]
  })
}

test "a district that has never answered is only in the warning" {
  play(() => {
    (town, _, _) = agreed_town()
    east = town.olga.send(Server.districts.add("East"))
    town.change_plan(race => race.course.push(segment("Ring", 2, east, id: 4)))
    tab = visit()
    expect listed(tab) == [high_st, quay, mill_lane]
    expect headings(tab) == ["Old Town", "Harbor", "Old Town"] and warns_of(tab, "East")
  })
}

test "the streets stay after the race, and the warning says what was left out" {
  play(() => {
    add_park_road(agreed_town().0)
    wait((time.parse("2027-05-03T12:00:00Z") else panic("that's a moment")) - Clock.now())
    tab = visit()
    expect listed(tab) == [high_st, quay, mill_lane]
    expect headings(tab) == [marked_old_town, "Harbor", marked_old_town]
    expect tab.texts(css(".alert"))
      == ["Race day has passed. This schedule leaves out closures in Old Town that weren't agreed."]
  })
}

test "the streets that stay are printed with their marks, which no other chart has" {
  play(() => {
    (town, _, otto) = agreed_town()
    add_park_road(town)
    tab = visit()
    tab.set_printing(true)
    expect listed(tab) == [high_st, quay, mill_lane] and warns_of(tab, "Old Town")
    expect headings(tab) == [marked_old_town, "Harbor", marked_old_town]
    for own in [town.olga.open_tab("/overview"), otto.open_tab("/overview")] {
      expect own.is_visible("Park Road") and not own.screen().contains("More to come")
    }
  })
}

test "a renamed street is listed by neither name, and the rest can be searched" {
  play(() => {
    agreed_town().0.change_plan(race => { race.course[2].street = "Abbey Road" })
    tab = visit()
    expect listed(tab) == [high_st, quay]
    expect not tab.received_text().contains("Abbey Road")
    expect not tab.received_text().contains("Mill Lane")

    tab.type("Find a street or a district", "old town")
    expect listed(tab) == [high_st] and headings(tab) == [marked_old_town]
    tab.click("Show all")
    tab.type("Closed at", "09:10")
    expect listed(tab) == [high_st, quay]
    tab.type("Closed at", "10:00")
    expect listed(tab).is_empty()
  })
}

test "the streets that stay have their present times" {
  play(() => {
    (town, _, _) = agreed_town()
    town.change_plan(race => {
      race.course.push(segment("Park Road", 1, town.old_town, id: 4))
      race.timing.waves[0].slowest = pace(420)
    })

    expect listed(visit()) == ["High St 09:00–09:17", "Quay 09:06–09:45", "Mill Lane 09:19–10:10"]
    expect town.standings() == [:asked_again, :agreed]
  })
}

test "a closure that's outside what was accepted waits for the answer, and the rest stay" {
  play(() => {
    (town, _, otto) = agreed_town()
    town.change_plan(race => match each("earlier", "later", "longer") {
      "earlier" => race.course[2].set_up = 1
      "later" => race.course[2].clearing = 1
      else => {
        // It's then closed for less time.
        race.course[2].length = 3.601
        race.timing.waves[0].slowest = pace(479)
      }
    })

    tab = visit()
    expect listed(tab) == [high_st, quay] and not tab.received_text().contains("Mill Lane")
    town.accept(otto, town.old_town)
    expect visit().texts(css(".street span")) == ["High St", "Quay", "Mill Lane"]
  })
}

test "no street stays when the race moves to another day" {
  play(() => {
    agreed_town().0.change_plan(race => { race.timing.date.day = 9 })
    expect listed(visit()).is_empty()
  })
}

test "a street's segments stay by their own times, and all wait if it's longer" {
  play(() => {
    (town, _, otto) = agreed_town()
    town.change_plan(race => { race.course[2].street = "High St" })
    town.accept(otto, town.old_town)
    town.change_plan(race => { race.course[2].clearing = 1 })
    expect listed(visit()) == [high_st, quay]
    town.change_plan(race => { race.course[2].length = 3.601 })
    expect listed(visit()) == [quay]
  })
}

test "moving the example's finish leaves Old Town's other streets on the schedule" {
  play(() => {
    admin = signed_in("admin")
    admin.send(Server.example.load())
    ids = admin.send(Server.overview.get()).districts.map(it => copy it.id)
    town = Town { olga: admin, old_town: ids[0], harbor: ids[1] }
    for i, id in ids { town.accept(town.officer("officer{i}", id), id) }
    before = listed(visit())
    town.change_plan(race => { race.course[13].street = "Palace Yard" })
    expect before.size == 14 and listed(visit()) == before[..13]
  })
}
