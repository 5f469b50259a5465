import test_tabs { becomes_true, css, open_tab, wait }
import time
import server/scenarios { anonymous }
import ./districts
import ./helpers { agreed_town, listed, pace, planned_town, spreadsheet_rows }
import ./main { play }

with scenarios, test_tabs

test "a visitor is told when there's no course, or nothing has been agreed" {
  play(() => {
    expect open_tab("/").has_text(css(".empty"), "No course has been planned yet.")
    _ = planned_town()
    tab = open_tab("/")
    expect tab.has_text(css(".alert"), "More closures are planned in Old Town and Harbor,")
    expect tab.count(css(".hours")) == 0
  })
}

test "a visitor sees the times as they are now, and not the wider ones that were accepted" {
  play(() => {
    agreed_town().0.change_plan(race => { race.timing.waves[0].slowest = pace(420) })
    tab = open_tab("/")
    expect tab.is_visible("Every district has agreed. These are all the closures.")
    expect tab.is_visible("Sunday, May 2, 2027")
    expect tab.texts(css(".district")) == ["Old Town", "Harbor", "Old Town"]
    expect tab.texts(css(".hours")) == ["09:00–09:17", "09:06–09:45", "09:19–10:10"]
  })
}

test "a street leaves the schedule when it grows, and so do all that a district takes back" {
  play(() => {
    (town, _, _) = agreed_town()
    grows = each(true, false)
    if grows {
      town.change_plan(race => { race.course[2].length = 4 })
    } else {
      town.object(town.officer("opal", town.old_town), town.old_town, "The market is back.")
    }

    tab = open_tab("/")
    expect tab.texts(css(".street span")).join(", ") == if grows { "High St, Quay" } else { "Quay" }
    expect tab.has_text(css(".alert"), "More closures are planned in Old Town,")
    expect not anonymous().post_call(Server.schedule.get()).contains("Mill Lane")
  })
}

test "a district that's off the course isn't listed, and doesn't hold the schedule up" {
  play(() => {
    (town, _, _) = agreed_town()
    _ = town.olga.send(Server.districts.add("Hills"))
    town.change_plan(race => race.course.truncate(1))
    shown = anonymous().send(Server.schedule.get()) else panic("there's a course")
    expect shown.districts
      == [CrossedDistrict { id: town.old_town, name: "Old Town", has_agreed: true }]
  })
}

test "a visitor finds a street, or what's closed at a time" {
  play(() => {
    _ = agreed_town()
    (tab, streets) = (open_tab("/"), css(".street span"))
    tab.type("Find a street or a district", "old t")
    expect tab.texts(streets) == ["High St", "Mill Lane"]
    tab.type("Find a street or a district", "MILL")
    expect tab.texts(streets) == ["Mill Lane"] and tab.is_visible("Showing 1 of 3 agreed closures.")
    tab.click("Show all")

    // At 09:19 High St has just reopened, and Mill Lane has just closed.
    tab.type("Closed at", "09:19")
    expect tab.texts(streets) == ["Quay", "Mill Lane"]
    tab.type("Closed at", "08:59")
    expect tab.is_visible("Showing 0 of 3 agreed closures.")
  })
}

test "a street is found as it's shown, whatever spaces it or the search was typed with" {
  play(() => {
    (town, _, otto) = agreed_town()
    town.change_plan(race => { race.course[2].street = "Mill  Lane" })
    expect town.standings() == [:asked_again, :agreed]
    town.accept(otto, town.old_town)

    tab = open_tab("/")
    tab.type("Find a street or a district", "Mill Lane")
    expect tab.texts(css(".hours")) == ["09:19–10:20"]
    tab.type("Find a street or a district", "High  St")
    expect tab.texts(css(".street span")) == ["High St"]
  })
}

test "a search in the address ignores accents, and doesn't narrow the spreadsheet" {
  play(() => {
    (town, _, otto) = agreed_town()
    town.change_plan(race => { race.course[2].street = "Café Row" })
    town.accept(otto, town.old_town)

    tab = open_tab("/schedule?search=cafe")
    expect listed(tab) == ["Café Row 09:19–10:20"]
    expect tab.is_visible("Showing 1 of 3 agreed closures.")
    expect spreadsheet_rows(tab) == [
      "High St,Old Town,0,2.3,2027-05-02 09:00,2027-05-02 09:19",
      "Quay,Harbor,2.3,6.4,2027-05-02 09:06,2027-05-02 09:52",
      "Café Row,Old Town,6.4,10,2027-05-02 09:19,2027-05-02 10:20",
    ]
  })
}

test "a street is found as closed after midnight" {
  play(() => {
    town = planned_town()
    town.change_plan(race => {
      race.timing.waves[0].start = time.TimeOfDay { hour: 23, minute: 30, second: 0, ms: 0 }
    })

    town.accept(town.officer("otto", town.old_town), town.old_town)
    tab = open_tab("/")
    tab.type("Closed at", "00:10")
    expect tab.texts(css(".hours")) == ["23:49–00:50 (May 3)"]
  })
}

test "the spreadsheet has just the agreed closures, and says whose are missing" {
  play(() => {
    town = planned_town()
    town.accept(town.officer("hal", town.harbor), town.harbor)
    expect spreadsheet_rows(open_tab("/")) == [
      "Quay,Harbor,2.3,6.4,2027-05-02 09:06,2027-05-02 09:52",
      "Not agreed: more closures are planned here,Old Town,,,,",
    ]
  })
}

test "a night race's schedule still says what's missing while its last streets are closed" {
  play(() => {
    town = planned_town()
    town.change_plan(race => {
      race.timing.date = time.Date { year: 2027, month: 3, day: 1 }
      race.timing.waves[0].start.hour = 23
      race.course[2].length = 35.795
    })

    town.accept(town.officer("hal", town.harbor), town.harbor)

    // It's then 04:05 in Los Angeles, and Old Town's Mill Lane is closed until 04:38.
    wait(27h + 5m)
    expect open_tab("/").has_text(css(".alert"), "Old Town")
  })
}

test "every copy of the schedule has a district's closures, or else says that they're missing" {
  play(() => {
    town = planned_town()
    town.change_plan(race => { race.timing.date.month = 3 })
    answers = [
      ("hal", copy town.harbor, "Harbor", "Quay", each(true, false)),
      ("otto", copy town.old_town, "Old Town", "Mill Lane", each(true, false)),
    ]

    for (officer, id, _, _, agrees) in answers {
      if agrees { town.accept(town.officer(officer, id), id) }
    }

    wait(each(1m, 60h))
    tab = open_tab("/")
    var copies = [(tab.screen(), tab.texts(css(".alert")).join(" "))].list()
    if tab.is_visible("Spreadsheet") {
      rows = spreadsheet_rows(tab)
      copies.push((rows.join("\n"), rows.filter(it => it.contains("Not agreed")).join(" ")))
    }

    for (whole, warning) in copies {
      for (_, _, district, street, agrees) in answers {
        expect whole.contains(street) == agrees and warning.contains(district) == not agrees
      }
    }
  })
}

test "a visitor's open screen follows the districts' answers" {
  play(() => {
    town = planned_town()
    tab = open_tab("/")
    town.accept(town.officer("hal", town.harbor), town.harbor)
    expect becomes_true(15s, () => tab.texts(css(".street span")) == ["Quay"])
  })
}
