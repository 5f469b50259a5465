// What stays on the visitors' schedule while a district is asked again, or objects to a change.
import test_tabs { BrowserTab, css, open_tab }
import server/scenarios { anonymous }
import ./account { signed_in }
import ./helpers { agreed_town, pace, segment, Town }
import ./main { play }
import ./example
import ./overview

with scenarios, test_tabs

const high_st = "High St 09:00–09:19"
const quay = "Quay 09:06–09:52"
const mill_lane = "Mill Lane 09:19–10:20"

fn visit() -> BrowserTab { open_tab("/", browser: "visitor") }

fn listed(tab: BrowserTab) -> List<Text> {
  (streets, hours) = (tab.texts(css(".street span")), tab.texts(css(".hours")))
  List.filled_by(streets.size, i => "{streets[i]} {hours[i]}")
}

test "a renamed street is listed by neither name, and the rest can be searched" {
  play(() => {
    agreed_town().0.change_plan(race => { race.course[2].street = "Abbey Road" })
    tab = visit()
    expect listed(tab) == [high_st, quay]
    expect not tab.received_text().contains("Abbey Road")
    expect not tab.received_text().contains("Mill Lane")

    tab.type("Find a street or a district", "old town")
    expect listed(tab) == [high_st]
    tab.click("Show all")
    tab.type("Closed at", "09:10")
    expect listed(tab) == [high_st, quay]
    tab.type("Closed at", "10:00")
    expect listed(tab).is_empty()
  })
}

test "the streets that stay have their present times" {
  play(() => {
    (town, _, _) = agreed_town()
    town.change_plan(race => {
      race.course.push(segment("Park Road", 1, town.old_town, id: 4))
      race.timing.waves[0].slowest = pace(420)
    })

    expect listed(visit()) == ["High St 09:00–09:17", "Quay 09:06–09:45", "Mill Lane 09:19–10:10"]
    expect town.standings() == [:asked_again, :agreed]
  })
}

test "a closure that's outside what was accepted waits for the answer, and the rest stay" {
  play(() => {
    (town, _, otto) = agreed_town()
    town.change_plan(race => match each("earlier", "later", "longer") {
      "earlier" => race.course[2].set_up = 1
      "later" => race.course[2].clearing = 1
      else => {
        // It's then closed for less time.
        race.course[2].length = 3.601
        race.timing.waves[0].slowest = pace(479)
      }
    })

    tab = visit()
    expect listed(tab) == [high_st, quay] and not tab.received_text().contains("Mill Lane")
    town.accept(otto, town.old_town)
    expect visit().texts(css(".street span")) == ["High St", "Quay", "Mill Lane"]
  })
}

test "no street stays when the race moves to another day" {
  play(() => {
    agreed_town().0.change_plan(race => { race.timing.date.day = 9 })
    expect listed(visit()).is_empty()
  })
}

test "a street's segments stay by their own times, and all wait if it's longer" {
  play(() => {
    (town, _, otto) = agreed_town()
    town.change_plan(race => { race.course[2].street = "High St" })
    town.accept(otto, town.old_town)
    town.change_plan(race => { race.course[2].clearing = 1 })
    expect listed(visit()) == [high_st, quay]
    town.change_plan(race => { race.course[2].length = 3.601 })
    expect listed(visit()) == [quay]
  })
}

test "moving the example's finish leaves Old Town's other streets on the schedule" {
  play(() => {
    admin = signed_in("admin")
    admin.send(Server.example.load())
    ids = admin.send(Server.overview.get()).districts.map(it => copy it.id)
    town = Town { olga: admin, old_town: ids[0], harbor: ids[1] }
    for i, id in ids { town.accept(town.officer("officer{i}", id), id) }
    before = listed(visit())
    town.change_plan(race => { race.course[13].street = "Palace Yard" })
    expect before.size == 14 and listed(visit()) == before[..13]
  })
}
