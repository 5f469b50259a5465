import test_tabs { BrowserTab, becomes_true, css, open_tab, wait }
import time
import server/scenarios
import ./account { sign_in_by_form }
import ./helpers { agreed_town, pace, planned_town }
import ./history
import ./main { play }

with scenarios, test_tabs

fn standing(tab: BrowserTab) -> Text { copy tab.texts(css("hgroup .badge"))[0] }

test "an officer lands on their own closures, and accepts them once whatever the network does" {
  play(() => {
    town = planned_town()
    tab = town.officer("otto", town.old_town).open_tab("/")
    expect tab.texts(css(".street span")) == ["High St", "Mill Lane"]
    expect tab.texts(css(".hours")) == ["09:00–09:19", "09:19–10:20"]

    tab.set_network(each(:ok, :lost_request(1), :lost_reply(1)))
    tab.click("Accept these closures")
    wait(45s)
    expect standing(tab) == "Agreed" and town.standings() == [:agreed, :asked]
    expect tab.texts(css(".summary")) == [
      "otto (otto@example.com) accepted 2 closures.",
      "olga appointed otto (otto@example.com) as an officer.",
      "olga changed the plan. The district is asked to accept its closures.",
    ]
  })
}

test "an officer who is asked again is told just what has grown" {
  play(() => {
    town = planned_town()
    otto = town.officer("otto", town.old_town)
    town.accept(otto, town.old_town)
    town.change_plan(race => { race.course[2].length = 4.1 })
    expect otto.open_tab("/").texts(css(".growth td")) == [
      "Mill Lane",
      "3.6 km, 09:19–10:20",
      "4.1 km, 09:19–10:24",
      "0.5 km longer, reopens 4 min later",
    ]

    town.change_plan(race => {
      race.timing.waves[0].fastest = pace(150)
      race.course[0].street = "Low St"
    })

    changes = css(".growth td:last-child")
    expect otto.open_tab("/").texts(changes)
      == ["A new street", "0.5 km longer, closes 3 min earlier, reopens 4 min later"]

    town.change_plan(race => {
      race.timing.date.day = 9
      race.course[2].length = 3.6
    })

    tab = otto.open_tab("/")
    expect tab.texts(changes) == ["A new street", "Another day"]
    expect tab.is_visible("09:19 (May 2)–10:20 (May 2)")
  })
}

test "an officer who has accepted the new day is told what has grown, and not \"Another day\"" {
  play(() => {
    (town, hal, otto) = agreed_town()
    (year, day) = each((2028, 7), (2027, 9))
    town.change_plan(race => {
      race.timing.date = time.Date { year, month: 5, day }
      race.course[0].length = 2
    })

    town.accept(otto, town.old_town)
    town.change_plan(race => {
      race.timing.waves[0].start.hour = 10
      race.course[0].length = 2.3
    })

    expect otto.open_tab("/").texts(css(".growth td"))[..4] == [
      "High St",
      "2 km, 09:00–09:16",
      "2.3 km, 10:00–10:19",
      "0.3 km longer, reopens 1 h 3 min later",
    ]

    expect hal.open_tab("/").texts(css(".growth td:last-child")) == ["Another day"]
  })
}

test "Accept is refused once if the closures changed while the officer was away" {
  play(() => {
    town = planned_town()
    tab = town.officer("hal", town.harbor).open_tab("/")
    tab.hide()
    town.change_plan(race => { race.course[1].length = 9 })
    tab.show()
    tab.click("Accept these closures")
    expect tab.has_text(css("body"), "has changed since you opened it")
      and town.standings() == [:asked, :asked]
    expect tab.texts(css(".hours")) == ["09:06–10:31"]
    tab.click("Accept these closures")
    expect standing(tab) == "Agreed"
  })
}

test "Accept is refused once if a colleague changed the objection while the officer was away" {
  play(() => {
    town = planned_town()
    hal = town.officer("hal", town.harbor)
    town.object(hal, town.harbor, "The ferry docks at nine.")
    tab = town.officer("hana", town.harbor).open_tab("/")
    tab.hide()
    town.object(hal, town.harbor, "The quay has started to sink.")
    tab.show()
    tab.click("Accept these closures")
    expect standing(tab) == "Objected" and tab.texts(css("q")) == ["The quay has started to sink."]
    tab.click("Accept these closures")
    expect standing(tab) == "Agreed"
  })
}

test "an objection needs a reason, the organizer replies, and the officer then accepts" {
  play(() => {
    town = planned_town()
    tab = town.officer("hal", town.harbor).open_tab("/")
    tab.click("Object")
    tab.type("Why do you object?", " ")
    tab.click("Send objection")
    expect tab.is_visible("Give a reason, in up to 2,000 characters.")
    tab.type("Why do you object?", "The ferry docks at nine.")
    tab.click("Send objection")

    office = town.olga.open_tab("/districts/{town.harbor}")
    expect standing(office) == "Objected" and office.texts(css("q")) == ["The ferry docks at nine."]
    expect not office.is_visible("Accept these closures")
    office.type("Message", "We'll run a shuttle.")
    office.click("Send")
    expect becomes_true(15s, () => tab.is_visible("We'll run a shuttle."))
    tab.click("Accept these closures")
    expect standing(tab) == "Agreed"
  })
}

test "an objection takes back an earlier acceptance only if the officer says so" {
  play(() => {
    (town, takes_back) = (planned_town(), each(true, false))
    hal = town.officer("hal", town.harbor)
    town.accept(hal, town.harbor)
    town.change_plan(race => { race.course[1].length = 5 })
    tab = hal.open_tab("/")
    tab.click("Object")
    tab.type("Why do you object?", "No.")
    if takes_back {
      tab.click("Also take back the times that we accepted before")
    }

    tab.click("Send objection")
    expect tab.has_text(css(".history"), "took back") == takes_back

    town.change_plan(race => { race.course[1].length = 4.1 })
    expect town.question(town.harbor).standing == if takes_back { :asked_again } else { :agreed }
  })
}

test "the history notes a change to the plan only where it moved a closure" {
  play(() => {
    town = planned_town()
    town.change_plan(race => { race.course[2].length = 3 })
    expect town.olga.send(Server.history.of_district(town.old_town)).entries.size == 2
    expect town.olga.send(Server.history.of_district(town.harbor)).entries.size == 1
  })
}

test "an officer can't open another district" {
  play(() => {
    town = planned_town()
    tab = town.officer("hal", town.harbor).open_tab("/districts/{town.old_town}")
    expect tab.is_visible("Only this district's officers and the organizers can see that.")
  })
}

test "the history keeps the times that were accepted, whatever the plan becomes" {
  play(() => {
    town = planned_town()
    town.accept(town.officer("hal", town.harbor), town.harbor)
    town.change_plan(race => { race.timing.waves[0].start.hour = 7 })
    tab = town.olga.open_tab("/districts/{town.harbor}")
    tab.click(css("summary", text: "The times, on Sunday, May 2, 2027"))
    expect tab.texts(css("details li")) == ["Quay (4.1 km), 09:06–09:52"]
    expect tab.texts(css(".summary"))[0] == "olga changed the plan. The district is asked again."
  })
}

test "a long history is read a page at a time, with each entry once, while more are written" {
  play(() => {
    // The plan's own entry is the oldest, so these fill two pages, or run one over.
    (town, count) = (planned_town(), each(99, 100))
    for number in 0..count {
      town.olga.send(Server.history.write(town.harbor, "{number}"))
    }

    tab = town.olga.open_tab("/districts/{town.harbor}")
    var messages = tab.texts(css("blockquote")), pages = 1
    while tab.is_visible("Older entries") {
      tab.click("Older entries")
      town.olga.send(Server.history.write(town.harbor, "Meanwhile"))
      wait(15s)
      messages.append(tab.texts(css("blockquote")))
      pages += 1
    }

    expect messages == List.filled_by(count, i => "{count - 1 - i}")
    expect pages == (if count == 99 { 2 } else { 3 })
      and tab.has_text(css(".history"), "changed the plan")

    tab.type("Message", "Read it all.")
    tab.click("Send")
    expect tab.texts(css("blockquote"))[0] == "Read it all."
  })
}

test "a mailed link leads through the sign-in to the district" {
  play(() => {
    town = planned_town()
    _ = town.officer("hal", town.harbor)
    tab = open_tab(each("/districts/{town.harbor}", "/sign-in"))
    sign_in_by_form(tab, "hal", "a-password")
    expect tab.address() == "/districts/{town.harbor}" and tab.is_visible("Accept these closures")
  })
}

test "once race day has passed, every screen says so and there's nothing to press" {
  play(() => {
    town = planned_town()
    hal = town.officer("hal", town.harbor)
    town.change_plan(race => { race.timing.date.month = 3 })
    wait(60h)
    tab = hal.open_tab(each("/", "/overview", "/schedule"))
    expect tab.has_text(css(".alert"), "Race day has passed")
    expect not tab.is_visible("Accept these closures")
  })
}
