// A race that starts in waves.
import test_tabs { BrowserTab, css, wait }
import server/scenarios { checkpoint }
import ./account { signed_in }
import ./helpers { agreed_town, mail_counts, planned_town, times, wave }
import ./main { play }

with scenarios, test_tabs

fn add_wave(tab: BrowserTab, name: Str, start: Str, fastest: Str, slowest: Str) {
  tab.click("Add wave")
  number = tab.count(css(".wave"))
  tab.type("Wave {number}", name)
  tab.type("Start time {number}", start)
  tab.type("Fastest pace {number}", fastest)
  tab.type("Slowest pace {number}", slowest)
}

test "a wave that overtakes asks only the district that it's first into" {
  play(() => {
    (town, _, otto) = agreed_town()
    (since, tab) = (checkpoint(), town.olga.open_tab("/plan"))
    add_wave(tab, "Wheelchairs", "09:04", "2:00", "4:00")
    expect times(tab) == ["09:00–09:19", "09:06–09:52", "09:16–10:20"]
    expect tab.texts(css(".effects .badge")) == ["Will be asked again", "Stays agreed"]
    tab.click("Save plan")
    expect mail_counts(since) == [1, 0]
    expect otto.open_tab("/").texts(css(".runners small")) == [
      "First runner in at 09:00 · Everyone",
      "Last out at 09:19 · Everyone",
      "First runner in at 09:16 · Wheelchairs",
      "Last out at 10:20 · Everyone",
    ]

    tab.click("Remove wave 2")
    tab.click("Save plan")
    expect town.standings() == [:agreed, :agreed] and mail_counts(since) == [1, 0]
  })
}

test "the minutes to cross the line keep streets closed until the wave has caught up" {
  play(() => {
    (town, _, otto) = agreed_town()
    (since, tab) = (checkpoint(), town.olga.open_tab("/plan"))
    add_wave(tab, "Charity", "09:10", "4:00", "6:00")
    tab.type("Minutes to cross 2", "2")
    expect times(tab) == ["09:00–09:26", "09:06–09:52", "09:19–10:20"]
    tab.click("Save plan")
    expect mail_counts(since) == [1, 0]
    expect otto.open_tab("/").texts(css(".runners small"))[1] == "Last out at 09:26 · Charity"

    tab.type("Minutes to cross 2", "4")
    expect times(tab) == ["09:00–09:28", "09:06–09:53", "09:19–10:20"]
    tab.click("Save plan")
    expect town.standings() == [:asked_again, :asked_again] and mail_counts(since) == [1, 1]
  })
}

test "a wave that moves no closure is no change for any district" {
  play(() => {
    (town, hal, _) = agreed_town()
    town.object(hal, town.harbor, "The ferry docks at nine.")
    (hals_tab, since, histories) = (hal.open_tab("/"), checkpoint(), town.histories())
    tab = town.olga.open_tab("/plan")
    add_wave(tab, "Club", "09:02", "3:30", "6:00")
    expect times(tab) == ["09:00–09:19", "09:06–09:52", "09:19–10:20"]
    tab.click("Save plan")
    expect town.saved_plan().timing.waves.size == 2
    expect mail_counts(since) == [0, 0] and town.histories() == histories
    expect town.standings() == [:agreed, :objected]

    hals_tab.click("Accept these closures")
    expect town.standings() == [:agreed, :agreed]
  })
}

test "a street stays closed between waves, and two organizers can each edit one" {
  play(() => {
    (town, _, _) = agreed_town()
    first = town.olga.open_tab("/plan")
    add_wave(first, "Afternoon", "14:00", "3:00", "8:00")
    expect times(first) == ["09:00–14:19", "09:06–14:52", "09:19–15:20"]
    first.click("Save plan")

    second = signed_in("admin").open_tab("/plan")
    second.type("Start time 2", "14:30")
    first.type("Start time 1", "08:50")
    first.click("Save plan")
    wait(each(0s, 30s))

    // The first press is stopped, so that they can see what the other has changed.
    second.click("Save plan")
    second.click("Save plan")
    expect times(town.olga.open_tab("/plan", browser: "phone"))[0] == "08:50–14:49"
  })
}

test "an edit stays with its wave when another organizer removes one and adds one" {
  play(() => {
    town = planned_town()
    town.change_plan(race => race.timing.waves.push(wave("Afternoon", "14:00", 180, 480)))
    tab = signed_in("admin").open_tab("/plan")
    tab.type("Start time 2", "14:30")
    town.change_plan(race => {
      race.timing.waves = [copy race.timing.waves[1], wave("Evening", "18:00", 180, 480, id: 2)]
    })

    tab.click("Save plan")
    tab.click("Save plan")
    expect town.saved_plan().timing.waves
      == [wave("Afternoon", "14:30", 180, 480), wave("Evening", "18:00", 180, 480, id: 2)]
  })
}

test "a wave that's being typed is still there after a reload" {
  play(() => {
    town = planned_town()
    tab = town.olga.open_tab("/plan")
    add_wave(tab, "Afternoon", "14:00", "3:00", "8:00")
    tab.click("Remove wave 1")
    tab.reload()
    expect times(tab) == ["14:00–14:19", "14:06–14:52", "14:19–15:20"]
  })
}

test "a plan with no waves, or with 21, is refused" {
  play(() => {
    (town, is_full) = (planned_town(), each(false, true))
    if is_full {
      town.change_plan(race => {
        race.timing.waves = List.filled_by(20, id => wave("Wave", "09:00", 180, 480, id: id))
      })
    }

    (before, tab) = (town.saved_plan(), town.olga.open_tab("/plan"))
    if is_full {
      add_wave(tab, "Late", "10:00", "3:00", "8:00")
    } else {
      tab.click("Remove wave 1")
    }

    tab.click("Save plan")
    expect tab.is_visible("A plan needs 1 to 20 waves.") and town.saved_plan() == before
  })
}

test "an officer sees the waves as they're listed, and the earliest start" {
  play(() => {
    (town, hal, _) = agreed_town()
    town.change_plan(race => {
      race.timing.waves[0].minutes_to_cross = 15
      race.timing.waves.push(wave("Wheelchairs", "08:50", 120, 240))
    })

    tab = hal.open_tab("/")
    for link in ["My district", "Overview"] {
      tab.click(link)
      expect tab.texts(css(".wave-list td")).chunks(4).map(row => row.join(", "))
        == ["Everyone, 09:00, 15 min, 3:00 to 8:00", "Wheelchairs, 08:50, 0 min, 2:00 to 4:00"]
    }

    expect tab.texts(css(".stats dd"))[2] == "08:50"
    expect tab.is_visible("Sunday, May 2, 2027 · paces from 2:00 to 8:00 per km")
  })
}
