// The time that crews have to put up barriers, and to clear a street.
import test_tabs { css, open_tab }
import server/scenarios { checkpoint }
import ../share/plan { Wave }
import ./helpers {
  agreed_town, mail_counts, move_down, planned_town, spreadsheet_rows, times, wave,
}
import ./main { play }

with scenarios, test_tabs

test "a district answers for its barrier time, and visitors get the whole closure" {
  play(() => {
    (town, _, otto) = agreed_town()
    (since, tab) = (checkpoint(), town.olga.open_tab("/plan"))
    tab.type("Set-up time", "20")
    tab.type("Clearing time", "10")
    tab.type("Set-up 1", "120")
    tab.type("Set-up 2", "0")
    tab.type("Clearing 2", "0")
    expected: List<Text> = ["07:00–09:29", "09:06–09:52", "08:59–10:30"]
    expect times(tab) == expected and tab.attribute("Clearing 1", "placeholder") == "10"
    expect tab.is_visible("Saving this asks Old Town for an answer.")
    tab.click("Save plan")
    expect town.standings() == [:asked_again, :agreed] and mail_counts(since) == [1, 0]
    expect otto.open_tab("/").texts(css(".runners small"))[..2]
      == ["First runner in at 09:00 · Everyone", "Last out at 09:19 · Everyone"]

    town.accept(otto, town.old_town)
    visitor = open_tab("/")
    expect visitor.texts(css(".hours")) == expected
    expect spreadsheet_rows(visitor) == [
      "High St,Old Town,0,2.3,2027-05-02 07:00,2027-05-02 09:29",
      "Quay,Harbor,2.3,6.4,2027-05-02 09:06,2027-05-02 09:52",
      "Mill Lane,Old Town,6.4,10,2027-05-02 08:59,2027-05-02 10:30",
    ]

    received = visitor.received_text()
    expect received.contains("Mill Lane") and not received.contains("Everyone")
  })
}

test "a later start that's made up for by quicker clearing asks nobody" {
  play(() => {
    (town, hal, otto) = agreed_town()
    town.change_plan(race => { (race.timing.set_up, race.timing.clearing) = (20, 10) })
    town.accept(hal, town.harbor)
    town.accept(otto, town.old_town)
    scenarios.wait(30s)
    (since, tab) = (checkpoint(), town.olga.open_tab("/plan"))
    expect times(tab) == ["08:40–09:29", "08:46–10:02", "08:59–10:30"]

    tab.type("Start time 1", "09:05")
    tab.type("Clearing time", "5")
    tab.click("Save plan")
    expect open_tab("/").texts(css(".hours")) == ["08:45–09:29", "08:51–10:02", "09:04–10:30"]
    expect town.standings() == [:agreed, :agreed] and mail_counts(since) == [0, 0]

    tab.type("Clearing time", "6")
    tab.click("Save plan")
    expect town.standings() == [:asked_again, :asked_again] and mail_counts(since) == [1, 1]
  })
}

test "a segment's own minutes move with it, and blanking them brings back the race's" {
  play(() => {
    town = planned_town()
    town.change_plan(race => {
      race.timing.set_up = 5
      race.course[0].set_up = 60
    })

    tab = town.olga.open_tab("/plan")
    tab.type("Clearing 1", "7")
    move_down(tab, 1)
    tab.click("Save plan")
    expect times(tab) == ["08:55–09:33", "08:12–09:59", "09:14–10:20"]

    tab.type("Set-up 2", "")
    tab.click("Save plan")
    high_street = copy town.saved_plan().course[1]
    expect high_street.set_up is none and high_street.clearing == 7
    expect times(tab)[1] == "09:07–09:59"
  })
}

test "the last street to reopen needn't be the last on the course" {
  play(() => {
    town = planned_town()
    town.change_plan(race => { race.course[0].clearing = 120 })
    expect town.olga.open_tab("/plan").texts(css(".facts dd")) == ["10 km", "11:19"]
    expect town.olga.open_tab("/overview").texts(css(".stats dd"))[3] == "11:19"
  })
}

test "barrier time that isn't whole minutes from 0 to 720 is refused" {
  play(() => {
    town = planned_town()
    (before, tab) = (town.saved_plan(), town.olga.open_tab("/plan"))
    field = each("Set-up time", "Clearing time", "Set-up 2", "Clearing 2")
    out_of_range = "Enter whole minutes from 0 to 720."
    for (text, message) in [
      ("-1", out_of_range),
      ("1.5", "Enter a whole number."),
      ("721", out_of_range),
    ] {
      tab.type(field, text)
      tab.click("Save plan")
      expect tab.texts(css(".field-error")) == [Text(message)]
      expect town.saved_plan() == before
    }
  })
}

test "a plan with the most waves and the most minutes is saved" {
  play(() => {
    town = planned_town()
    town.change_plan(race => {
      race.timing.waves = List.filled_by(20, id => Wave {
        ..wave("Wave", "09:00", 180, 480, id: id),
        minutes_to_cross: 120,
      })
    })

    tab = town.olga.open_tab("/plan")
    for field in ["Set-up time", "Clearing time", "Set-up 2", "Clearing 2"] {
      tab.type(field, "720")
    }

    tab.click("Save plan")
    expect town.olga.open_tab("/overview").texts(css(".hours"))
      == ["21:00 (May 1)–23:19", "21:06 (May 1)–23:52", "21:19 (May 1)–00:20 (May 3)"]
  })
}

test "a closure that begins on the day before the race says so everywhere" {
  play(() => {
    (town, hal, otto) = agreed_town()
    tab = town.olga.open_tab("/plan")
    tab.type("Start time 1", "00:10")
    tab.type("Set-up time", "30")
    expected: List<Text> = ["23:40 (May 1)–00:29", "23:46 (May 1)–01:02", "23:59 (May 1)–01:30"]
    expect times(tab) == expected
    tab.click("Save plan")
    town.accept(hal, town.harbor)
    town.accept(otto, town.old_town)

    visitor = open_tab("/")
    expect visitor.is_visible("Sunday, May 2, 2027") and visitor.texts(css(".hours")) == expected
    expect spreadsheet_rows(visitor) == [
      "High St,Old Town,0,2.3,2027-05-01 23:40,2027-05-02 00:29",
      "Quay,Harbor,2.3,6.4,2027-05-01 23:46,2027-05-02 01:02",
      "Mill Lane,Old Town,6.4,10,2027-05-01 23:59,2027-05-02 01:30",
    ]

    visitor.type("Closed at", "23:50")
    expect visitor.texts(css(".street span")) == ["High St", "Quay"]

    // The history stays as it was if the race is moved.
    town.change_plan(race => { race.timing.date.day = each(2, 1, 9) })
    ottos_tab = otto.open_tab("/")
    ottos_tab.click(
      css(".history > li:nth-child(-n+2) summary", text: "The times, on Sunday, May 2, 2027")
    )
    expect ottos_tab.texts(css("details[open] li"))
      == ["High St (2.3 km), 23:40 (May 1)–00:29", "Mill Lane (3.6 km), 23:59 (May 1)–01:30"]
  })
}

test "barrier time that reaches over midnight isn't taken for another race day" {
  play(() => {
    (town, hal, _) = agreed_town()
    town.change_plan(race => { race.timing.set_up = 720 })
    expect hal.open_tab("/").is_visible("Closes 12 h earlier")

    town.change_plan(race => {
      race.timing.waves.push(wave("Afternoon", "14:00", 180, 480))
      race.timing.clearing = 720
    })

    expect hal.open_tab("/").is_visible("Closes 12 h earlier, reopens 17 h later")
  })
}
