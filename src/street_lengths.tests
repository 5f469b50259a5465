// A district consents to a length of each street, as well as to its times.
import calls { Seen }
import test_tabs { css }
import server/scenarios { checkpoint }
import ./answers
import ./helpers { agreed_town, mail_counts, mails_to, pace, segment, Town, visit }
import ./history
import ./main { play }

with scenarios, test_tabs

// Quay is then closed 09:06–09:51, which is within the times that Harbor accepted.
fn lengthen_quay(town: Town) {
  town.change_plan(race => {
    race.course[1].length = 6.5
    race.timing.waves[0].slowest = pace(345)
  })
}

test "a longer street asks its district again, though it's closed for less time" {
  play(() => {
    (town, hal, _) = agreed_town()
    (first_plan, since, office) = (town.saved_plan(), checkpoint(), town.olga.open_tab("/plan"))
    office.type("Length 2", "6.5")
    office.type("Slowest pace 1", "5:45")
    expect office.texts(css(".hours"))[1] == "09:06–09:51"
    expect office.is_visible("Saving this asks Harbor for an answer.")
    expect office.texts(css(".effects .badge")) == ["Stays agreed", "Will be asked again"]

    office.click("Save plan")
    expect town.standings() == [:agreed, :asked_again]
    expect mail_counts(since) == [0, 1]
    expect hal.open_tab("/").texts(css(".growth td"))
      == ["Quay", "4.1 km, 09:06–09:52", "6.5 km, 09:06–09:51", "2.4 km longer"]
    expect visit().texts(css(".street span")) == ["High St", "Mill Lane"]

    since_asked = checkpoint()
    town.change_plan(race => { race = first_plan })
    expect town.standings() == [:agreed, :agreed]
    expect mail_counts(since_asked) == [0, 0]
  })
}

test "a second segment makes its street longer" {
  play(() => {
    (town, hal, _) = agreed_town()
    town.change_plan(race => {
      race.timing.waves[0].slowest = pace(345)
      race.course.insert(2, segment("Quay", 2.4, town.harbor, id: 4))
    })

    expect hal.open_tab("/").texts(css(".hours")) == ["09:06–09:37", "09:19–09:51"]
    expect town.standings() == [:agreed, :asked_again]
  })
}

test "splitting a street asks nobody" {
  play(() => {
    ((town, hal, _), since) = (agreed_town(), checkpoint())
    town.change_plan(race => {
      race.course[1].length = 2
      race.course.insert(2, segment("Quay", 2.1, town.harbor, id: 4))
    })

    expect hal.open_tab("/").texts(css(".hours")) == ["09:06–09:35", "09:12–09:52"]
    expect town.standings() == [:agreed, :agreed]
    expect mail_counts(since) == [0, 0]
  })
}

test "one acceptance's times and another's length don't add up" {
  play(() => {
    (town, hal, _) = agreed_town()
    lengthen_quay(town)
    town.accept(hal, town.harbor)
    expect town.standings() == [:agreed, :agreed]

    town.change_plan(race => { race.timing.waves[0].slowest = pace(351) })
    expect hal.open_tab("/").texts(css(".growth td"))
      == ["Quay", "09:06–09:51", "09:06–09:52", "Reopens 1 min later"]
    expect town.standings() == [:agreed, :asked_again]
  })
}

test "a screen that showed another length is too old to answer from" {
  play(() => {
    (town, hal, _) = agreed_town()
    town.change_plan(race => { race.course[1].length = 4.15 })
    expect town.question(town.harbor).standing is :asked_again
    (tab, seen) = (hal.open_tab("/"), Seen.of(town.question(town.harbor)))
    expect tab.texts(css(".hours")) == ["09:06–09:52"]

    tab.hide()
    town.change_plan(race => { race.course[1].length = 4.2 })
    expect hal.send(Server.answers.accept(seen)) fails e and e.message.contains("Look again")
    tab.show()
    tab.click("Accept these closures")
    expect tab.has_text(css("body"), "has changed since you opened it")
    expect tab.texts(css(".hours")) == ["09:06–09:52"]
    expect town.question(town.harbor).standing is :asked_again
  })
}

test "a change of length alone is in the history, and an objection doesn't stand through it" {
  play(() => {
    (town, hal, _) = agreed_town()
    town.object(hal, town.harbor, "The quay has started to sink.")
    since = checkpoint()
    town.change_plan(race => { race.course[1].length = each(4.099, 4.101) })
    expect town.question(town.harbor).standing is :asked_again and mails_to("hal", since).size == 1
    expect hal.send(Server.history.of_district(town.harbor)).entries[0].event
      is :replanned(:asked_again)

    town.change_plan(race => { race.course[1].length = 4.1 })
    expect town.question(town.harbor).standing is :objected
  })
}

test "the history gives the lengths that each answer was for" {
  play(() => {
    (town, hal, _) = agreed_town()
    town.change_plan(race => race.course.insert(2, segment("Quay", 2.4, town.harbor, id: 4)))
    town.object(hal, town.harbor, "That's the whole waterfront.")
    lengthen_quay(town)

    tab = hal.open_tab("/")
    for row in [2, 4] { tab.click(css(".history > li:nth-child({row}) summary")) }
    expect tab.texts(css("details li")) == [
      "Quay (6.5 km in all), 09:06–09:52",
      "Quay (6.5 km in all), 09:19–10:11",
      "Quay (4.1 km), 09:06–09:52",
    ]
  })
}
