// A district consents to a length of each street, as well as to its times. These are the cases that
// are worked out by hand, and street_lengths_model.tests draws others.
import calls { Seen }
import test_tabs { css }
import server/scenarios { checkpoint, TestClient }
import ../share/plan { Course, Segment }
import ./answers
import ./helpers {
  agreed_town, listed, mail_counts, mails_to, pace, planned_town, segment, Town, visit,
}
import ./history
import ./main { play }

with scenarios, test_tabs

// Quay is then closed 09:06–09:51, which is within the times that Harbor accepted.
fn lengthen_quay(town: Town) {
  town.change_plan(race => {
    race.course[1].length = 6.5
    race.timing.waves[0].slowest = pace(345)
  })
}

test "a longer street asks its district again, though it's closed for less time" {
  play(() => {
    (town, hal, _) = agreed_town()
    (first_plan, since, office) = (town.saved_plan(), checkpoint(), town.olga.open_tab("/plan"))
    office.type("Length 2", "6.5")
    office.type("Slowest pace 1", "5:45")
    expect office.texts(css(".hours"))[1] == "09:06–09:51"
    expect office.is_visible("Saving this asks Harbor for an answer.")
    expect office.texts(css(".effects .badge")) == ["Stays agreed", "Will be asked again"]

    office.click("Save plan")
    expect town.standings() == [:agreed, :asked_again]
    expect mail_counts(since) == [0, 1]
    expect hal.open_tab("/").texts(css(".growth td"))
      == ["Quay", "4.1 km, 09:06–09:52", "6.5 km, 09:06–09:51", "2.4 km longer"]
    expect visit().texts(css(".street span")) == ["High St", "Mill Lane"]

    since_asked = checkpoint()
    town.change_plan(race => { race = first_plan })
    expect town.standings() == [:agreed, :agreed]
    expect mail_counts(since_asked) == [0, 0]
  })
}

test "a second segment makes its street longer" {
  play(() => {
    (town, hal, _) = agreed_town()
    town.change_plan(race => {
      race.timing.waves[0].slowest = pace(345)
      race.course.insert(2, segment("Quay", 2.4, town.harbor, id: 4))
    })

    expect hal.open_tab("/").texts(css(".hours")) == ["09:06–09:37", "09:19–09:51"]
    expect town.standings() == [:agreed, :asked_again]
  })
}

test "splitting a street asks nobody" {
  play(() => {
    ((town, hal, _), since) = (agreed_town(), checkpoint())
    town.change_plan(race => {
      race.course[1].length = 2
      race.course.insert(2, segment("Quay", 2.1, town.harbor, id: 4))
    })

    expect hal.open_tab("/").texts(css(".hours")) == ["09:06–09:35", "09:12–09:52"]
    expect town.standings() == [:agreed, :agreed]
    expect mail_counts(since) == [0, 0]
  })
}

test "one acceptance's times and another's length don't add up" {
  play(() => {
    (town, hal, _) = agreed_town()
    lengthen_quay(town)
    town.accept(hal, town.harbor)
    expect town.standings() == [:agreed, :agreed]

    town.change_plan(race => { race.timing.waves[0].slowest = pace(351) })
    expect hal.open_tab("/").texts(css(".growth td"))
      == ["Quay", "09:06–09:51", "09:06–09:52", "Reopens 1 min later"]
    expect town.standings() == [:agreed, :asked_again]
  })
}

test "a screen that showed another length is too old to answer from" {
  play(() => {
    (town, hal, _) = agreed_town()
    town.change_plan(race => { race.course[1].length = 4.15 })
    expect town.question(town.harbor).standing is :asked_again
    (tab, seen) = (hal.open_tab("/"), Seen.of(town.question(town.harbor)))
    expect tab.texts(css(".hours")) == ["09:06–09:52"]

    tab.hide()
    town.change_plan(race => { race.course[1].length = 4.2 })
    expect hal.send(Server.answers.accept(seen)) fails e and e.message.contains("Look again")
    tab.show()
    tab.click("Accept these closures")
    expect tab.has_text(css("body"), "has changed since you opened it")
    expect tab.texts(css(".hours")) == ["09:06–09:52"]
    expect town.question(town.harbor).standing is :asked_again
  })
}

test "a change of length alone is in the history, and an objection doesn't stand through it" {
  play(() => {
    (town, hal, _) = agreed_town()
    town.object(hal, town.harbor, "The quay has started to sink.")
    since = checkpoint()
    town.change_plan(race => { race.course[1].length = each(4.099, 4.101) })
    expect town.question(town.harbor).standing is :asked_again and mails_to("hal", since).size == 1
    expect hal.send(Server.history.of_district(town.harbor)).entries[0].event
      is :replanned(:asked_again)

    town.change_plan(race => { race.course[1].length = 4.1 })
    expect town.question(town.harbor).standing is :objected
  })
}

test "an objection doesn't stand while a meter has moved between a street's segments" {
  play(() => {
    (town, hal, _) = agreed_town()
    town.change_plan(race => {
      race.course[1].length = 2
      race.course.insert(2, segment("Quay", 2.1, town.harbor, id: 4))
    })

    halves: List<Text> = ["09:06–09:35", "09:12–09:52"]
    expect hal.open_tab("/").texts(css(".hours")) == halves
    town.object(hal, town.harbor, "The quay has started to sink.")

    since = checkpoint()
    town.change_plan(race => {
      (race.course[1].length, race.course[2].length) = (2.001, 2.099)
    })

    expect hal.open_tab("/").texts(css(".hours")) == halves
    expect town.standings() == [:agreed, :asked_again] and mail_counts(since) == [0, 1]

    town.change_plan(race => { (race.course[1].length, race.course[2].length) = (2, 2.1) })
    expect town.standings() == [:agreed, :objected] and mail_counts(since) == [0, 1]
  })
}

test "the history gives the lengths that each answer was for" {
  play(() => {
    (town, hal, _) = agreed_town()
    town.change_plan(race => race.course.insert(2, segment("Quay", 2.4, town.harbor, id: 4)))
    town.object(hal, town.harbor, "That's the whole waterfront.")
    lengthen_quay(town)

    tab = hal.open_tab("/")
    for row in [2, 4] { tab.click(css(".history > li:nth-child({row}) summary")) }
    expect tab.texts(css("details li")) == [
      "Quay (6.5 km in all), 09:06–09:52",
      "Quay (6.5 km in all), 09:19–10:11",
      "Quay (4.1 km), 09:06–09:52",
    ]
  })
}

// The rest are about a street that the course uses more than once. Its district consents to how
// much of it is closed at each minute.

// High St is closed 09:00–10:03 and 10:51–14:38, and Quay 09:00–13:58.
fn out_and_back(town: Town) -> Course {
  [
    Segment { ..segment("High St", 0.3, town.old_town, id: 1), clearing: 60 },
    segment("Quay", 36.895, town.harbor, id: 2),
    segment("High St", 5, town.old_town, id: 3),
  ]
}

// The town once Hal and Otto have accepted that course, and no other.
fn agreed_out_and_back() -> (Town, TestClient, TestClient) {
  town = planned_town()
  town.change_plan(race => { race.course = out_and_back(town) })
  town.agreed()
}

test "swapping the lengths of a street's two segments asks its district again" {
  play(() => {
    (town, hal, otto) = agreed_out_and_back()
    (since, office) = (checkpoint(), town.olga.open_tab("/plan"))
    office.type("Length 1", "5")
    office.type("Clearing 1", "")
    office.type("Length 3", "0.3")
    expect office.texts(css(".effects .badge")) == ["Will be asked again", "Will be asked again"]
    office.click("Save plan")
    expect mail_counts(since) == [1, 1]
    expect otto.open_tab("/").texts(css(".growth td"))
      == ["High St", "0.3 km, 09:00–10:03", "5 km, 09:00–09:40", "4.7 km longer"]

    town.accept(hal, town.harbor)
    expect listed(visit()) == ["Quay 09:15–14:36", "High St 11:05–14:38"]
    expect visit().has_text(css(".alert"), "are planned in Old Town,")
    town.accept(otto, town.old_town)
    expect listed(visit()) == ["High St 09:00–09:40", "Quay 09:15–14:36", "High St 11:05–14:38"]

    since_agreed = checkpoint()
    town.change_plan(race => { race.course = out_and_back(town) })
    expect town.standings() == [:agreed, :agreed] and mail_counts(since_agreed) == [0, 0]
  })
}

test "a street's segments that are closed at the same minute add up" {
  play(() => {
    ((town, _, otto), since) = (agreed_out_and_back(), checkpoint())
    town.change_plan(race => {
      race.course[2].length = 2
      race.course.push(segment("High St", 3, town.old_town, id: 4))
    })

    expect listed(visit())[2..] == ["High St 10:51–14:14", "High St 10:57–14:38"]
    expect town.standings() == [:agreed, :agreed] and mail_counts(since) == [0, 0]

    town.change_plan(race => {
      race.course = [
        segment("High St", 0.3, town.old_town, id: 1),
        segment("High St", 0.3, town.old_town, id: 5),
        segment("Quay", 36.595, town.harbor, id: 2),
        segment("High St", 4.7, town.old_town, id: 3),
      ]
    })

    expect town.standings() == [:asked_again, :agreed] and mail_counts(since) == [1, 0]
    expect listed(visit()) == ["Quay 09:01–13:58", "High St 10:51–14:36"]
    expect otto.open_tab("/").texts(css(".growth td")) == [
      "High St", "0.3 km, 09:00–10:03", "0.6 km, 09:00–09:03", "0.3 km longer", "High St",
      "0.3 km, 09:00–10:03", "0.6 km, 09:00–09:05", "0.3 km longer",
    ]
  })
}

test "a segment that has grown isn't drawn as accepted, and its officer is told even if it's later" {
  play(() => {
    (town, _, otto) = agreed_out_and_back()
    (clearing, times, change) = each(
      (23, "09:00–10:03", "4.7 km longer"),
      (24, "09:00–10:04", "4.7 km longer, reopens 1 min later"),
    )

    town.change_plan(race => {
      (race.course[0].length, race.course[2].length) = (5, 0.3)
      race.course[0].clearing = clearing
    })

    tab = otto.open_tab("/")
    expect tab.texts(css(".growth td"))
      == ["High St", "0.3 km, 09:00–10:03", "5 km, {times}", change]
    expect [1, 2].map(row => tab.count(css(".chart li:nth-child({row}) .granted"))) == [0, 1]
  })
}

test "two segments that are made one again aren't called longer" {
  play(() => {
    town = planned_town()
    town.change_plan(race => {
      race.course[2].length = 2
      race.course.push(segment("Mill Lane", 1.6, town.old_town, id: 4))
    })

    otto = town.officer("otto", town.old_town)
    town.accept(otto, town.old_town)
    town.change_plan(race => {
      race.course.truncate(3)
      race.course[2].length = 3.6
    })

    expect otto.open_tab("/").texts(css(".growth td"))
      == ["Mill Lane", "09:25–10:20", "09:19–10:20", "Closes 6 min earlier"]
  })
}
