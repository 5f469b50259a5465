// Where the course uses a street more than once, a district consents to how much of it is closed at
// each minute.
import test_tabs { css }
import server/scenarios { checkpoint, TestClient }
import ../share/plan { Course, Segment }
import ./helpers { listed, mail_counts, planned_town, segment, Town, visit }
import ./main { play }

with scenarios, test_tabs

// High St is closed 09:00–10:03 and 10:51–14:38, and Quay 09:00–13:58.
fn out_and_back(town: Town) -> Course {
  [
    Segment { ..segment("High St", 0.3, town.old_town, id: 1), clearing: 60 },
    segment("Quay", 36.895, town.harbor, id: 2),
    segment("High St", 5, town.old_town, id: 3),
  ]
}

// The town once Hal and Otto have accepted that course, and no other.
fn agreed_out_and_back() -> (Town, TestClient, TestClient) {
  town = planned_town()
  town.change_plan(race => { race.course = out_and_back(town) })
  town.agreed()
}

test "swapping the lengths of a street's two segments asks its district again" {
  play(() => {
    (town, hal, otto) = agreed_out_and_back()
    (since, office) = (checkpoint(), town.olga.open_tab("/plan"))
    office.type("Length 1", "5")
    office.type("Clearing 1", "")
    office.type("Length 3", "0.3")
    expect office.texts(css(".effects .badge")) == ["Will be asked again", "Will be asked again"]
    office.click("Save plan")
    expect mail_counts(since) == [1, 1]
    expect otto.open_tab("/").texts(css(".growth td"))
      == ["High St", "0.3 km, 09:00–10:03", "5 km, 09:00–09:40", "4.7 km longer"]

    town.accept(hal, town.harbor)
    expect listed(visit()) == ["Quay 09:15–14:36", "High St 11:05–14:38"]
    expect visit().has_text(css(".alert"), "are planned in Old Town,")
    town.accept(otto, town.old_town)
    expect listed(visit()) == ["High St 09:00–09:40", "Quay 09:15–14:36", "High St 11:05–14:38"]

    since_agreed = checkpoint()
    town.change_plan(race => { race.course = out_and_back(town) })
    expect town.standings() == [:agreed, :agreed] and mail_counts(since_agreed) == [0, 0]
  })
}

test "a street's segments that are closed at the same minute add up" {
  play(() => {
    ((town, _, otto), since) = (agreed_out_and_back(), checkpoint())
    town.change_plan(race => {
      race.course[2].length = 2
      race.course.push(segment("High St", 3, town.old_town, id: 4))
    })

    expect listed(visit())[2..] == ["High St 10:51–14:14", "High St 10:57–14:38"]
    expect town.standings() == [:agreed, :agreed] and mail_counts(since) == [0, 0]

    town.change_plan(race => {
      race.course = [
        segment("High St", 0.3, town.old_town, id: 1),
        segment("High St", 0.3, town.old_town, id: 5),
        segment("Quay", 36.595, town.harbor, id: 2),
        segment("High St", 4.7, town.old_town, id: 3),
      ]
    })

    expect town.standings() == [:asked_again, :agreed] and mail_counts(since) == [1, 0]
    expect listed(visit()) == ["Quay 09:01–13:58", "High St 10:51–14:36"]
    expect otto.open_tab("/").texts(css(".growth td")) == [
      "High St", "0.3 km, 09:00–10:03", "0.6 km, 09:00–09:03", "0.3 km longer", "High St",
      "0.3 km, 09:00–10:03", "0.6 km, 09:00–09:05", "0.3 km longer",
    ]
  })
}

test "a segment that has grown isn't drawn as accepted, and its officer is told even if it's later" {
  play(() => {
    (town, _, otto) = agreed_out_and_back()
    (clearing, times, change) = each(
      (23, "09:00–10:03", "4.7 km longer"),
      (24, "09:00–10:04", "4.7 km longer, reopens 1 min later"),
    )

    town.change_plan(race => {
      (race.course[0].length, race.course[2].length) = (5, 0.3)
      race.course[0].clearing = clearing
    })

    tab = otto.open_tab("/")
    expect tab.texts(css(".growth td"))
      == ["High St", "0.3 km, 09:00–10:03", "5 km, {times}", change]
    expect [1, 2].map(row => tab.count(css(".chart li:nth-child({row}) .granted"))) == [0, 1]
  })
}

test "two segments that are made one again aren't called longer" {
  play(() => {
    town = planned_town()
    town.change_plan(race => {
      race.course[2].length = 2
      race.course.push(segment("Mill Lane", 1.6, town.old_town, id: 4))
    })

    otto = town.officer("otto", town.old_town)
    town.accept(otto, town.old_town)
    town.change_plan(race => {
      race.course.truncate(3)
      race.course[2].length = 3.6
    })

    expect otto.open_tab("/").texts(css(".growth td"))
      == ["Mill Lane", "09:25–10:20", "09:19–10:20", "Closes 6 min earlier"]
  })
}
