import test_tabs { css }
import server/scenarios
import ./account { signed_in }
import ./districts
import ./helpers { add_segment, agreed_town, move_down, planned_town, times }
import ./main { play }

with scenarios, test_tabs

test "an organizer enters a first plan, and sees its closures as they type" {
  play(() => {
    admin = signed_in("admin")
    for name in ["Old Town", "Harbor"] { _ = admin.send(Server.districts.add(name)) }
    tab = admin.open_tab("/plan")
    tab.type("Name", "Night Run")
    expect ["Set-up time", "Clearing time", "Minutes to cross 1"].all(it => tab.value(it) == "0")
    tab.type("Race day", "2027-05-02")
    tab.type("Start time 1", "23:15")
    tab.type("Fastest pace 1", "3:10")
    tab.type("Slowest pace 1", "7:30")
    add_segment(tab, 1, "High St", "2.5")
    add_segment(tab, 2, "Quay", "4")
    tab.type("District 2", "Harbor")

    // At 2.5 km the two runners have taken 7:55 and 18:45. The last takes 48:45 over 6.5 km.
    expected: List<Text> = ["23:15–23:34", "23:22–00:04 (May 3)"]
    expect times(tab) == expected
    expect tab.texts(css(".facts dd")) == ["6.5 km", "00:04 (May 3)"]
    expect tab.is_visible("That's 35.695 km short of a marathon.")
    tab.click("Save plan")
    expect tab.is_visible("The plan is saved.")
    expect times(admin.open_tab("/plan", browser: "phone")) == expected
  })
}

test "segments are moved and removed, and changes can be discarded" {
  play(() => {
    town = planned_town()
    tab = town.olga.open_tab("/plan")
    tab.type("Length 2", "")
    expect times(tab).filter(it => it != "") == ["09:00–09:19"]
    tab.click("Remove segment 1")
    tab.click("Discard changes")
    expect tab.value("Street 1") == "High St"

    tab.click("Remove segment 1")
    move_down(tab, 1)
    tab.click("Save plan")
    expect town.saved_plan().course.map(it => Text(it.street)) == ["Mill Lane", "Quay"]
    expect times(tab) == ["09:00–09:29", "09:10–10:02"]
  })
}

test "a course that's being typed is still there after a visit to another screen, or a reload" {
  play(() => {
    town = planned_town()
    tab = town.olga.open_tab("/plan")
    tab.click("Remove segment 1")
    add_segment(tab, 3, "Park Rd", "2")
    tab.type("District 3", "Harbor")
    if each(true, false) {
      tab.click("Districts")
      tab.type("New district", "Hills")
      tab.click("Add district")
      tab.click("Plan")
    } else {
      tab.reload()
    }

    tab.click("Save plan")
    course = town.saved_plan().course
    expect course.map(it => Text(it.street)) == ["Quay", "Mill Lane", "Park Rd"]
    expect course[2].length == 2 and course[2].district_id == town.harbor
  })
}

test "a first plan that's being typed is still there after a reload" {
  play(() => {
    admin = signed_in("admin")
    _ = admin.send(Server.districts.add("Harbor"))
    tab = admin.open_tab("/plan")
    tab.type("Name", "Night Run")
    tab.type("Fastest pace 1", "3:10")
    add_segment(tab, 1, "Quay", "4")
    tab.reload()
    expect ["Name", "Wave 1", "Fastest pace 1", "Street 1", "Length 1"].map(
      field => tab.value(field)
    ) == ["Night Run", "Everyone", "3:10", "Quay", "4"]
    expect tab.count(css(".wave")) == 1
  })
}

test "a mistake in the plan is explained, and isn't saved" {
  play(() => {
    town = planned_town()
    before = town.saved_plan()
    tab = town.olga.open_tab("/plan")
    (field, text, message) = each(
      ("Fastest pace 1", "8:01", "The fastest pace can't be slower than the slowest."),
      ("Slowest pace 1", "8.5", "This must be minutes and seconds, from 1:00 to 59:59."),
      ("Wave 1", " ", "Enter a name of up to 40 characters."),
      (
        "Wave 1",
        "Everyone who hopes to finish by lunchtime",
        "Enter a name of up to 40 characters.",
      ),
      ("Minutes to cross 1", "121", "Enter whole minutes from 0 to 120."),
      ("Minutes to cross 1", "-1", "Enter whole minutes from 0 to 120."),
      ("Length 2", "0", "Enter a length from 0.001 to 100 km."),
      ("Race day", "2027-02-01", "That race day has passed. Choose one that's still to come."),
    )
    tab.type(field, text)
    tab.click("Save plan")
    expect tab.is_visible(message) and tab.value(field) == text
    expect town.saved_plan() == before
  })
}

test "a race day after 2999 is refused, and one on that year's last night has its days" {
  play(() => {
    town = planned_town()
    (before, tab) = (town.saved_plan(), town.olga.open_tab("/plan"))
    tab.type("Start time 1", "23:30")
    for day in ["9999-12-31", "3000-01-01"] {
      tab.type("Race day", day)
      expect tab.count(css(".facts dd")) == 0 and times(tab).all(it => it == "")
      tab.click("Save plan")
      expect tab.is_visible("Choose a race day in 2999 or earlier.")
      expect town.saved_plan() == before
    }

    tab.type("Race day", "2999-12-31")
    expect tab.texts(css(".facts dd")) == ["10 km", "00:50 (Jan 1, 3000)"]
    tab.click("Save plan")
    expect town.olga.open_tab("/overview").is_visible("00:50 (Jan 1, 3000)")
  })
}

test "two organizers who edit different segments don't undo each other" {
  play(() => {
    town = planned_town()
    tab = signed_in("admin").open_tab("/plan")
    tab.type("Length 1", "3")
    town.change_plan(race => { race.course[2].street = "Mill Road" })

    // The first press is stopped, so that they can see what the other has changed.
    tab.click("Save plan")
    tab.click("Save plan")
    course = town.saved_plan().course
    expect course[0].length == 3 and course[2].street == "Mill Road"
  })
}

test "an organizer sees who a change would ask again before saving it" {
  play(() => {
    (town, _, _) = agreed_town()
    (tab, outcomes) = (town.olga.open_tab("/plan"), css(".effects .badge"))
    expect tab.texts(outcomes) == ["Agreed", "Agreed"]

    tab.type("Street 2", "Quay ")
    tab.type("Slowest pace 1", "7:30")
    expect tab.is_visible("Saving this asks nobody for a new answer.")
    expect tab.texts(css(".hours")) == ["09:00–09:18", "09:06–09:48", "09:19–10:15"]

    tab.type("Length 3", "4.5")
    expect tab.is_visible("Saving this asks Old Town for an answer.")
    expect tab.texts(outcomes) == ["Will be asked again", "Stays agreed"]
    expect town.standings() == [:agreed, :agreed]
    tab.click("Save plan")
    expect tab.texts(outcomes) == ["Asked again", "Agreed"]
    expect town.standings() == [:asked_again, :agreed]

    tab.type("District 2", "Old Town")
    expect tab.texts(outcomes) == ["Awaiting answer", "Leaves the course"]
  })
}

test "the preview says whether an objection stands, ends or comes back" {
  play(() => {
    (town, hal, _) = agreed_town()
    town.change_plan(race => { race.course[1].clearing = 5 })
    town.object(hal, town.harbor, "The ferry docks at ten.")
    (tab, outcomes) = (town.olga.open_tab("/plan"), css(".effects .badge"))
    tab.type("Name", "Bay Run")
    expect tab.texts(outcomes) == ["Stays agreed", "Still objects"]
    tab.type("Clearing 2", "")
    expect tab.texts(outcomes) == ["Stays agreed", "Agreed again"]

    tab.click("Save plan")
    tab.type("Clearing 2", "5")
    expect tab.texts(outcomes) == ["Stays agreed", "Objected before"]
    expect tab.is_visible("Saving this asks nobody for a new answer.")
  })
}

test "the summary says how far over a marathon the course is, and nothing if it's exact" {
  play(() => {
    tab = agreed_town().0.olga.open_tab("/plan")
    tab.type("Length 3", "36")
    expect tab.texts(css(".facts dd")) == ["42.4 km", "14:40"]
    expect tab.is_visible("That's 0.205 km over a marathon.")

    tab.type("Length 3", "35.795")
    expect tab.texts(css(".facts dd")) == ["42.195 km", "14:38"]
    expect not tab.has_text(css("aside"), "over") and not tab.has_text(css("aside"), "short of")
  })
}
