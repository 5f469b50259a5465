import test_tabs { BrowserTab, becomes_true, css }
import server/scenarios
import ./account { signed_in }
import ./helpers { agreed_town, planned_town }
import ./main { play }
import ./people { invited }
import ./districts

with scenarios, test_tabs

// Where a kind of bar is drawn on the chart's nth line.
fn drawn(tab: BrowserTab, line: Int, kind: Str) -> Text {
  tab.attribute(css(".chart li:nth-child({line}) .{kind}"), "style") else ""
}

test "the overview charts each closure, and counts only the districts on the course" {
  play(() => {
    town = planned_town()
    _ = town.olga.send(Server.districts.add("Hills"))
    town.accept(town.officer("hal", town.harbor), town.harbor)
    tab = town.olga.open_tab("/")

    expect tab.texts(css(".stats dd")) == ["1 of 2", "10 km", "09:00", "10:20"]
    expect tab.texts(css(".tiles .badge")) == ["Awaiting answer", "Agreed"]
    expect tab.texts(css(".tiles small")) == ["No officer yet", "hal"]
    expect tab.texts(css(".street span")) == ["High St", "Quay", "Mill Lane"]
    expect tab.texts(css(".street small")) == ["km 0–2.3", "km 2.3–6.4", "km 6.4–10"]
    expect tab.texts(css(".hours")) == ["09:00–09:19", "09:06–09:52", "09:19–10:20"]
    expect tab.texts(css(".chart .badge")) == ["Awaiting answer", "Agreed", "Awaiting answer"]
  })
}

test "the chart shows which part of a closure was accepted, as the plan changes" {
  play(() => {
    town = planned_town()
    hal = town.officer("hal", town.harbor)
    town.accept(hal, town.harbor)
    tab = hal.open_tab("/overview")
    town.change_plan(race => {
      race.timing.waves[0].slowest = helpers.pace(560)
      race.course[2].length = 2.1
    })

    expect becomes_true(15s, () => tab.texts(css(".tiles .badge"))[1] == "Asked again")

    // The axis has 80 minutes. Quay is wanted from minute 6 to 60, and was accepted until 52.
    ticks = tab.texts(css(".tick"))
    expect ticks.size == 9 and ticks[0] == "09:00" and ticks[8] == "10:20"
    expect drawn(tab, 2, "wanted") == "left: 7.5%; width: 67.5%;"
    expect drawn(tab, 2, "granted") == "left: 7.5%; width: 57.5%;"
    expect tab.count(css(".span.granted")) == 1
  })
}

test "an objection's reason is on the overview for organizers, but not for other districts" {
  play(() => {
    town = planned_town()
    hal = town.officer("hal", town.harbor)
    for reason in ["No.", "The ferry docks at nine."] { town.object(hal, town.harbor, reason) }
    expect town.olga.open_tab("/overview").texts(css("q")) == ["The ferry docks at nine."]

    tab = town.officer("otto", town.old_town).open_tab("/overview")
    expect tab.count(css("q")) == 0 and tab.count(css(".span.refused")) == 1
    expect tab.texts(css(".tiles a")) == ["Old Town"]
  })
}

test "the overview says when there's no course, and refuses an officer who has no district" {
  play(() => {
    expect signed_in("admin").open_tab("/").is_visible("Plan the race")
    expect invited("ann").0
      .open_tab("/overview")
      .has_text(css("h1"), "Ask an organizer to appoint you.")
  })
}

test "the chart shows the accepted time that a smaller closure leaves unused" {
  play(() => {
    (town, _, _) = agreed_town()
    town.change_plan(race => { race.timing.waves[0].slowest = helpers.pace(420) })
    tab = town.olga.open_tab("/overview")
    expect tab.is_visible("Every district has agreed, and the whole schedule is public.")

    // Mill Lane was accepted from minute 19 to 80, and is now needed until 70.
    expect drawn(tab, 3, "spare") == "left: 23.75%; width: 76.25%;"
    expect drawn(tab, 3, "granted") == "left: 23.75%; width: 63.75%;"
    expect tab.texts(css("figcaption span")) == ["Accepted", "Accepted, but not needed now"]
  })
}

test "what was accepted for another day isn't drawn" {
  play(() => {
    town = planned_town()
    town.accept(town.officer("hal", town.harbor), town.harbor)
    town.change_plan(race => { race.timing.date.day = 9 })
    tab = town.olga.open_tab("/overview")
    expect tab.texts(css("figcaption span")) == ["Not accepted yet"]
    expect drawn(tab, 2, "wanted") == "left: 7.5%; width: 57.5%;"
  })
}

test "no part of a street that's longer than was accepted is drawn as accepted" {
  play(() => {
    town = planned_town()
    town.accept(town.officer("hal", town.harbor), town.harbor)
    town.change_plan(race => { race.course[1].length = each(4.101, 5.2) })
    expect town.olga.open_tab("/overview").texts(css("figcaption span")) == ["Not accepted yet"]
  })
}

test "barrier time is drawn apart from the runners' time, over what's accepted" {
  play(() => {
    town = planned_town()
    hal = town.officer("hal", town.harbor)
    town.accept(hal, town.harbor)
    town.change_plan(race => { (race.course[1].set_up, race.course[1].clearing) = (4, 8) })

    // The axis has 80 minutes. Runners are on Quay from minute 6 to 52, which is what was accepted.
    tab = if each(true, false) { hal.open_tab("/overview") } else { town.olga.open_tab("/plan") }
    expect drawn(tab, 2, "wanted") == "left: 2.5%; width: 72.5%;"
    expect drawn(tab, 2, "granted") == "left: 7.5%; width: 57.5%;"
    expect drawn(tab, 2, "barrier:not(:last-child)") == "left: 2.5%; width: 5%;"
    expect drawn(tab, 2, "barrier:last-child") == "left: 65%; width: 10%;"
    expect tab.count(css(".span.barrier")) == 2
    expect tab.texts(css("figcaption span"))
      == ["Accepted", "Not accepted yet", "Runners", "Set-up and clearing"]
    expect hal.open_tab("/").count(css(".span.barrier")) == 2

    town.accept(hal, town.harbor)
    visitor = test_tabs.open_tab("/")
    expect visitor.texts(css(".hours")) == ["09:02–10:00"] and visitor.count(css(".barrier")) == 0
  })
}
