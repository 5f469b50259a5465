// An organizer's unsaved plan outlasts another organizer's save.
import test_tabs { BrowserTab, css, wait }
import server/scenarios
import ./helpers { planned_town, Town }
import ./main { play }

with scenarios, test_tabs

fn move_down(tab: BrowserTab, number: Int) {
  tab.focus("Move segment {number}")
  for key in ["enter", "arrowdown", "enter"] { tab.press(key) }
}

// It leaves Quay 4.1 km, High St 2 km and Park Road 1 km.
fn reroute(tab: BrowserTab) {
  tab.type("Length 1", "2")
  move_down(tab, 1)
  tab.click("Remove segment 3")
  tab.click("Add segment")
  tab.type("Street 3", "Park Road")
  tab.type("Length 3", "1")
}

fn segments(tab: BrowserTab) -> List<Text> {
  List.filled_by(tab.count(css(".street input")), i => {
    ["Street", "Length", "Set-up"].map(field => tab.value("{field} {i + 1}")).join("/")
  })
}

// Saving stops once, to show what the other organizer has changed.
fn save_beside_theirs(tab: BrowserTab) {
  tab.click("Save plan")
  if not tab.is_visible("The plan is saved.") { tab.click("Save plan") }
}

fn saved_segments(town: Town) -> List<Text> {
  town.saved_plan().course.map(it => "{it.street}/{it.length}/{it.set_up else 0}")
}

test "an unsaved course comes back beside another organizer's change to one of its rows" {
  play(() => {
    town = planned_town()
    tab = town.olga.open_tab("/plan")
    reroute(tab)
    tab.click("Overview")
    town.change_plan(race => { race.course[0].set_up = 5 })
    wait(20s)
    if each(true, false) { tab.click("Plan") } else { tab.visit("/plan") }

    expect segments(tab) == ["Quay/4.100/", "High St/2/5", "Park Road/1/"]
    expect saved_segments(town) == ["High St/2.300/5", "Quay/4.100/0", "Mill Lane/3.600/0"]
    tab.reload()
    expect segments(tab) == ["Quay/4.100/", "High St/2/5", "Park Road/1/"]
    save_beside_theirs(tab)
    expect saved_segments(town) == ["Quay/4.100/0", "High St/2.000/5", "Park Road/1.000/0"]
  })
}

test "an unsaved pace comes back beside another organizer's name for its wave" {
  play(() => {
    town = planned_town()
    tab = town.olga.open_tab("/plan")
    tab.type("Slowest pace 1", "8:10")
    tab.type("Length 2", "4")
    tab.hide()
    town.change_plan(race => { race.timing.waves[0].name = "All" })
    tab.reload()
    tab.show()
    expect ["Wave 1", "Slowest pace 1", "Length 2"].map(it => tab.value(it)) == ["All", "8:10", "4"]
  })
}
