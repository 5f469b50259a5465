// Follows "A first race" in README.md, step by step, so change the two together.
import test_tabs { BrowserTab, css, open_tab }
import server/scenarios { checkpoint }
import ./account { mailed_code, sign_in_by_form }
import ./helpers { add_segment, listed, mail_counts, times, visit }
import ./main { play }

with scenarios, test_tabs

fn enter_the_plan(office: BrowserTab) {
  office.click("Districts")
  for name in ["Old Town", "Harbor"] {
    office.type("New district", name)
    office.click("Add district")
  }

  office.click("Plan")
  office.type("Name", "Bay Run")
  office.type("Race day", "2027-05-02")
  office.type("Start time 1", "09:00")
  office.type("Fastest pace 1", "3:00")
  office.type("Slowest pace 1", "8:00")
  for i, (street, length, district) in [
    ("High St", "2.3", "Old Town"),
    ("Quay", "4.1", "Harbor"),
    ("Mill Lane", "3.6", "Old Town"),
  ] {
    add_segment(office, i + 1, street, length)
    office.type("District {i + 1}", district)
  }
}

// Returns the officer's own tab.
fn invite_and_accept(office: BrowserTab, district: Str, name: Str) -> BrowserTab {
  since = checkpoint()
  office.click("Districts")
  office.click(district)
  office.click("Add an officer")
  office.type("Their name", name)
  office.type("Their email", "{name}@example.com")
  office.click("Invite")

  tab = open_tab("/reset#{mailed_code(name, since)}", browser: "private")
  tab.type("Password", "a-long-password")
  tab.click("Set password")
  tab.click("Sign in with it")
  sign_in_by_form(tab, name, "a-long-password")
  tab.click("Accept these closures")
  tab
}

test "README.md's first race goes as it says" {
  set_time_limit(2m)
  play(() => {
    office = open_tab("/")
    office.click("Sign in")
    sign_in_by_form(office, "admin", "a-password")
    enter_the_plan(office)
    expect times(office) == ["09:00–09:19", "09:06–09:52", "09:19–10:20"]
    office.click("Save plan")

    invite_and_accept(office, "Harbor", "hal").close()
    otto = invite_and_accept(office, "Old Town", "otto")
    expect visit().is_visible("Every district has agreed. These are all the closures.")
    expect listed(visit()) == ["High St 09:00–09:19", "Quay 09:06–09:52", "Mill Lane 09:19–10:20"]

    since = checkpoint()
    office.click("Plan")
    office.type("Slowest pace 1", "7:30")
    expect office.is_visible("Saving this asks nobody for a new answer.")
    office.click("Save plan")
    expect listed(visit()) == ["High St 09:00–09:18", "Quay 09:06–09:48", "Mill Lane 09:19–10:15"]
    expect mail_counts(since) == [0, 0]

    office.type("Length 3", "4.5")
    expect times(office)[2] == "09:19–10:22"
    expect office.is_visible("Saving this asks Old Town for an answer.")
    office.click("Save plan")
    expect mail_counts(since) == [1, 0]
    otto.reload()
    expect otto.texts(css(".growth td:last-child")) == ["0.9 km longer, reopens 2 min later"]
    expect listed(visit()) == ["High St 09:00–09:18", "Quay 09:06–09:48"]
    expect visit().texts(css(".district")) == ["Old Town More to come", "Harbor"]

    otto.click("Accept these closures")
    expect listed(visit())[2] == "Mill Lane 09:19–10:22"
  })
}
