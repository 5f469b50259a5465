import test_tabs { css }
import server/scenarios { anonymous }
import ./account { signed_in }
import ./helpers { planned_town }
import ./main { play }
import ./people { invited }
import ./overview

with scenarios

test "an organizer adds districts, but not two with one name" with test_tabs {
  play(() => {
    tab = signed_in("admin").open_tab("/districts")
    for name in ["Old Town", "Harbor", " old town"] {
      tab.type("New district", name)
      tab.click("Add district")
    }

    expect tab.is_visible("There's already a district with that name.")
    expect tab.texts(css(".row-link")) == ["Old Town", "Harbor"]
  })
}

test "a district that has been renamed isn't removed from a screen that's behind" {
  play(() => {
    admin = signed_in("admin")
    id = admin.send(Server.districts.add("Harbor"))
    _ = admin.send(Server.districts.rename(id, Edit.of("Harbor", "Docks")))
    expect admin.send(Server.districts.remove(Seen.of(NamedDistrict {
      id,
      name: "Harbor",
    }))) fails e and e.code == "changed_elsewhere"

    admin.send(Server.districts.remove(Seen.of(NamedDistrict { id, name: "Docks" })))
    expect admin.send(Server.overview.get()).districts.is_empty()
  })
}

test "an officer or a visitor can't add a district" {
  play(() => {
    expect invited("ann").0.send(Server.districts.add("Mine")) fails e and e.kind is :forbidden
    expect anonymous().send(Server.districts.add("Mine")) fails e and e.kind is :signed_out
  })
}

test "the list adds up each district's segments" with test_tabs {
  play(() => {
    town = planned_town()
    town.accept(town.officer("hal", town.harbor), town.harbor)
    expect town.olga.open_tab("/districts").texts(css("tbody td")) == [
      "Old Town", "Awaiting answer", "No officer yet", "2", "5.9 km", "Harbor", "Agreed", "hal",
      "1", "4.1 km",
    ]
  })
}

test "an organizer renames a district, and removes it" with test_tabs {
  play(() => {
    admin = signed_in("admin")
    tab = admin.open_tab("/districts/{admin.send(Server.districts.add("Hils"))}")
    tab.type("District's name", "Hills")
    tab.click("Rename")
    expect tab.texts(css(".summary")) == ["Admin renamed the district, which was Hils."]
    tab.click("Remove district")
    tab.click("Remove")
    expect tab.address() == "/districts" and admin.send(Server.overview.get()).districts.is_empty()
  })
}

test "a district that has an officer, or has answered, isn't removed" {
  play(() => {
    town = planned_town()
    (hal, has_answered) = (town.officer("hal", town.harbor), each(true, false))
    if has_answered { town.object(hal, town.harbor, "No.") }
    town.change_plan(race => race.course.truncate(1))
    seen = Seen.of(NamedDistrict { id: town.harbor, name: "Harbor" })
    expect town.olga.send(Server.districts.remove(seen)) fails e
      and e.message.contains(
        if has_answered { "kept for the record" } else { "still has an officer" }
      )
  })
}
