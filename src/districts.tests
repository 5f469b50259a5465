import test_tabs { css }
import server/scenarios { anonymous }
import ./account { signed_in }
import ./main { play }
import ./people { invited }

with scenarios

test "an organizer adds districts, but not two with one name" with test_tabs {
  play(() => {
    tab = signed_in("admin").open_tab("/districts")
    for name in ["Old Town", "Harbor", " old town"] {
      tab.type("New district", name)
      tab.click("Add district")
    }

    expect tab.is_visible("There's already a district with that name.")
    expect tab.texts(css(".district-name")) == ["Old Town", "Harbor"]
  })
}

test "a district that has been renamed isn't removed from a screen that's behind" {
  play(() => {
    admin = signed_in("admin")
    id = admin.send(Server.districts.add("Harbor"))
    _ = admin.send(Server.districts.rename(id, Edit.of("Harbor", "Docks")))
    expect admin.send(Server.districts.remove(Seen.of(NamedDistrict {
      id,
      name: "Harbor",
    }))) fails e and e.code == "changed_elsewhere"

    admin.send(Server.districts.remove(Seen.of(NamedDistrict { id, name: "Docks" })))
    expect admin.send(Server.districts.list()).is_empty()
  })
}

test "an officer or a visitor can't add a district" {
  play(() => {
    expect invited("ann").0.send(Server.districts.add("Mine")) fails e and e.kind is :forbidden
    expect anonymous().send(Server.districts.add("Mine")) fails e and e.kind is :signed_out
  })
}
