import test_tabs { css }
import server/scenarios { anonymous, checkpoint, wait }
import ./account { choose_password, mailed_code, signed_in }
import ./helpers { planned_town, Town }
import ./main { play }
import ./people { invited }
import ./reset
import ./overview

with scenarios

test "an officer who is invited to a district has it as soon as they sign in" {
  play(() => {
    (town, since) = (planned_town(), checkpoint())
    town.olga.send(Server.officers.invite(town.harbor, "Hal", "hal@example.com"))
    choose_password("hal", since)
    expect signed_in("hal").send(Server.account.me()).district_id == town.harbor
    expect town.olga.send(Server.history.of_district(town.harbor)).entries[0].event
      == :appointed(NamedOfficer { name: "Hal", address: "hal@example.com" })
  })
}

test "someone who is appointed after their invitation has expired is invited again" {
  play(() => {
    town = planned_town()
    town.olga.send(Server.people.invite("Hal", "hal@example.com", :officer))
    wait(200h)

    (olga, since) = (signed_in("olga"), checkpoint())
    olga.send(Server.officers.appoint(town.harbor, olga.send(Server.officers.available())[0].id))
    choose_password("hal", since)
    expect signed_in("hal").send(Server.account.me()).district_id == town.harbor
  })
}

test "whatever their account's state, a waiting district's new officer is mailed a way to answer" {
  play(() => {
    (town, account) = (planned_town(), each("none", "invited", "joined"))
    if account == "invited" {
      town.olga.send(Server.people.invite("hal", "hal@example.com", :officer))
    }

    if account == "joined" { _ = invited("hal") }
    wait(each(1m, 200h))

    (olga, since) = (signed_in("olga"), checkpoint())
    olga.send(match olga.send(Server.officers.available()).first() {
      some(hal) => Server.officers.appoint(town.harbor, hal.id)
      none => Server.officers.invite(town.harbor, "hal", "hal@example.com")
    })

    wait(30s)
    expect since.outgoing_calls("MAIL hal@example.com").size == 1
    if account != "joined" { choose_password("hal", since) }

    Town { ..town, olga }.accept(signed_in("hal"), town.harbor)
  })
}

test "an officer has one district, and can't choose it" {
  play(() => {
    (town, (hal, id)) = (planned_town(), invited("hal"))
    expect hal.send(Server.officers.appoint(town.harbor, id)) fails e and e.kind is :forbidden
    town.olga.send(Server.officers.appoint(town.harbor, id))
    expect town.olga.send(Server.officers.appoint(town.old_town, id)) fails e
      and e.message == "hal already answers for Harbor."

    town.olga.send(Server.officers.dismiss(town.old_town, id))
    expect hal.send(Server.account.me()).district_id == town.harbor
    town.olga.send(Server.officers.dismiss(town.harbor, id))
    expect hal.send(Server.account.me()).district_id is none
  })
}

test "an organizer can't be appointed, and an officer who becomes one loses their district" {
  play(() => {
    (town, (hal, id), admin) = (planned_town(), invited("hal"), signed_in("admin"))
    town.olga.send(Server.officers.appoint(town.harbor, id))
    admin.send(Server.people.set_role(id, :organizer))
    expect town.olga.send(Server.officers.appoint(town.harbor, id)) fails e
      and e.message == "An organizer can't also answer for a district."
    admin.send(Server.people.set_role(id, :officer))
    expect hal.send(Server.account.me()).district_id is none
  })
}

test "inviting an officer at an invited organizer's address is refused, and doesn't demote them" {
  play(() => {
    (town, admin) = (planned_town(), signed_in("admin"))
    admin.send(Server.people.invite("Ora", "ora@example.com", each(:organizer, :admin)))
    before = admin.send(Server.people.list())
    expect admin.send(Server.officers.invite(town.harbor, "Ora", "ora@example.com")) fails e
      and e.message == "An organizer can't also answer for a district."
    expect admin.send(Server.people.list()) == before
  })
}

test "only a district's officers and the organizers read or write its history" {
  play(() => {
    town = planned_town()
    (hal, otto) = (town.officer("hal", town.harbor), town.officer("otto", town.old_town))
    hal.send(Server.history.write(town.harbor, "Is the ferry affected?"))
    newest = copy town.olga.send(Server.history.of_district(town.harbor)).entries[0]
    expect newest.author == "hal" and newest.event is :wrote("Is the ferry affected?")
    expect otto.send(Server.history.of_district(town.harbor)) fails e and e.kind is :forbidden
    expect otto.send(Server.history.write(town.harbor, "Hi")) fails e and e.kind is :forbidden
  })
}

test "an organizer invites an officer, removes them, and appoints them again" with test_tabs {
  play(() => {
    town = planned_town()
    _ = town.officer("otto", town.old_town)
    tab = town.olga.open_tab("/districts/{town.harbor}")
    tab.click("Add an officer")
    tab.type("Their name", "Hal")
    tab.type("Their email", "hal@example.com")
    tab.click("Invite")
    expect tab.texts(css(".officer")) == ["Hal"]

    tab.click("Remove Hal")
    expect tab.is_visible("Nobody can answer for this district until it has an officer.")
    tab.click("Add an officer")
    expect tab.texts(css("dialog small")) == ["hal@example.com"]
    tab.click("Appoint Hal")
    expect tab.texts(css(".officer")) == ["Hal"]
  })
}

test "an officer who has left can't answer, and what they accepted stands" {
  play(() => {
    (town, (hal, id)) = (planned_town(), invited("hal"))
    town.olga.send(Server.officers.appoint(town.harbor, id))
    town.accept(hal, town.harbor)
    town.olga.send(
      each(Server.officers.dismiss(town.harbor, id), Server.people.set_disabled(id, true))
    )
    expect town.object(hal, town.harbor, "No.") fails e and e.kind is :forbidden | :signed_out
    expect town.olga.send(Server.overview.get()).districts[1].officers.is_empty()
    expect town.standings() == [:asked, :agreed]
  })
}

test "an officer whose invitation is withdrawn leaves their district, and their link ends" {
  play(() => {
    (town, since) = (planned_town(), checkpoint())
    town.olga.send(Server.officers.invite(town.harbor, "Hal", "hal@example.com"))
    code = mailed_code("hal", since)
    hal = copy town.olga.send(Server.overview.get()).districts[1].officers[0]
    town.olga.send(Server.people.withdraw(hal.id))

    expect town.olga.send(Server.overview.get()).districts[1].officers.is_empty()
    expect town.olga.send(Server.history.of_district(town.harbor)).entries[0].event
      == :dismissed(NamedOfficer { name: "Hal", address: "hal@example.com" })
    expect anonymous().send(Server.reset.set_password(code, "a-password")) fails e
      and e.kind is :invalid
  })
}

test "an officer who moves to another district can no longer read the first one's reasons" {
  play(() => {
    (town, (hal, id)) = (planned_town(), invited("hal"))
    town.olga.send(Server.officers.appoint(town.harbor, id))
    town.object(hal, town.harbor, "The ferry docks at nine.")
    expect hal.send(Server.overview.get()).districts[1].last_reason == "The ferry docks at nine."

    town.olga.send(Server.officers.dismiss(town.harbor, id))
    town.olga.send(Server.officers.appoint(town.old_town, id))
    expect hal.send(Server.overview.get()).districts[1].last_reason is none
    expect hal.send(Server.history.of_district(town.harbor)) fails e and e.kind is :forbidden
  })
}
