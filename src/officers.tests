import server/scenarios { anonymous, checkpoint }
import ./account { mailed_code, signed_in }
import ./helpers { planned_town }
import ./main { play }
import ./people { invited }
import ./reset

with scenarios

test "an officer who is invited to a district has it as soon as they sign in" {
  play(() => {
    (town, since) = (planned_town(), checkpoint())
    town.olga.send(Server.officers.invite(town.harbor, "Hal", "hal@example.com"))
    anonymous().send(Server.reset.set_password(mailed_code("hal", since), "a-password"))
    expect signed_in("hal").send(Server.account.me()).district_id == town.harbor
    expect town.olga.send(Server.history.of_district(town.harbor))[0].event is :appointed("Hal")
  })
}

test "an officer has one district, and can't choose it" {
  play(() => {
    (town, (hal, id)) = (planned_town(), invited("hal"))
    expect hal.send(Server.officers.appoint(town.harbor, id)) fails e and e.kind is :forbidden
    town.olga.send(Server.officers.appoint(town.harbor, id))
    expect town.olga.send(Server.officers.appoint(town.old_town, id)) fails e
      and e.message == "hal already answers for Harbor."

    town.olga.send(Server.officers.dismiss(town.old_town, id))
    expect hal.send(Server.account.me()).district_id == town.harbor
    town.olga.send(Server.officers.dismiss(town.harbor, id))
    expect hal.send(Server.account.me()).district_id is none
  })
}

test "an organizer can't be appointed, and an officer who becomes one loses their district" {
  play(() => {
    (town, (hal, id), admin) = (planned_town(), invited("hal"), signed_in("admin"))
    town.olga.send(Server.officers.appoint(town.harbor, id))
    admin.send(Server.people.set_role(id, :organizer))
    expect town.olga.send(Server.officers.appoint(town.harbor, id)) fails e
      and e.message == "An organizer can't also answer for a district."
    admin.send(Server.people.set_role(id, :officer))
    expect hal.send(Server.account.me()).district_id is none
  })
}

test "only a district's officers and the organizers read or write its history" {
  play(() => {
    town = planned_town()
    (hal, otto) = (town.officer("hal", town.harbor), town.officer("otto", town.old_town))
    hal.send(Server.history.write(town.harbor, "Is the ferry affected?"))
    newest = copy town.olga.send(Server.history.of_district(town.harbor))[0]
    expect newest.author == "hal" and newest.event is :wrote("Is the ferry affected?")
    expect otto.send(Server.history.of_district(town.harbor)) fails e and e.kind is :forbidden
    expect otto.send(Server.history.write(town.harbor, "Hi")) fails e and e.kind is :forbidden
  })
}
