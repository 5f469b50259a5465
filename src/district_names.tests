// An organizer can't pass one district off as another unseen.
import calls { Edit }
import server/scenarios { checkpoint, set_peer, wait }
import ./districts
import ./helpers { agreed_town, mails_to, planned_town }
import ./main { play }
import ./officers
import ./overview
import ./people { id_of }

with scenarios

test "a name that only differs from another in its capitals or spaces is taken" {
  play(() => {
    town = planned_town()
    for name in ["Old  Town", "old\u{a0}town"] {
      twin = districts.DistrictName.of(Text(name)) else panic("that's a name")
      expect town.olga.send(Server.districts.add(twin)) fails e
        and e.message == "There's already a district with that name."
      expect town.olga.send(Server.districts.rename(town.harbor, Edit.of("Harbor", twin))) fails e
        and e.message == "There's already a district with that name."
    }

    _ = town.olga.send(Server.districts.add("Old Town East"))
    expect town.olga.send(Server.overview.get()).districts.map(it => Text(it.name))
      == ["Old Town", "Harbor", "Old Town East"]
  })
}

test "an officer is mailed their district's new name, even if they've lost it by then" {
  play(() => {
    (town, _, _) = agreed_town()
    town.olga.send(Server.officers.invite(town.old_town, "Eve", "eve@example.com"))
    wait(30s)

    set_peer("smtp", :down)
    _ = town.olga.send(Server.districts.rename(town.old_town, Edit.of("Old Town", "Spare")))
    town.olga.send(Server.officers.dismiss(town.old_town, id_of(town.olga, "otto")))
    _ = town.olga.send(Server.districts.rename(town.harbor, Edit.of("Harbor", "Harbor")))
    wait(1h)

    since = checkpoint()
    set_peer("smtp", :ok)
    wait(15m)
    mails = mails_to("otto", since)
    expect mails.size == 2
    expect mails.count(it => it.contains("Old Town") and it.contains("Spare")) == 1
    expect mails.count(it => it.contains("You no longer answer for Spare")) == 1
    expect mails_to("eve", since).is_empty() and mails_to("hal", since).is_empty()
  })
}
