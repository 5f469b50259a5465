// An organizer can't pass one district off as another unseen.
import calls { Edit }
import tasks
import server/scenarios { checkpoint, set_peer, wait }
import ./account { signed_in }
import ./districts
import ./helpers { agreed_town, bring_mail_back, mail_counts, mails_to, planned_town }
import ./main { play }
import ./officers
import ./overview
import ./people { id_of }
import ./state { DistrictName }

with scenarios

test "a name that only differs from another in its capitals or spaces is taken" {
  play(() => {
    town = planned_town()
    twins: List<DistrictName> = ["Old  Town", "old\u{a0}town"]
    for twin in twins {
      expect town.olga.send(Server.districts.add(twin)) fails e
        and e.message == "There's already a district with that name."
      expect town.olga.send(Server.districts.rename(town.harbor, Edit.of("Harbor", twin))) fails e
        and e.message == "There's already a district with that name."
    }

    _ = town.olga.send(Server.districts.add("Old Town East"))
    expect town.olga.send(Server.overview.get()).districts.map(it => Text(it.name))
      == ["Old Town", "Harbor", "Old Town East"]
  })
}

test "an officer is mailed their district's new name, even if they've lost it by then" {
  play(() => {
    (town, _, _) = agreed_town()
    town.olga.send(Server.officers.invite(town.old_town, "Eve", "eve@example.com"))
    wait(30s)

    set_peer("smtp", :down)
    _ = town.olga.send(Server.districts.rename(town.old_town, Edit.of("Old Town", "Spare")))
    town.olga.send(Server.officers.dismiss(town.old_town, id_of(town.olga, "otto")))
    _ = town.olga.send(Server.districts.rename(town.harbor, Edit.of("Harbor", "Harbor")))
    wait(1h)

    since = bring_mail_back()
    mails = mails_to("otto", since)
    expect mails.size == 2
    expect mails.count(it => it.contains("Old Town") and it.contains("Spare")) == 1
    expect mails.count(it => it.contains("You no longer answer for Spare")) == 1
    expect mails_to("eve", since).is_empty() and mails_to("hal", since).is_empty()
  })
}

test "a change of capitals alone is a renaming, and leaves the district agreed" {
  play(() => {
    ((town, _, _), since) = (agreed_town(), checkpoint())
    _ = town.olga.send(Server.districts.rename(town.harbor, Edit.of("Harbor", "HARBOR")))
    expect mail_counts(since) == [0, 1]
    expect mails_to("hal", since)[0].contains("Your district, Harbor, has been renamed to HARBOR.")
    expect town.standings() == [:agreed, :agreed]
    expect town.histories()[1].entries[0].event == :renamed("Harbor")
  })
}

test "no choice of name stops the mail about a renaming" {
  play(() => {
    ((town, _, _), since) = (agreed_town(), checkpoint())
    name: DistrictName = each("Spare\u{0}", "Spare\r", "Spare\r\n.\r\nQUIT", "🏃".repeat(60))
    _ = town.olga.send(Server.districts.rename(town.old_town, Edit.of("Old Town", name)))
    mails = mails_to("otto", since)
    expect mails.size == 1 and mails[0].contains("Old Town")
  })
}

test "of two districts that are given like names at once, one is refused" {
  play(() => {
    town = planned_town()
    offices = [copy town.olga, signed_in("admin")]
    names: List<DistrictName> = ["West End", "West  End"]
    simulate(only: [], () => {
      added = tasks.map_index(2, i => {
        _ = offices[i].send(Server.districts.add(names[i])) catch _ { return false }
        true
      })

      expect added.count(it => it) == 1
        and town.olga.send(Server.overview.get()).districts.size == 3
    })
  })
}
