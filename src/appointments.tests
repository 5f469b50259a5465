// Organizers appoint and remove officers, but never unseen.
import calls { Seen }
import tasks
import test_tabs { css }
import server/scenarios { checkpoint, set_peer, wait }
import ./account { choose_password, signed_in }
import ./districts { NamedDistrict }
import ./helpers { agreed_town, bring_mail_back, mails_to, Town }
import ./main { play }
import ./officers
import ./overview
import ./people { id_of, invited }
import ./state { UserName }

with scenarios, test_tabs

// Harbor's history as Olga reads it, newest first.
fn summaries(town: Town) -> List<Text> {
  town.olga.open_tab("/districts/{town.harbor}").texts(css(".summary"))
}

test "an organizer can't overturn an objection under the officer's name unseen" {
  play(() => {
    (town, hal, otto) = agreed_town()
    town.object(hal, town.harbor, "The ferry docks at nine.")
    since = checkpoint()
    town.olga.send(Server.officers.invite(town.harbor, "hal", "other@example.com"))
    choose_password("other", since)
    town.accept(signed_in("other"), town.harbor)

    mails = mails_to("hal", since)
    expect mails.size == 1
      and mails[0].contains("Harbor")
      and mails[0].contains("other@example.com")
    expect summaries(town)[..3] == [
      "hal (other@example.com) accepted 1 closure.",
      "olga appointed hal (other@example.com) as an officer.",
      "hal (hal@example.com) objected, and took back what was accepted.",
    ]

    expect mails_to("otto", since).is_empty()
    expect not otto.post_call(Server.overview.get()).contains("@example.com")
  })
}

test "an officer who is disabled is told that they no longer answer for their district" {
  play(() => {
    ((town, _, _), since) = (agreed_town(), checkpoint())
    town.olga.send(Server.people.set_disabled(id_of(town.olga, "hal"), true))
    mails = mails_to("hal", since)
    expect mails.size == 1 and mails[0].contains("You no longer answer for Harbor")
  })
}

test "an address stays in the history when its invitation is deleted" {
  play(() => {
    (town, _, _) = agreed_town()
    town.olga.send(Server.officers.invite(town.harbor, "Hal", "other@example.com"))
    town.olga.send(Server.people.withdraw(id_of(town.olga, "other")))
    expect summaries(town)[..2] == [
      "olga removed Hal (other@example.com) as an officer.",
      "olga appointed Hal (other@example.com) as an officer.",
    ]
  })
}

test "no choice of name stops the mail about a newcomer" {
  play(() => {
    ((town, _, _), since) = (agreed_town(), checkpoint())
    name: UserName = each("Hal\u{0}", "Hal\r", "Hal\r\n.\r\nQUIT", "\u{202e}laH", "🏃".repeat(100))
    town.olga.send(Server.officers.invite(town.harbor, name, "other@example.com"))
    mails = mails_to("hal", since)
    expect mails.size == 1 and mails[0].contains("other@example.com")
  })
}

test "mail about officers outlasts their district, but is given up after three days" {
  play(() => {
    ((town, _, _), (_, id)) = (agreed_town(), invited("ann"))
    hills = town.olga.send(Server.districts.add("Hills"))
    town.olga.send(Server.officers.appoint(hills, id))

    set_peer("smtp", :down)
    town.olga.send(Server.officers.invite(hills, "Ann", "other@example.com"))
    town.olga.send(Server.people.withdraw(id_of(town.olga, "other")))
    town.olga.send(Server.officers.dismiss(hills, id))
    town.olga.send(Server.districts.remove(Seen.of(NamedDistrict { id: hills, name: "Hills" })))
    outage = each(71h, 73h)
    wait(outage)

    since = bring_mail_back()
    expect mails_to("ann", since).count(it => it.contains("Hills"))
      == if outage < 72h { 2 } else { 0 }
  })
}

test "of two officers who are appointed at once, the first is told of the second" {
  play(() => {
    (town, _, _) = agreed_town()
    (offices, ids) = ([copy town.olga, signed_in("admin")], [invited("ann").1, invited("bo").1])
    simulate(only: [], () => {
      since = checkpoint()
      _ = tasks.map_index(2, i => offices[i].send(Server.officers.appoint(town.harbor, ids[i])))
      expect mails_to("hal", since).size == 2
      expect mails_to("ann", since).size + mails_to("bo", since).size == 1
    })
  })
}
