// Organizers appoint and remove officers, but never unseen.
import test_tabs { css }
import server/scenarios { anonymous, checkpoint }
import ./account { mailed_code, signed_in }
import ./helpers { agreed_town, mails_to, Town }
import ./main { play }
import ./officers
import ./overview
import ./people { id_of }
import ./reset

with scenarios, test_tabs

// Harbor's history as Olga reads it, newest first.
fn summaries(town: Town) -> List<Text> {
  town.olga.open_tab("/districts/{town.harbor}").texts(css(".summary"))
}

test "an organizer can't overturn an objection under the officer's name unseen" {
  play(() => {
    (town, hal, otto) = agreed_town()
    town.object(hal, town.harbor, "The ferry docks at nine.")
    since = checkpoint()
    town.olga.send(Server.officers.invite(town.harbor, "hal", "other@example.com"))
    anonymous().send(Server.reset.set_password(mailed_code("other", since), "a-password"))
    town.accept(signed_in("other"), town.harbor)

    mails = mails_to("hal", since)
    expect mails.size == 1
      and mails[0].contains("Harbor")
      and mails[0].contains("other@example.com")
    expect summaries(town)[..3] == [
      "hal (other@example.com) accepted 1 closure.",
      "olga appointed hal (other@example.com) as an officer.",
      "hal (hal@example.com) objected.",
    ]

    expect mails_to("otto", since).is_empty()
    expect not otto.post_call(Server.overview.get()).contains("@example.com")
  })
}

test "an officer who is disabled is told that they no longer answer for their district" {
  play(() => {
    ((town, _, _), since) = (agreed_town(), checkpoint())
    town.olga.send(Server.people.set_disabled(id_of(town.olga, "hal"), true))
    mails = mails_to("hal", since)
    expect mails.size == 1 and mails[0].contains("You no longer answer for Harbor")
  })
}

test "an address stays in the history when its invitation is deleted" {
  play(() => {
    (town, _, _) = agreed_town()
    town.olga.send(Server.officers.invite(town.harbor, "Hal", "other@example.com"))
    town.olga.send(Server.people.withdraw(id_of(town.olga, "other")))
    expect summaries(town)[..2] == [
      "olga removed Hal (other@example.com) as an officer.",
      "olga appointed Hal (other@example.com) as an officer.",
    ]
  })
}
