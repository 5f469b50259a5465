import test_tabs { css }
import server/scenarios { checkpoint, set_peer, wait }
import ./account { signed_in }
import ./helpers { agreed_town, bring_mail_back, mail_counts, mails_to, pace, planned_town }
import ./history
import ./main { play }
import ./overview
import ./people { invited }

with scenarios

test "an officer who is appointed is told that their district is waiting" {
  play(() => {
    (town, since) = (planned_town(), checkpoint())
    _ = town.officer("hal", town.harbor)
    expect mails_to("hal", since).count(it => it.contains("/districts/{town.harbor}")) == 1
  })
}

test "only the officers who are asked again get a mail, and only one" {
  play(() => {
    (town, _, _) = agreed_town()
    since = checkpoint()
    town.change_plan(race => { race.timing.waves[0].slowest = pace(470) })
    town.change_plan(race => { race.course[2].length = 5 })
    town.change_plan(race => { race.course[2].length = 6 })
    expect mail_counts(since) == [1, 0]
    expect mails_to("otto", since)[0].contains("Old Town hasn't accepted")
  })
}

test "the organizers are told of an objection, and the officers of a reply, but not what it says" {
  play(() => {
    town = planned_town()
    (hal, _) = (town.officer("hal", town.harbor), town.officer("otto", town.old_town))
    wait(30s)

    since = checkpoint()
    town.object(hal, town.harbor, "The ferry docks at nine.")
    town.olga.send(Server.history.write(town.harbor, "We'll hold the ferry."))
    for (name, news) in [("olga", "Harbor has objected"), ("hal", "a new message")] {
      mails = mails_to(name, since)
      expect mails.size == 1 and mails[0].contains(news) and not mails[0].contains("ferry")
    }

    expect mails_to("otto", since).is_empty()
  })
}

test "the organizers are told of an officer's message, but not what it says" {
  play(() => {
    ((town, hal, _), since) = (agreed_town(), checkpoint())
    hal.send(Server.history.write(town.harbor, "Is the ferry affected?"))
    for name in ["olga", "admin"] {
      mails = mails_to(name, since)
      expect mails.size == 1 and mails[0].contains("Harbor") and not mails[0].contains("ferry")
    }

    expect mail_counts(since) == [0, 0] and town.standings() == [:agreed, :agreed]
  })
}

test "a mail that was held up is sent later, unless the district has answered meanwhile" {
  play(() => {
    (town, hal, _) = agreed_town()
    set_peer("smtp", :down)
    town.change_plan(race => { race.timing.waves[0].start.hour = 8 })
    town.accept(hal, town.harbor)
    wait(5s)
    since = bring_mail_back()
    expect mail_counts(since) == [1, 0]
  })
}

test "next year's race asks a district that never answered for the last" with test_tabs {
  play(() => {
    town = planned_town()
    _ = town.officer("hal", town.harbor)
    town.change_plan(race => { race.timing.date.month = 3 })
    wait(60h)

    (since, tab) = (checkpoint(), town.olga.open_tab("/plan"))
    tab.type("Race day", "2028-03-05")
    expect tab.is_visible("Saving this asks Old Town and Harbor for an answer.")
    expect tab.texts(css(".effects .badge")) == ["Will be asked", "Will be asked"]
    tab.click("Save plan")
    expect mails_to("hal", since).count(it => it.contains("Harbor hasn't accepted")) == 1
  })
}

test "nobody is mailed for an answer once race day has passed" {
  play(() => {
    town = planned_town()
    town.change_plan(race => { race.timing.date.month = 3 })
    wait(60h)

    since = checkpoint()
    _ = town.officer("hal", town.harbor)
    expect mails_to("hal", since).count(it => it.contains("hasn't accepted")) == 0
  })
}

test "a mail that was held up goes to each of a district's officers, but not to one who has left" {
  play(() => {
    town = planned_town()
    town.accept(town.officer("hal", town.harbor), town.harbor)
    _ = (town.officer("hana", town.harbor), town.officer("hugo", town.harbor))
    wait(30s)

    set_peer("smtp", :down)
    town.change_plan(race => { race.timing.waves[0].start.hour = 8 })
    serving = town.olga.send(Server.overview.get()).districts[1].officers
    hugo = serving.first_where(it => it.name == "hugo") else panic("he was appointed")
    town.olga.send(Server.officers.dismiss(town.harbor, hugo.id))
    wait(5s)
    since = bring_mail_back()
    expect ["hal", "hana", "hugo"].map(name => mails_to(name, since).size) == [1, 1, 1]
    expect mails_to("hugo", since)[0].starts_with("You no longer answer for Harbor.")
  })
}

test "a mail that was held up doesn't ask an officer who has become an organizer" {
  play(() => {
    (town, (hal, id)) = (planned_town(), invited("hal"))
    town.olga.send(Server.officers.appoint(town.harbor, id))
    _ = town.officer("hana", town.harbor)
    town.accept(hal, town.harbor)
    wait(30s)

    set_peer("smtp", :down)
    town.change_plan(race => { race.timing.waves[0].start.hour = 8 })
    signed_in("admin").send(Server.people.set_role(id, :organizer))
    wait(5s)
    since = bring_mail_back()
    expect ["hana", "hal"].map(name => mails_to(name, since).size) == [1, 1]
    expect mails_to("hal", since)[0].starts_with("You no longer answer for Harbor.")
  })
}

test "an officer is still asked after the mail has been down for four days" {
  play(() => {
    town = planned_town()
    town.accept(town.officer("hal", town.harbor), town.harbor)
    wait(30s)

    set_peer("smtp", :down)
    town.change_plan(race => { race.timing.waves[0].start.hour = 8 })
    wait(96h)
    since = bring_mail_back()
    expect mails_to("hal", since).count(it => it.contains("Harbor hasn't accepted")) == 1
  })
}

// 550 is an unknown address, 552 a full mailbox and 535 a wrong login.
test "however the mail fails, a waiting district's officer gets one once it works again" {
  play(() => {
    town = planned_town()
    (_, id) = invited("hal")
    set_peer("smtp", each(:down, :drop, :status(451), :status(535), :status(550), :status(552)))
    town.olga.send(Server.officers.appoint(town.harbor, id))
    wait(each(1m, 100h))

    since = bring_mail_back()
    expect mails_to("hal", since).count(it => it.contains("Harbor hasn't accepted")) == 1
  })
}
