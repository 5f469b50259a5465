// An officer who is asked for an answer has to be able to sign in and give it.
import test_tabs { becomes_true, css }
import server/scenarios { anonymous, checkpoint, kill, set_peer, start, wait }
import ./account { choose_password, mailed_code, signed_in }
import ./districts
import ./helpers { agreed_town, bring_mail_back, mail_counts, mails_to, segment, Town }
import ./main { play }
import ./officers
import ./people { id_of }
import ./reset

with scenarios, test_tabs

// Eve is invited to East, which is off the course, and this much time then passes.
fn town_with_eve(age: Duration) -> (Town, Text) {
  (town, _, _) = agreed_town()
  east = town.olga.send(Server.districts.add("East"))
  town.olga.send(Server.officers.invite(east, "Eve", "eve@example.com"))
  wait(age)
  (Town { ..town, olga: signed_in("olga") }, east)
}

test "an officer whose invitation has expired gets a new one with the request" {
  play(() => {
    ((town, east), since) = (town_with_eve(192h), checkpoint())
    town.change_plan(race => race.course.push(segment("Ring", 2, east, id: 4)))
    expect town.olga.open_tab("/districts/{east}").is_visible("No password yet")
    mails = mails_to("eve", since)
    expect mails.size == 2 and mails[0].contains("East hasn't accepted")
    expect mails[0].contains("You need a password first.")

    choose_password("eve", since)
    tab = signed_in("eve").open_tab("/")
    expect tab.texts(css(".hours")) == ["09:30–10:36"]
    tab.click("Accept these closures")
    expect town.question(east).standing is :agreed
    expect mail_counts(since) == [0, 0]
  })
}

// 552 is a full mailbox. An invitation lasts 168 hours, and most mail is given up after 72.
test "however a district is asked, and whatever the mail does, its officer is sent a way to answer" {
  set_time_limit(2m)
  play(() => {
    ((town, east), has_password) = (town_with_eve(1m), each(false, true))
    if has_password {
      since = checkpoint()
      town.olga.send(Server.people.invite("Eve", "eve@example.com", :officer))
      choose_password("eve", since)
    }

    is_asked_again = each(false, true)
    if is_asked_again {
      town.change_plan(race => race.course.push(segment("Ring", 2, east, id: 4)))
      town.accept(town.officer("ed", east), east)
    }

    wait(each(1m, 192h))
    var office = Town { ..town, olga: signed_in("olga") }, since = checkpoint()
    relay = each("works", "is down", "refuses")
    if relay != "works" {
      set_peer("smtp", if relay == "is down" { :down } else { :status(552) })
    }

    office.change_plan(race => race.course.push(segment("Ring", 1, east, id: 5)))
    if relay != "works" {
      wait(192h)
      office.olga = signed_in("olga")
      since = bring_mail_back()
    }

    mails = mails_to("eve", since)
    expect mails.count(it => it.contains("East hasn't accepted")) == 1
    expect mails.size == if has_password { 1 } else { 2 }
    if not has_password { choose_password("eve", since) }

    office.accept(signed_in("eve"), east)
  })
}

test "a request that's no longer wanted leaves an officer's invitation as it is" {
  play(() => {
    first = checkpoint()
    (town, east) = town_with_eve(1m)
    (ed, code) = (town.officer("ed", east), mailed_code("eve", first))

    set_peer("smtp", :down)
    town.change_plan(race => race.course.push(segment("Ring", 2, east, id: 4)))
    town.accept(ed, east)
    wait(5s)
    since = bring_mail_back()
    expect mails_to("eve", since).is_empty()
    anonymous().send(Server.reset.set_password(code, "a-password"))
  })
}

test "an officer is sent a way to answer, even if the server crashes as it mails them" {
  play(() => {
    ((town, east), since) = (town_with_eve(192h), checkpoint())
    town.change_plan(race => race.course.push(segment("Ring", 2, east, id: 4)))
    wait(each(0ms, 1ms, 3ms, 10ms, 30ms, 100ms, 300ms))
    kill()
    start([])
    wait(15m)
    choose_password("eve", since)
    town.accept(signed_in("eve"), east)
  })
}

test "an organizer sees each officer's address, and invites again one who has no password" {
  play(() => {
    first = checkpoint()
    (town, east) = town_with_eve(each(1m, 192h))
    (ed, old_code) = (town.officer("ed", east), mailed_code("eve", first))
    (tab, since) = (town.olga.open_tab("/districts/{east}"), checkpoint())
    expect tab.texts(css(".officer-details small")) == ["eve@example.com", "ed@example.com"]
    expect tab.texts(css("aside li:first-child .badge")) == ["No password yet"]
    expect tab.count(css("aside .badge")) == 1 and ed.open_tab("/").count(css(".officer")) == 0

    tab.click("Invite eve@example.com again")
    expect mails_to("eve", since).size == 1 and mails_to("ed", since).is_empty()
    expect anonymous().send(Server.reset.set_password(old_code, "a-password")) fails e
      and e.kind is :invalid
    choose_password("eve", since)
    expect becomes_true(15s, () => not tab.is_visible("No password yet"))
  })
}

test "an old screen can't invite again someone who has a password, or has been removed" {
  play(() => {
    (town, east) = town_with_eve(1m)
    town.olga.send(Server.officers.dismiss(east, id_of(town.olga, "eve")))
    (name, since) = (each("hal", "eve"), checkpoint())
    expect town.olga.send(Server.officers.invite_again(id_of(town.olga, name))) fails e
      and e.kind is :invalid
    expect mails_to(name, since).is_empty()
  })
}
