// An officer who is asked for an answer has to be able to sign in and give it.
import test_tabs { css }
import server/scenarios { anonymous, checkpoint, wait }
import ./account { mailed_code, signed_in }
import ./districts
import ./helpers { agreed_town, mails_to, segment, Town }
import ./main { play }
import ./officers
import ./reset

with scenarios, test_tabs

// Eve is invited to East, which is off the course, and this much time then passes.
fn town_with_eve(age: Duration) -> (Town, Text) {
  (town, _, _) = agreed_town()
  east = town.olga.send(Server.districts.add("East"))
  town.olga.send(Server.officers.invite(east, "Eve", "eve@example.com"))
  wait(age)
  (Town { ..town, olga: signed_in("olga") }, east)
}

test "an officer whose invitation has expired gets a new one with the request" {
  play(() => {
    ((town, east), since) = (town_with_eve(192h), checkpoint())
    town.change_plan(race => race.course.push(segment("Ring", 2, east, id: 4)))
    mails = mails_to("eve", since)
    expect mails.size == 2 and mails.count(it => it.contains("East hasn't accepted")) == 1

    anonymous().send(Server.reset.set_password(mailed_code("eve", since), "a-password"))
    tab = signed_in("eve").open_tab("/")
    expect tab.texts(css(".hours")) == ["09:30–10:36"]
    tab.click("Accept these closures")
    expect town.question(east).standing is :agreed
    expect mails_to("hal", since).is_empty() and mails_to("otto", since).is_empty()
  })
}
