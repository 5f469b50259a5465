import tasks
import time
import server/scenarios { anonymous, kill, start, wait }
import ./account { signed_in }
import ./helpers { agreed_town, planned_town }
import ./main { play }
import ./people { invited }

with scenarios

test "only a district whose closure has grown is asked again" {
  play(() => {
    (town, _, _) = agreed_town()
    town.change_plan(race => { race.course[2].length = 4 })
    expect town.standings() == [:asked_again, :agreed]
  })
}

test "closures can shrink and grow back, but not by a minute more" {
  play(() => {
    town = planned_town()
    town.accept(town.officer("hal", town.harbor), town.harbor)

    // Harbor accepted until 09:52, and the last runner leaves it at 6.4 km.
    for (pace, standing) in [
      (420, Standing.agreed),
      (487, :agreed),
      (488, :asked_again),
      (480, :agreed),
    ] {
      town.change_plan(race => { race.timing.waves[0].slowest = helpers.pace(pace) })
      expect town.question(town.harbor).standing == standing
    }
  })
}

test "consent doesn't carry over to another day, street or district" {
  play(() => {
    (town, _, _) = agreed_town()
    town.change_plan(race => match each("day", "street", "district") {
      "day" => race.timing.date.day = 9
      "street" => race.course[1].street = "Highway 1"
      else => race.course[0].district_id = town.harbor
    })

    expect town.question(town.harbor).standing is :asked_again
  })
}

test "nobody but a district's own officer answers for it" {
  play(() => {
    town = planned_town()
    seen = Seen.of(town.question(town.harbor))
    others = [
      town.officer("otto", town.old_town),
      invited("ann").0,
      copy town.olga,
      signed_in("admin"),
    ]
    for other in others {
      expect other.send(Server.answers.accept(seen)) fails e and e.kind is :forbidden
      expect other.send(Server.answers.object(seen, "No.")) fails e and e.kind is :forbidden
    }

    expect anonymous().send(Server.answers.accept(seen)) fails e and e.kind is :signed_out
    expect town.standings() == [:asked, :asked]
  })
}

test "an officer can't accept times that they weren't shown, or that they've made up" {
  play(() => {
    town = planned_town()
    hal = town.officer("hal", town.harbor)
    var seen = town.question(town.harbor)
    if each(true, false) {
      town.change_plan(race => { race.timing.waves[0].start.hour = 10 })
    } else {
      seen.closures[0].reopens += 600
    }

    expect hal.send(Server.answers.accept(Seen.of(seen))) fails e
      and e.message.contains("Look again")
  })
}

test "an officer can't accept over an objection that's newer than the one they saw" {
  play(() => {
    town = planned_town()
    (hal, hana) = (town.officer("hal", town.harbor), town.officer("hana", town.harbor))
    town.object(hal, town.harbor, "The ferry docks at nine.")
    seen = Seen.of(town.question(town.harbor))
    if each(true, false) { town.accept(hal, town.harbor) }
    town.object(hal, town.harbor, "The quay has started to sink.")

    expect hana.send(Server.answers.accept(seen)) fails e and e.message.contains("Look again")
    expect town.question(town.harbor).standing is :objected
  })
}

test "an objection stands through a change elsewhere, and going back to what was accepted ends it" {
  play(() => {
    town = planned_town()
    hal = town.officer("hal", town.harbor)
    town.accept(hal, town.harbor)
    town.change_plan(race => { race.course[1].length = 5 })
    town.object(hal, town.harbor, "The ferry docks at ten.")
    town.change_plan(race => { race.course[2].length = 9 })
    expect town.question(town.harbor).standing is :objected
    town.change_plan(race => { race.course[1].length = 4.1 })
    expect town.question(town.harbor).standing is :agreed
  })
}

test "nobody answers once race day has passed, or for a district that's off the course" {
  play(() => {
    town = planned_town()
    hal = town.officer("hal", town.harbor)
    town.change_plan(race => { race.course[1].district_id = town.old_town })
    expect town.accept(hal, town.harbor) fails e and e.message.contains("doesn't run through")

    otto = town.officer("otto", town.old_town)
    town.change_plan(race => {
      race.timing.date = time.Date { year: 2027, month: 3, day: 1 }
    })

    wait(28h)
    expect town.accept(otto, town.old_town) fails e and e.message.contains("Race day has passed")
  })
}

test "of two officers who answer at once, one is told to look again" {
  play(() => {
    town = planned_town()
    both = [town.officer("hal", town.harbor), town.officer("hana", town.harbor)]
    seen = Seen.of(town.question(town.harbor))
    answers = [Server.answers.accept(seen), Server.answers.object(seen, "No.")]
    simulate(only: [], () => {
      saved = tasks.map_index(2, i => both[i].post_call(answers[i]).status() == 200)
      expect saved[0] != saved[1]
      expect town.question(town.harbor).standing == if saved[0] { :agreed } else { :objected }
    })
  })
}

test "an acceptance that races a longer closure never covers it" {
  play(() => {
    town = planned_town()
    (hal, seen) = (town.officer("hal", town.harbor), Seen.of(town.question(town.harbor)))
    simulate(only: [], () => {
      _ = tasks.map_index(2, i => {
        if i == 0 { _ = hal.post_call(Server.answers.accept(seen)) }
        if i == 1 {
          town.change_plan(race => { race.course[1].length = 5 })
        }
      })

      expect town.question(town.harbor).standing.needs_answer()
    })
  })
}

test "an objection is saved once, even if the server crashes or its disk fails" {
  play(() => {
    town = planned_town()
    hal = town.officer("hal", town.harbor).with_header("idempotency-key", "k1")
    objection = Server.answers.object(Seen.of(town.question(town.harbor)), "No.")
    _ = simulate(() => hal.post_call(objection))
    hal.send(objection)
    kill()
    start([])
    entries = town.olga.send(Server.history.of_district(town.harbor)).entries
    expect entries.count(entry => entry.event is :objected(_)) == 1
    expect town.question(town.harbor).standing is :objected
  })
}
