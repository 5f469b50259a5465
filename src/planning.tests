import calls { Seen }
import json
import server/scenarios { anonymous, kill, start }
import ./districts { NamedDistrict }
import ./helpers { planned_town, race_day, wave }
import ./main { play }
import ./people { invited }

with scenarios

test "the plan is still there after a restart, with its streets trimmed" {
  play(() => {
    town = planned_town()
    town.change_plan(race => { race.course[1].street = " Long Quay " })
    kill()
    start([])
    expect town.saved_plan().course.map(it => Text(it.street))
      == ["High St", "Long Quay", "Mill Lane"]
  })
}

test "only an organizer reads or saves the plan" {
  play(() => {
    race = some(planned_town().saved_plan())
    for outsider in [invited("ann").0, anonymous()] {
      expect outsider.send(Server.planning.current()) fails e and e.kind is :forbidden | :signed_out
      expect outsider.send(Server.planning.save(Edit.of(race, race))) fails e
        and e.kind is :forbidden | :signed_out
    }
  })
}

test "a plan is refused for a past day, an unknown district or a repeated id" {
  play(() => {
    town = planned_town()
    expect town.change_plan(race => { race.timing.date.year = 2026 }) fails e
      and e.message.contains("has passed")
    expect town.change_plan(race => { race.course[0].district_id = "nowhere" }) fails e
      and e.message.contains("has been removed")
    expect town.change_plan(race => { race.course[0].id = 2 }) fails e
      and e.message.contains("the same id")
    expect town.change_plan(
      race => race.timing.waves.push(wave("Club", "09:02", 210, 360, id: 0))
    ) fails e and e.message.contains("Two waves have the same id")
  })
}

test "a district that the course crosses can't be removed" {
  play(() => {
    town = planned_town()
    removal = Server.districts.remove(Seen.of(NamedDistrict { id: town.harbor, name: "Harbor" }))
    expect town.olga.send(removal) fails e and e.message.contains("still runs through")
    town.change_plan(race => { race.course[1].district_id = town.old_town })
    town.olga.send(removal)
  })
}

expect not plan.has_passed(race_day, race_day.start_of_day() + 35h + 59m)
expect plan.has_passed(race_day, race_day.start_of_day() + 36h)

test "the server itself refuses waves and minutes that are outside their limits" {
  play(() => {
    town = planned_town()
    town.change_plan(race => { race.course[0].set_up = 5 })
    before = town.saved_plan()
    saved = json.encode(before)
    everyone = (saved.cut('[').1 else panic("the waves come first")).cut(']').0
    too_many = List.filled_by(21, id => everyone.replace(`"id":0`, "\"id\":{id}")).join(",")
    var mistakes: List<(Text, Text)> = [
      (everyone, ""),
      (everyone, too_many),
      ("Everyone", " "),
      ("3:00", "8:01"),
      (`"minutes_to_cross":0`, `"minutes_to_cross":121`),
    ]

    for minutes in ["-1", "1.5", "721"] {
      for field in [`"set_up":0`, `"set_up":5`] { mistakes.push((field, "\"set_up\":{minutes}")) }
    }

    for (right, wrong) in mistakes {
      expect status_of_saving(town, saved, saved.replace(right, wrong)) == 400
      expect town.saved_plan() == before
    }

    expect status_of_saving(town, saved, saved.replace("Everyone", "All")) == 200
  })
}

fn status_of_saving(town: helpers.Town, was: Str, now: Str) -> Int {
  town.olga.post("/_calls/planning/save", "\{\"change\":\{\"was\":{was},\"now\":{now}}}").status()
}
