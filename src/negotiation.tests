// Plays random negotiations against the server, and compares the public schedule, the mail and the
// histories with a plain model that shares no code with it.
import calls { Seen }
import server/scenarios { anonymous, checkpoint, wait }
import ../share/plan { Kilometers, Street }
import ./answers { Question }
import ./helpers { pace, planned_town, race_day, wave }
import ./main { play }
import ./schedule { Schedule }

type Position = Int where 0 <= it <= 2
type Minutes = Int where 0 <= it <= 3
type Nudge = Int where -3 <= it <= 3

// A Bool says whether it's Harbor, and not Old Town.
type Step =
  | start(Nudge)
  | fastest(Nudge)
  | slowest(Nudge)
  | wave(Position, Nudge, Nudge)  // It adds a wave or changes it, with a start and a pace.
  | crossing(Minutes)
  | drop_wave(Position)
  | barriers(Minutes, Minutes)  // The race's minutes of set-up and of clearing.
  | own_barriers(Position, Minutes?, Minutes?)
  | length(Position, Nudge)
  | street(Position, Position)  // It gives a segment one of the three names.
  | district(Position, Bool)
  | accept(Bool)
  | object(Bool)
  | take_back(Bool)

type Steps = List<Step> where it.size <= 20

const street_names: List<Street> = ["High St", "Quay", "Mill Lane"]

// A street's number, the minutes of the day at which it closes and reopens, and its whole length.
type Times = (Int, Int, Int, Int)

// A closure, with the length of its own segment.
type Line = (Times, Int)

data Model {
  start: Int = 30,
  fastest: Int = 180,
  slowest: Int = 480,
  crossing: Int = 0,
  more_waves: Map<Int, (Int, Int)> = Map(),  // Each one's start and its only pace, by id.
  barriers: (Int, Int) = (0, 0),
  own_barriers: List<(Minutes?, Minutes?)> = [(none, none), (none, none), (none, none)],
  meters: List<Int> = [2_300, 4_100, 3_600],
  streets: List<Int> = [0, 1, 2],
  in_harbor: List<Bool> = [false, true, false],
  accepted: List<(Bool, List<Line>)> = [],  // One for each answer.
  objected_to: Map<Bool, List<Line>> = Map(),
}

// It counts the minutes off one by one, so it does no rounding of its own.
fn Model.times(self, position: Int) -> Times {
  (from, to) = (@meters[..position].sum(), @meters[..position + 1].sum())
  runners = [(@start, @fastest), (@start + @crossing, @slowest)] + @more_waves.values()
  var closes = 0, reopens = 0
  while runners.all(((start, seconds)) => (closes + 1 - start) * 60_000 <= from * seconds) {
    closes += 1
  }

  while runners.any(((start, seconds)) => (reopens - start) * 60_000 < to * seconds) {
    reopens += 1
  }

  closes -= @own_barriers[position].0 else @barriers.0
  reopens += @own_barriers[position].1 else @barriers.1
  same_street = [0, 1, 2].filter(
    it => @streets[it] == @streets[position] and @in_harbor[it] == @in_harbor[position]
  )

  whole = same_street.sum(it => @meters[it])
  (@streets[position], 540 + closes, 540 + reopens, whole)
}

fn Model.line(self, position: Int) -> Line { (@times(position), @meters[position]) }

fn Model.wanted(self, is_harbor: Bool) -> List<Line> {
  [0, 1, 2].filter(position => @in_harbor[position] == is_harbor).map(position => @line(position))
}

fn meters_closed(lines: [Line], street: Int, minute: Int) -> Int {
  lines.filter(((it, _)) => it.0 == street and it.1 <= minute < it.2).sum(it => it.1)
}

fn Model.has_accepted(self, is_harbor: Bool, now: Times) -> Bool {
  answers = @accepted.filter(it => it.0 == is_harbor).map(it => copy it.1)
  held = @wanted(is_harbor).filter(
    ((it, _)) => answers.any(
      answer => answer.any(
        ((then, _)) => then.0 == it.0 and then.1 <= it.1 and it.2 <= then.2 and it.3 <= then.3
      )
    )
  )

  for minute in now.1..now.2 {
    closed = meters_closed(held, now.0, minute)
    if answers.all(answer => meters_closed(answer, now.0, minute) < closed) { return false }
  }

  held.any(it => it.0 == now)
}

fn Model.has_agreed(self, is_harbor: Bool) -> Bool {
  @wanted(is_harbor).all(now => @has_accepted(is_harbor, now.0))
}

// A street stays unless it's new to its district, or visitors would see more than was accepted.
fn Model.listed(self) -> List<Line> {
  [0, 1, 2].filter(it => @has_accepted(@in_harbor[it], @times(it))).map(it => @line(it))
}

fn Model.is_asked(self, is_harbor: Bool) -> Bool {
  not @has_agreed(is_harbor) and @objected_to.get(is_harbor) != @wanted(is_harbor)
}

fn Model.apply(edit self, step: Step) {
  match step {
    :start(nudge) => @start = 30 + nudge
    :fastest(nudge) => @fastest = 180 + nudge * 7
    :slowest(nudge) => @slowest = 480 + nudge * 7
    :wave(id, start, seconds) => @more_waves[id + 1] = (30 + start * 3, 330 + seconds * 60)
    :crossing(minutes) => @crossing = minutes
    :drop_wave(id) => _ = @more_waves.swap_remove(id + 1)
    :barriers(set_up, clearing) => @barriers = (set_up, clearing)
    :own_barriers(position, set_up, clearing) => @own_barriers[position] = (set_up, clearing)
    :length(position, nudge) => @meters[position] += nudge * 31
    :street(position, street) => @streets[position] = street
    :district(position, is_harbor) => @in_harbor[position] = is_harbor
    :accept(by) => if not @has_agreed(by) {
      @accepted.push((by, @wanted(by)))
      _ = @objected_to.swap_remove(by)
    }
    :object(by) | :take_back(by) => if not @wanted(by).is_empty() {
      if step is :take_back(_) or @has_agreed(by) { @accepted.retain(it => it.0 != by) }
      @objected_to[by] = @wanted(by)
    }
  }
}

fn Model.save(self, town: helpers.Town) {
  town.change_plan(race => {
    race.timing.waves[0].start.minute = @start
    race.timing.waves[0].fastest = pace(@fastest)
    race.timing.waves[0].slowest = pace(@slowest)
    race.timing.waves[0].minutes_to_cross = @crossing
    race.timing.waves.truncate(1)
    for id, (start, seconds) in @more_waves {
      race.timing.waves.push(wave("Wave", "09:{start}", seconds, seconds, id: id))
    }

    (race.timing.set_up, race.timing.clearing) = @barriers
    for position in 0..3 {
      race.course[position].set_up = @own_barriers[position].0
      race.course[position].clearing = @own_barriers[position].1
      race.course[position].street = street_names[@streets[position]]
      race.course[position].length = Kilometers.units(@meters[position])
      race.course[position].district_id = if @in_harbor[position] {
        town.harbor
      } else {
        town.old_town
      }
    }
  })
}

fn published(shown: Schedule) -> List<Line> {
  midnight = race_day.day_number() * 1_440
  shown.stretches.map(it => {
    street =
      street_names.find_where(name => name == it.closure.street) else panic("it's one of them")
    whole = it.closure.street_meters else panic("a plan's closure has its length")
    times = (Int(street), it.closure.closes - midnight, it.closure.reopens - midnight, whole)
    (times, it.to - it.from)
  })
}

fn negotiate(steps: [Step]) {
  town = planned_town()
  (hal, otto) = (town.officer("hal", town.harbor), town.officer("otto", town.old_town))
  var model = Model {}, answered = List<Question>()
  model.save(town)
  wait(5s)
  for step in [Step.accept(true), :accept(false)] + steps {
    (before, since) = (copy model, checkpoint())
    histories = town.histories()
    model.apply(step)
    model.save(town)
    for i, history in town.histories() {
      expect (history == histories[i]) == (model.wanted(i == 1) == before.wanted(i == 1))
    }

    if step is :accept(by) | :object(by) | :take_back(by) and not model.wanted(by).is_empty() {
      seen = Seen.of(town.question(if by { town.harbor } else { town.old_town }))
      answer = if step is :accept(_) {
        Server.answers.accept(seen)
      } else {
        Server.answers.object(seen, "No.", step is :take_back(_))
      }

      (if by { hal } else { otto }).send(answer)
      if not (step is :accept(_) and before.has_agreed(by)) { answered.push(seen.value) }
    }

    // A screen from before a district's latest answer never answers, whatever has happened since.
    for question in answered {
      (officer, stale) =
        (if question.district_id == town.harbor { hal } else { otto }, Seen.of(question))
      for answer in [Server.answers.accept(stale), Server.answers.object(stale, "Late.")] {
        expect officer.send(answer) fails e and e.kind is :invalid
      }
    }

    shown = anonymous().send(Server.schedule.get()) else panic("there's a course")
    expect published(shown) == model.listed()
    expect shown.districts.filter(it => not it.has_agreed).map(it => it.id == town.harbor)
      == [false, true].filter(is_harbor => not model.has_agreed(is_harbor))

    wait(5s)
    for (name, is_harbor) in [("hal", true), ("otto", false)] {
      is_newly_asked = model.is_asked(is_harbor) and not before.is_asked(is_harbor)
      expect since.outgoing_calls("MAIL {name}@example.com").size
        == if is_newly_asked { 1 } else { 0 }
    }
  }
}

test "visitors see, and officers are mailed, just what a plain model says" (steps: Steps)
    with scenarios {
  set_time_limit(3m)
  play(() => negotiate(steps))
}

// Random steps seldom come back to the very same times.
test "the model agrees when the plan goes back and forth around an objection" with scenarios {
  (slower, slowest, back) = (Step.slowest(2), Step.slowest(3), Step.slowest(0))
  objection = each(Step.object(true), :take_back(true))
  play(() => negotiate([
    slowest,
    objection,
    back,
    slowest,
    slower,
    slowest,
    slower,
    :accept(true),
    slowest,
    back,
  ]))
}

// Nor do they often give Old Town's two segments one name, and then change its length.
test "the model agrees when a street of two segments shrinks, grows and leaves" with scenarios {
  (shorter, longer) = (Step.length(0, -1), Step.length(2, 1))
  play(() => negotiate([
    :street(2, 0),
    :accept(false),
    :slowest(-3),
    shorter,
    longer,
    longer,
    each(Step.accept(false), :object(false)),
    :district(2, true),
    :district(2, false),
    shorter,
  ]))
}

// Nor do a wave and the barrier times often cancel out.
test "the model agrees when other waves and minutes come to the same closures" with scenarios {
  play(() => negotiate([
    :barriers(1, 2),
    each(Step.accept(true), :object(true)),
    :own_barriers(1, some(1), some(2)),
    :barriers(3, 3),
    :wave(0, 0, 0),
    :crossing(2),
    :own_barriers(1, some(1), some(0)),
    :wave(1, -3, 3),
    :drop_wave(1),
    :own_barriers(1, none, none),
  ]))
}
