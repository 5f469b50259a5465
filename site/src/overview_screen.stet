// The whole course, and where each district stands.
import icons { Icon }
import locale
import ../../share/closures { Stretch }
import ../../share/consent { Standing }
import ../../share/plan { Plan }
import ../../share/wording
import ../../src/overview { DistrictStatus, Overview }
import ./chart { Chart }
import ./layout { Shell }
import ./standings { StandingBadge }
import ./wave_list { WaveList }

view OverviewScreen() at "/overview" in Shell {
  live all = await Server.overview.get()

  <title>"Overview"</title>
  if @all.race is some(race) and not race.course.is_empty() {
    <RaceOverview all={@all} race={race}/>
  } else {
    <h1>"Overview"</h1>
    <div class="empty">
      <p>"There's no course yet. Once there is, its closures are charted here."</p>
      if @all.may_manage { <a class="button primary" href="/plan">"Plan the race"</a> }
    </div>
  }
}

view RaceOverview(all: Overview, race: Plan) {
  live course = closures.stretches(race)
  live crossed = all.districts.filter(district => race.crosses(district.id))
  live agreed = @crossed.count(district => standings.standing_of(district, @course) is :agreed)
  live timing = race.timing

  earliest = @timing.waves.min_by(wave => wave.start) else panic("a plan has a wave")
  fastest =
    @timing.waves.min_by(wave => wave.fastest.seconds)?.fastest else panic("a plan has a wave")
  slowest =
    @timing.waves.max_by(wave => wave.slowest.seconds)?.slowest else panic("a plan has a wave")

  <header>
    <hgroup>
      <h1>{race.name}</h1>
      <p>"{wording.long_date(@timing.date)} · paces from {fastest} to {slowest} per km"</p>
    </hgroup>
    if all.may_manage {
      <a class="button" href="/plan"><Icon name={icons.pencil}/>"Edit the plan"</a>
    }
  </header>
  if all.is_over {
    <p class="alert">"Race day has passed. A new date will ask every district again."</p>
  } else if @agreed == @crossed.size {
    <p class="alert success">"Every district has agreed, and the whole schedule is public."</p>
  }
  <dl class="stats">
    <div><dt>"Districts agreed"</dt><dd>"{@agreed} of {@crossed.size}"</dd></div>
    <div><dt>"Distance"</dt><dd>"{wording.kilometers(plan.meters(race.course))} km"</dd></div>
    <div><dt>"Start"</dt><dd>{wording.clock(closures.start_minute(@timing, earliest))}</dd></div>
    if closures.last_reopening(@course) is some(last) {
      <div>
        <dt>"Last street reopens"</dt><dd>{wording.time_on(@timing.date, last)}</dd>
      </div>
    }
  </dl>
  <ul class="tiles" aria-label="Districts">
    for district in @crossed {
      <DistrictTile district={district} standing={standings.standing_of(district, @course)}/>
    }
  </ul>
  <section class="card stack">
    <h2>"When each street is closed"</h2>
    <Chart bars={standings.bars(all.districts, @course, @timing)} race_day={@timing.date}/>
  </section>
  <WaveList timing={@timing}/>
}

view DistrictTile(district: DistrictStatus, standing: Standing) {
  <li class="card tile-{standings.tone(standing)}">
    <h3>
      if district.may_open {
        <a href="/districts/{district.id}">{district.name}</a>
      } else {
        {district.name}
      }
    </h3>
    <StandingBadge standing={standing}/>
    if standing is :objected and district.last_reason is some(reason) { <q>{reason}</q> }
    if district.officers.is_empty() {
      <small class="warning">"No officer yet"</small>
    } else {
      <small class="muted">
        {locale.list(district.officers.map(officer => copy officer.name))}
      </small>
    }
  </li>
}
