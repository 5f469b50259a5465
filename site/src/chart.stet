// Draws when each segment closes and reopens, against what its district has accepted.
import time
import ../../share/closures { Closure, Minute, Runners, Stretch }
import ../../share/consent { Standing }
import ../../share/plan { Waves }
import ../../share/wording
import ./axis { Axis }
import ./standings { StandingBadge }
import ./times { Times }

// `accepted` is what to draw as accepted. It's none if that doesn't overlap the closure, or if the
// closure is longer in any of the ways that comparison.stet lists. Visitors aren't told `runners`.
pub data Bar {
  stretch: Stretch,
  district: Text,
  note: DistrictNote,
  accepted: Closure?,
  runners: Runners? = none,
}

// What the reader is told of a bar's district. Visitors never get its standing, but only whether
// all of its closures are listed.
pub type DistrictNote = standing(Standing) | all_listed | more_to_come

fn Bar.is_objected_to(self) -> Bool { @note is :standing(:objected) }

// The organizers and officers see the whole `course`, and visitors see the `schedule`. One
// district's chart has no headings, and names each closure's first and last wave.
pub type Kind = course | schedule | one_district(Waves)

pub view Chart(bars: List<Bar>, race_day: time.Date, kind: Kind = :course) {
  live scale = axis.around(
    bars.map(bar => copy bar.stretch.closure) + bars.filter_map(bar => copy bar.accepted)
  )

  <figure class="chart" class.public={kind is :schedule} style.--steps={@scale.ticks().size - 1}>
    <div class="line axis" aria-hidden="true">
      <div class="track">
        for tick in @scale.ticks() {
          <span class="tick" style.left="{@scale.share(tick - @scale.from)}%">
            {wording.clock(tick)}
          </span>
        }
      </div>
    </div>
    <ol>
      for i, bar in bars key i {
        <li>
          if kind is not :one_district(_) and (i == 0 or bars[i - 1].district != bar.district) {
            <p class="district">
              {bar.district}
              match bar.note {
                :standing(standing) => <StandingBadge standing={standing}/>
                :more_to_come => <span class="badge warning">"More to come"</span>
                :all_listed => {}
              }
            </p>
          }
          <BarLine bar={bar} scale={@scale} race_day={race_day}/>
          if kind is :one_district(waves) and bar.runners is some(runners) {
            <RunnersLine runners={runners} waves={waves} race_day={race_day}/>
          }
        </li>
      }
    </ol>
    if kind is :schedule {
      <figcaption><span><i class="granted"></i>"Closed to traffic"</span></figcaption>
    } else {
      <Legend bars={bars}/>
    }
  </figure>
}

view BarLine(bar: Bar, scale: Axis, race_day: time.Date) {
  Stretch { from, to, closure, .. } = bar.stretch

  <div class="line">
    <p class="street">
      <span>{closure.street}</span>
      <small>"km {wording.kilometers(from)}–{wording.kilometers(to)}"</small>
    </p>
    <div class="track" aria-hidden="true">
      if bar.accepted is some(accepted) {
        <Span kind="spare" scale={scale} from={accepted.closes} to={accepted.reopens}/>
      }
      <Span
        kind={if bar.is_objected_to() { "refused" } else { "wanted" }}
        scale={scale}
        from={closure.closes}
        to={closure.reopens}
      />
      if bar.accepted is some(accepted) {
        <Span
          kind="granted"
          scale={scale}
          from={max(closure.closes, accepted.closes)}
          to={min(closure.reopens, accepted.reopens)}
        />
      }
      for i, (begins, ends) in barrier_times(bar) key i {
        <Span kind="barrier" scale={scale} from={begins} to={ends}/>
      }
    </div>
    <p class="hours"><Times text={wording.times_on(race_day, closure)}/></p>
  </div>
}

view RunnersLine(runners: Runners, waves: Waves, race_day: time.Date) {
  <p class="runners">
    <small>
      "First runner in at {wording.time_on(race_day, runners.enters)} · {waves[runners.first_wave].name}"
    </small>
    <small>
      "Last out at {wording.time_on(race_day, runners.leaves)} · {waves[runners.last_wave].name}"
    </small>
  </p>
}

// The set-up and the clearing, leaving out one that takes no time.
fn barrier_times(bar: Bar) -> List<(Minute, Minute)> {
  runners = bar.runners else return []
  Closure { closes, reopens, .. } = bar.stretch.closure
  [(closes, runners.enters), (runners.leaves, reopens)].filter(((begins, ends)) => begins < ends)
}

view Span(kind: Literal, scale: Axis, from: Minute, to: Minute) {
  <span
    class="span {kind}"
    style.left="{scale.share(from - scale.from)}%"
    style.width="{scale.share(to - from)}%"
  ></span>
}

// It only explains the kinds of bar that are drawn.
view Legend(bars: List<Bar>) {
  live unaccepted = bars.filter(
    bar => not (bar.accepted is some(it) and consent.holds_times(it, bar.stretch.closure))
  )
  live has_spare =
    bars.any(bar => bar.accepted is some(it) and not consent.holds_times(bar.stretch.closure, it))

  <figcaption>
    if bars.any(bar => bar.accepted is not none) { <span><i class="granted"></i>"Accepted"</span> }
    if @unaccepted.any(bar => not bar.is_objected_to()) {
      <span><i class="wanted"></i>"Not accepted yet"</span>
    }
    if @unaccepted.any(bar => bar.is_objected_to()) {
      <span><i class="refused"></i>"Objected to"</span>
    }
    if @has_spare {
      <span><i class="spare"></i>"Accepted, but not needed now"</span>
    }
    if bars.any(bar => not barrier_times(bar).is_empty()) {
      <span><i class="shape"></i>"Runners"</span>
      <span><i class="shape barrier"></i>"Set-up and clearing"</span>
    }
  </figcaption>
}
