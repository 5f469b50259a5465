// One district's closures and history. Its officers answer here.
import ../../share/closures { Stretch }
import ../../share/consent { Standing }
import ../../share/wording
import ../../src/answers { Question }
import ../../src/districts { NamedDistrict }
import ../../src/history
import ../../src/overview { DistrictStatus, Overview }
import ./answer_form { AnswerForm }
import ./chart { Chart }
import ./district_settings { NameCard, OfficersCard }
import ./growth { GrowthTable }
import ./history_list { HistoryList }
import ./layout { Shell }
import ./standings { StandingBadge }
import ./wave_list { WaveList }

view DistrictScreen(id: Text, before: Text? = none) at "/districts/{id}" in Shell {
  live all = await Server.overview.get()
  live page = await Server.history.of_district(id, before)

  if @all.districts.first_where(it => it.id == id) is some(district) {
    <title>{district.name}</title>
    <District all={@all} district={district}/>
    <div class={if @all.may_manage { "with-aside" } else { "stack" }}>
      <HistoryList district_id={id} page={@page} is_newest={before is none}/>
      if @all.may_manage {
        <aside class="stack">
          <OfficersCard district={district}/>
          <NameCard district={NamedDistrict { id, name: district.name }}/>
        </aside>
      }
    </div>
  } else {
    <h1>"There's no such district."</h1>
    <a href="/overview">"Go to the overview"</a>
  }
}

view District(all: Overview, district: DistrictStatus) {
  live course = standings.saved_course(all)
  live current = closures.in_district(@course, district.id)
  live standing = district.consent.standing(@current)

  <hgroup>
    <div class="row"><h1>{district.name}</h1><StandingBadge standing={@standing}/></div>
    if all.race is some(race) { <p>"{race.name} · {wording.long_date(race.timing.date)}"</p> }
  </hgroup>
  <Situation district={district} standing={@standing} is_over={all.is_over}/>
  if all.race is some(race) and not @current.is_empty() {
    <section class="card stack">
      <hgroup>
        <h2>"{@current.size.with_noun("closure", "closures")} in {district.name}"</h2>
        <p>
          "From the first runner of any wave through the last, with any time to set up barriers and clear the street."
        </p>
      </hgroup>
      <Chart
        bars={standings.bars([copy district], @course, race.timing)}
        race_day={race.timing.date}
        kind={:one_district(race.timing.waves)}
      />
      if @standing is not :agreed and not district.consent.accepted.is_empty() {
        <GrowthTable current={@current} answered={district.consent} race_day={race.timing.date}/>
      }
      if district.may_answer and not all.is_over {
        <AnswerForm
          question={Question {
            district_id: district.id,
            closures: @current,
            standing: @standing,
            revision: district.consent.revision,
          }}
          has_accepted={not district.consent.accepted.is_empty()}
        />
      }
    </section>
    <WaveList timing={race.timing}/>
  }
}

view Situation(district: DistrictStatus, standing: Standing, is_over: Bool) {
  if is_over {
    <p class="alert">"Race day has passed, so there's nothing left to answer."</p>
    return
  }
  <div class="alert {standings.tone(standing)}" role="status">
    <p>
      {explanation(standing, district.may_answer)}
      if standing is :objected and district.last_reason is some(reason) {
        " " <q class="written">{reason}</q>
      }
    </p>
  </div>
}

table explanation(standing: Standing, is_officer: Bool) -> Str {
  :asked       | true  => "The organizers ask to close these streets. Please accept, or say why not."
  :asked       | false => "This district hasn't answered yet."
  :asked_again | true  => "The plan has changed since your last answer. Please look again."
  :asked_again | false => "The plan has changed since this district's last answer, so it's asked again."
  :agreed      | true  => "You've agreed. You'll be asked again only if a closure falls outside what you accepted."
  :agreed      | false => "This district has agreed, and its closures are on the public schedule."
  :objected    | _     => "The district has objected to these closures:"
  :off_course  | _     => "The course doesn't run through this district, so there's nothing to answer."
}
