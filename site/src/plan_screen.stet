// Where the organizers edit the plan, and see what it comes to before they save it.
import drafts
import editing { Draft }
import widgets/toasts
import ../../share/closures { Stretch }
import ../../share/plan { Course, Plan, Segment, Timing }
import ../../src/example
import ../../src/overview { Overview }
import ../../src/planning
import ./chart { Chart }
import ./course_fields { CourseFields }
import ./layout { Field, Shell }
import ./plan_effects { PlanEffects }
import ./plan_summary { PlanSummary }
import ./plan_text
import ./standings
import ./unsaved_plan_list { UnsavedPlanList }
import ./unsaved_plans { ForgettingTask, RestoringTasks }
import ./wave_fields { WaveFields }

view PlanScreen() at "/plan" in Shell {
  live saved = await Server.planning.current()
  live all = await Server.overview.get()

  <title>"Plan"</title>
  <hgroup>
    <h1>"Plan"</h1>
    <p>"Try a change here. Nobody else sees it until you save."</p>
  </hgroup>
  <ForgettingTask/>
  if @all.districts.is_empty() {
    <UnsavedPlanList typed={none}/>
    <div class="empty">
      <p>"Each segment of the course is in a district, so add those first."</p>
      <div class="row">
        <a class="button primary" href="/districts">"Add the districts"</a>
        if @saved is none {
          <button on.click={await Server.example.load()}>"Load an example"</button>
        }
      </div>
    </div>
  } else {
    <PlanForm base={unsaved_plans.base_plan(@saved)} all={@all}/>
  }
}

// `base` is the saved plan, except for the moment when an unsaved one is put back on an older plan.
view PlanForm(base: Plan?, all: Overview) {
  var draft = Draft.of(base).preset((edit new) => if base is none {
    edit wave = new.timing.waves.add()
    wave.id.set(0)
    wave.name.set(plan.first_wave_name)
  })

  live timing = timing_so_far(@draft.timing)
  live typed = if @timing is none { none } else { @draft.value().map(race => race.tidied()) }
  live stretches = stretches_so_far(@timing, @draft.course)
  live words = plan_text.of(@draft, all.districts)

  <RestoringTasks base={base} typed={@words}/>
  <UnsavedPlanList typed={@words}/>
  <form
    id={unsaved_plans.form_id}
    class="with-aside"
    edits={edit @draft}
    key={1}
    on.submit={
      await Server.planning.save(form)
      toasts.show("The plan is saved.", kind: :success)
    }
  >
    <div class="stack">
      <section class="card stack">
        <h2>"Race"</h2>
        <Field label="Name" value={edit @draft.name} required/>
        <TimingFields timing={edit @draft.timing}/>
      </section>
      <WaveFields waves={edit @draft.timing.waves}/>
      <CourseFields
        course={edit @draft.course}
        all_districts={all.districts}
        stretches={@stretches}
        timing={@timing}
      />
    </div>
    <aside class="card stack">
      if @typed is some(race) {
        <PlanSummary race={race} stretches={@stretches}/>
        <PlanEffects all={all} typed={@stretches} is_changed={@typed != base}/>
      } else {
        <p class="muted">
          "Once every field is filled in correctly, this shows who will be asked."
        </p>
      }
      <drafts.Autosave name="plan"/>
      <footer>
        <button class="primary">"Save plan"</button>
        if @typed != base {
          <button type="button" on.click={form.reset()}>"Discard changes"</button>
        }
      </footer>
    </aside>
    if @typed is some(race) and not @stretches.is_empty() {
      <section class="card stack">
        <h2>"The closures that this plan needs"</h2>
        <Chart
          bars={standings.bars(all.districts, @stretches, race.timing)}
          race_day={race.timing.date}
        />
      </section>
    }
  </form>
}

fn timing_so_far(typed: Draft<Timing>) -> Timing? {
  timing = try typed.value()
  if plan.is_too_far_off(timing.date) { none } else { timing }
}

// A segment that's still being typed hides its own times and later ones, but not those before it.
fn stretches_so_far(timing: Timing?, typed: Draft<Course>) -> List<Stretch> {
  var segments = List<Segment>()
  for segment in typed { segments.push(segment.value() else break) }
  race = Plan {
    name: "Draft",
    timing: timing else return [],
    course: Course.of(segments) else return [],
  }

  closures.stretches(race.tidied())
}

view TimingFields(edit timing: Draft<Timing>) {
  <div class="timing-fields">
    <Field label="Race day" type="date" value={edit @timing.date} required/>
    <Field
      label="Set-up time"
      hint="Minutes before the first runner"
      inputmode="numeric"
      value={edit @timing.set_up}
      required
    />
    <Field
      label="Clearing time"
      hint="Minutes after the last runner"
      inputmode="numeric"
      value={edit @timing.clearing}
      required
    />
  </div>
}
