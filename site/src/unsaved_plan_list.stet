// Shows in full each of an organizer's unsaved plans that isn't in the form.
import drafts
import ./plan_text { PlanText }
import ./unsaved_plans

// `typed` is what the form holds, if it's drawn.
pub view UnsavedPlanList(typed: PlanText?) {
  live in_form = if typed is some(it) { unsaved_plans.draft_in_form(it) } else { none }

  for draft in drafts.all key draft.id {
    if draft.id == @in_form?.id { continue }
    words = unsaved_plans.as_left(draft) else continue
    <section class="card stack unsaved">
      <hgroup>
        <h2>"Your unsaved plan"</h2>
        <p>
          "This is just as you left it. It isn't in the form, and is kept until you save or discard it."
        </p>
      </hgroup>
      <p>{words.race}</p>
      <Lines heading="Waves" lines={words.waves}/>
      <Lines heading="Course" lines={words.segments}/>
      <div><button on.click={drafts.discard(draft)}>"Discard this plan"</button></div>
    </section>
  }
}

view Lines(heading: Str, lines: List<Text>) {
  <div>
    <h3>{heading}</h3>
    <ol>
      for i, line in lines key i { <li class="written">{line}</li> }
    </ol>
  </div>
}
