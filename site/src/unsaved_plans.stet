// Brings an organizer's unsaved plan back after someone else has saved, or else shows it in full.
//
// drafts.Autosave won't put a draft back if a row that it changes has been changed since, though a
// form that's open takes in such a change. So this keeps the saved plan that each draft was made
// from. The form goes back to that for a moment, gets its draft, and then follows the present plan.
import drafts
import form_state
import json { Json }
import storage
import ../../share/plan { Plan }
import ./plan_text { PlanText }

pub const form_id = "plan"

// `made_from` is a Plan as JSON, so that a later change to that type can't spoil the rest.
data Unsaved { made_from: Text, as_left: PlanText }

// By draft id.
data Kept { plans: Map<Text, Unsaved> = Map() }

Kept is Json { is_saved = true }

live kept = storage.slot("unsaved-plans", Kept {}, area: :unsent)

// The drafts that didn't come back even so.
var given_up: List<Text> = []

// The draft to put back next, which is one that isn't being typed or sent. That waits until the
// form has no other changes.
fn next_to_put_back() -> Text? {
  if form_state.is_dirty(form_id) { return none }
  drafts.all.first_where(
    it => it.status is :editing | :restored | :not_saved
      and not it.has_new_edits
      and @kept.value.plans.has(it.id)
      and not @given_up.has(it.id)
  )?.id
}

// What the form should edit. It's the saved plan, except while a draft is being put back.
pub fn plan_to_edit(saved: Plan?) -> Plan? {
  unsaved = @kept.value.plans.get(next_to_put_back() else return saved) else return saved
  json.try_decode<Plan?>(unsaved.made_from) else saved
}

// Stet doesn't say which draft the form is showing. One that it couldn't put back may have no text
// to list, as when it only clears a field, and is then told by its words.
fn draft_in_form(typed: PlanText) -> drafts.Summary? {
  if not form_state.is_dirty(form_id) { return none }
  unlisted = drafts.all.filter(
    it => it.has_form
      and it.unshown.is_empty()
      and not it.can_continue
      and it.status is not :elsewhere | :sending_elsewhere
  )

  unlisted.min_by(it => {
    as_left = @kept.value.plans.get(it.id)?.as_left
    (not it.has_new_edits, as_left != typed, as_left is not none)
  })
}

// `saved` is the plan that the form edits, and `typed` is what it holds, if it's drawn.
pub view UnsavedPlans(saved: Plan?, typed: PlanText?) {
  live made_from = json.encode(saved)
  live in_form = if typed is some(it) { draft_in_form(it) } else { none }
  live returning = next_to_put_back()
  live draft_ids = drafts.all.map(it => copy it.id)

  task keep {
    restart on @in_form, @made_from, typed

    // When the form takes another draft, it shows that a moment before the list of drafts does.
    await sleep(0s)
    (some(draft), some(as_left)) = (@in_form, typed) else return
    if not draft.has_new_edits and @kept.value.plans.has(draft.id) { return }
    unsaved = Unsaved { made_from: @made_from, as_left }
    @kept.change(it => { it.plans[draft.id] = unsaved })
  }

  task give_up {
    run while typed is not none
    restart on @returning

    id = @returning else return
    await sleep(2s)
    @given_up.push(id)
  }

  // It waits, since a draft from another tab or from before a crash takes a moment to be listed.
  task forget_the_rest {
    run while not Server.session_ended
    restart on @draft_ids

    await sleep(2s)
    ids = @draft_ids
    if @kept.value.plans.any((id, _) => not ids.has(id)) {
      @kept.change(it => it.plans.retain((id, _) => ids.has(id)))
    }
  }

  for draft in drafts.all key draft.id {
    if draft.id == @in_form?.id { continue }
    unsaved = @kept.value.plans.get(draft.id) else continue
    <section class="card stack unsaved">
      <hgroup>
        <h2>"Your unsaved plan"</h2>
        <p>
          "This is just as you left it. It isn't in the form, and is kept until you save or discard it."
        </p>
      </hgroup>
      <p>{unsaved.as_left.race}</p>
      <Lines heading="Waves" lines={unsaved.as_left.waves}/>
      <Lines heading="Course" lines={unsaved.as_left.segments}/>
      <div><button on.click={drafts.discard(draft)}>"Discard this plan"</button></div>
    </section>
  }
}

view Lines(heading: Str, lines: List<Text>) {
  <div>
    <h3>{heading}</h3>
    <ol>
      for i, line in lines key i { <li class="written">{line}</li> }
    </ol>
  </div>
}
