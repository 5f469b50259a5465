// Brings an organizer's unsaved plan back after someone else has saved. One that doesn't come back
// is shown in full, by unsaved_plan_list.stet.
//
// drafts.Autosave won't put a draft back if a row that it changes has been changed since, though a
// form that's open takes in such a change. So this keeps the saved plan that each draft was made
// from. The form goes back to that for a moment, gets its draft, and then follows the present plan.
import drafts
import form_state
import json { Json }
import storage
import ../../share/plan { Plan }
import ./plan_text { PlanText }

pub const form_id = "plan"

// Stet doesn't say when it has failed to put a draft back, or when it has listed every draft. Each
// takes only a moment, so these are long enough to be sure.
const time_to_put_back = 2s
const time_to_list_drafts = 2s

// `made_from` is a Plan as JSON, so that a later change to that type can't spoil the rest.
data Unsaved { made_from: Text, as_left: PlanText }

// By draft id.
data Kept { plans: Map<Text, Unsaved> = Map() }

Kept is Json { is_saved = true }

live kept = storage.slot("unsaved-plans", Kept {}, area: :unsent)

// The drafts that didn't come back, even on the plan that they were made from.
var given_up: List<Text> = []

// The draft to put back next, which is one that isn't being typed or sent. That waits until the
// form has no other changes. As a `live` value of this file, it made `stet build` refuse the
// server's claims about mail.
fn next_to_put_back() -> Text? {
  if form_state.is_dirty(form_id) { return none }
  drafts.all.first_where(
    it => it.status is :editing | :restored | :not_saved
      and not it.has_new_edits
      and @kept.value.plans.has(it.id)
      and not @given_up.has(it.id)
  )?.id
}

// The plan that the form's changes are made to. It's the saved plan, except that while a draft is
// being put back, it's the older one that the draft was made from.
pub fn base_plan(saved: Plan?) -> Plan? {
  unsaved = @kept.value.plans.get(next_to_put_back() else return saved) else return saved
  json.try_decode<Plan?>(unsaved.made_from) else saved
}

// It's none if nothing has been kept for the draft yet, or if an earlier release left it.
pub fn as_left(draft: drafts.Summary) -> PlanText? { @kept.value.plans.get(draft.id)?.as_left }

// Stet doesn't say which draft the form is showing, so this rules out those that it lists. That
// can leave several, since one that it couldn't put back may have no text to list, as when it only
// clears a field.
pub fn draft_in_form(typed: PlanText) -> drafts.Summary? {
  if not form_state.is_dirty(form_id) { return none }
  unlisted = drafts.all.filter(
    it => it.has_form
      and it.unshown.is_empty()
      and not it.can_continue
      and it.status is not :elsewhere | :sending_elsewhere
  )

  being_typed = unlisted.filter(it => it.has_new_edits)
  likeliest = if being_typed.is_empty() { unlisted } else { being_typed }
  likeliest.min_by(it => Int(likeness(as_left(it), typed)))
}

// How the words that were kept for a draft compare with the form's. The likeliest comes first.
type Likeness = same_words | no_words_kept | other_words

fn likeness(kept_words: PlanText?, typed: PlanText) -> Likeness {
  words = kept_words else return :no_words_kept
  if words == typed { :same_words } else { :other_words }
}

// This draws nothing. Put it beside the form, since no draft can be put back without its tasks.
// `typed` is what the form holds.
pub view RestoringTasks(base: Plan?, typed: PlanText) {
  live made_from = json.encode(base)
  live in_form = draft_in_form(typed)
  live returning = next_to_put_back()

  task keep_base_and_words {
    restart on @in_form, @made_from, typed

    // When the form takes another draft, it shows that a moment before the list of drafts does.
    await sleep(0s)
    draft = @in_form else return
    if not draft.has_new_edits and @kept.value.plans.has(draft.id) { return }
    unsaved = Unsaved { made_from: @made_from, as_left: typed }
    @kept.change(it => { it.plans[draft.id] = unsaved })
  }

  // A draft that comes back makes the form dirty, which stops this. One that doesn't would
  // otherwise leave the form on the older plan for good.
  task give_up {
    restart on @returning

    id = @returning else return
    await sleep(time_to_put_back)
    @given_up.push(id)
  }
}

// This draws nothing either. It drops what was kept for drafts that have been saved or discarded,
// so it has to run even while there's no form.
pub view ForgettingTask() {
  live draft_ids = drafts.all.map(it => copy it.id)

  task forget {
    run while not Server.session_ended
    restart on @draft_ids

    // A draft from another tab, or from before a crash, isn't listed at once.
    await sleep(time_to_list_drafts)
    ids = @draft_ids
    if @kept.value.plans.any((id, _) => not ids.has(id)) {
      @kept.change(it => it.plans.retain((id, _) => ids.has(id)))
    }
  }
}
