// Brings an organizer's unsaved plan back after someone else has saved.
//
// drafts.Autosave won't put a draft back if a row that it changes has been changed since, though a
// form that's open takes in such a change. So this keeps the saved plan that each draft was made
// from. The form goes back to that for a moment, gets its draft, and then follows the present plan.
import drafts
import form_state
import json { Json }
import storage
import ../../share/plan { Plan }

pub const form_id = "plan"

// `made_from` is a Plan as JSON, so that a later change to that type can't spoil the rest.
data Unsaved { made_from: Text }

// By draft id.
data Kept { plans: Map<Text, Unsaved> = Map() }

Kept is Json { is_saved = true }

live kept = storage.slot("unsaved-plans", Kept {}, area: :unsent)

// The drafts that didn't come back even so.
var given_up: List<Text> = []

// The draft to put back next, which is one that isn't being typed or sent. That waits until the
// form has no other changes.
live returning = if form_state.is_dirty(form_id) {
  none
} else {
  drafts.all.first_where(
    it => it.status is :editing | :restored | :not_saved
      and not it.has_new_edits
      and @kept.value.plans.has(it.id)
      and not @given_up.has(it.id)
  )?.id
}

// What the form should edit. It's the saved plan, except while a draft is being put back.
pub fn plan_to_edit(saved: Plan?) -> Plan? {
  unsaved = @kept.value.plans.get(@returning else return saved) else return saved
  json.try_decode<Plan?>(unsaved.made_from) else saved
}

fn is_in_form(draft: drafts.Summary) -> Bool {
  draft.has_form
    and draft.unshown.is_empty()
    and not draft.can_continue
    and draft.status is not :elsewhere | :sending_elsewhere
}

// Put this beside the form's drafts.Autosave.
pub view KeepPlan(saved: Plan?) {
  live made_from = json.encode(saved)

  // A draft that has only been put back is left as it was.
  live id_to_keep = if not form_state.is_dirty(form_id) {
    none
  } else {
    drafts.all.first_where(
      it => is_in_form(it) and (it.has_new_edits or not @kept.value.plans.has(it.id))
    )?.id
  }

  live draft_ids = drafts.all.map(it => copy it.id)

  task keep {
    restart on @id_to_keep, @made_from

    id = @id_to_keep else return
    unsaved = Unsaved { made_from: @made_from }
    @kept.change(it => { it.plans[id] = unsaved })
  }

  task give_up {
    restart on @returning

    id = @returning else return
    await sleep(2s)
    @given_up.push(id)
  }

  // It waits, since a draft from another tab or from before a crash takes a moment to be listed.
  task forget_the_rest {
    run while not Server.session_ended
    restart on @draft_ids

    await sleep(2s)
    ids = @draft_ids
    if @kept.value.plans.any((id, _) => not ids.has(id)) {
      @kept.change(it => it.plans.retain((id, _) => ids.has(id)))
    }
  }
}
