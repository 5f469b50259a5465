// Tells an organizer who a change would ask again, before they save it.
import locale
import ../../share/closures { Stretch }
import ../../share/consent { Standing }
import ../../share/consent_spec { change_asks }
import ../../src/overview { DistrictStatus, Overview }
import ./standings

data Effect { key id: Text, name: Text, before: Standing, after: Standing, is_asked: Bool }

pub view PlanEffects(all: Overview, typed: List<Stretch>, is_changed: Bool) {
  live effects = effects_of(all, typed)
  live newly_asked = @effects.filter(it => it.is_asked)

  if is_changed {
    if @newly_asked.is_empty() {
      <p class="alert success" role="status">"Saving this asks nobody for a new answer."</p>
    } else {
      <p class="alert warning" role="status">
        "Saving this asks {locale.list(@newly_asked.map(it => copy it.name))} for an answer."
      </p>
    }
  }
  <ul class="effects">
    for effect in @effects {
      <li>
        <span>{effect.name}</span>
        <span class="badge {standings.tone(effect.after)}">
          {
            if is_changed {
              outcome(effect.before, effect.after, effect.is_asked)
            } else {
              standings.label(effect.after)
            }
          }
        </span>
      </li>
    }
  </ul>
}

// It goes by `change_asks`, as the claims on the server's mail do, so the two can't disagree.
fn effects_of(all: Overview, typed: [Stretch]) -> List<Effect> {
  spec saved_course = if all.race is some(race) { closures.stretches(race) } else { [] }
  claim every effect in result {
    any it in all.districts { tells_of(effect, it, saved_course, typed, all.is_over) }
  }

  claim every it in all.districts {
    if change_asks(saved_course, typed, all.is_over, it.id, it.consent) {
      any effect in result { tells_of(effect, it, saved_course, typed, all.is_over) }
    }
  }

  saved = standings.saved_course(all)
  effects = all.districts.map(district => effect_on(district, saved, typed, all.is_over))
  effects.filter(it => it.before is not :off_course or it.after is not :off_course)
}

spec fn tells_of(
  effect: Effect,
  district: DistrictStatus,
  saved: [Stretch],
  typed: [Stretch],
  is_over: Bool,
) -> Bool {
  effect.id == district.id
    and effect.name == district.name
    and effect.before == district.consent.standing(closures.in_district(saved, district.id))
    and effect.after == district.consent.standing(closures.in_district(typed, district.id))
    and effect.is_asked == change_asks(saved, typed, is_over, district.id, district.consent)
}

fn effect_on(
  district: DistrictStatus,
  saved: [Stretch],
  typed: [Stretch],
  is_over: Bool,
) -> Effect {
  claim tells_of(result, district, saved, typed, is_over)

  (before, after) = (standings.standing_of(district, saved), standings.standing_of(district, typed))
  Effect {
    id: district.id,
    name: district.name,
    before,
    after,
    is_asked: consent.is_newly_asked(before, after, is_over),
  }
}

table outcome(before: Standing, after: Standing, is_asked: Bool) -> Str {
  _         | :off_course  | _     => "Leaves the course"
  :agreed   | :agreed      | _     => "Stays agreed"
  _         | :agreed      | _     => "Agreed again"
  :objected | :objected    | _     => "Still objects"
  _         | :objected    | _     => "Objected before"
  _         | _            | false => "Awaiting answer"
  _         | :asked       | true  => "Will be asked"
  _         | :asked_again | true  => "Will be asked again"
}
