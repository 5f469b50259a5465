// Tells an organizer who a change would ask again, before they save it.
import locale
import ../../share/closures { Stretch }
import ../../share/consent { Standing }
import ../../src/overview { Overview }
import ./standings

data Effect { key id: Text, name: Text, before: Standing, after: Standing }

pub view PlanEffects(all: Overview, typed: List<Stretch>, is_changed: Bool) {
  live effects = effects_of(all, typed)
  live newly_asked = @effects.filter(it => consent.is_newly_asked(it.before, it.after))

  if is_changed {
    if @newly_asked.is_empty() {
      <p class="alert success" role="status">"Saving this asks nobody for a new answer."</p>
    } else {
      <p class="alert warning" role="status">
        "Saving this asks {locale.list(@newly_asked.map(it => copy it.name))} for an answer."
      </p>
    }
  }
  <ul class="effects">
    for effect in @effects {
      <li>
        <span>{effect.name}</span>
        <span class="badge {standings.tone(effect.after)}">
          {
            if is_changed {
              outcome(effect.before, effect.after)
            } else {
              standings.label(effect.after)
            }
          }
        </span>
      </li>
    }
  </ul>
}

fn effects_of(all: Overview, typed: [Stretch]) -> List<Effect> {
  saved = standings.saved_course(all)
  effects = all.districts.map(district => Effect {
    id: district.id,
    name: district.name,
    before: standings.standing_of(district, saved),
    after: standings.standing_of(district, typed),
  })

  effects.filter(it => it.before is not :off_course or it.after is not :off_course)
}

table outcome(before: Standing, after: Standing) -> Str {
  _                      | :off_course  => "Leaves the course"
  :agreed                | :agreed      => "Stays agreed"
  _                      | :agreed      => "Agreed again"
  :objected              | :objected    => "Still objects"
  _                      | :objected    => "Objected before"
  :asked or :asked_again | _            => "Awaiting answer"
  _                      | :asked       => "Will be asked"
  _                      | :asked_again => "Will be asked again"
}
