// What a plan that's being edited comes to.
import ../../share/closures { Stretch }
import ../../share/plan { Plan }
import ../../share/wording

pub view PlanSummary(race: Plan, stretches: List<Stretch>) {
  live meters = plan.meters(race.course)
  live extra = @meters - plan.marathon.units

  <dl class="facts">
    <dt>"Distance"</dt>
    <dd>"{wording.kilometers(@meters)} km"</dd>
    if closures.last_reopening(stretches) is some(last) {
      <dt>"Last street reopens"</dt>
      <dd>{wording.time_on(race.timing.date, last)}</dd>
    }
  </dl>
  if @extra != 0 {
    <p class="muted">
      "That's {wording.kilometers(@extra.abs())} km {if @extra < 0 { "short of" } else { "over" }} a marathon."
    </p>
  }
}
