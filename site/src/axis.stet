// The chart's time axis, which begins and ends on a round time.
import ../../share/closures { Closure, Minute, minutes_a_day }

const steps = [5, 10, 15, 30, 60, 120, 240, 360, 720]
const most_steps = 8

pub data Axis { from: Minute, to: Minute, step: Int }

pub fn around(spans: [Closure]) -> Axis {
  first = spans.map(span => span.closes).min() else 0
  last = spans.map(span => span.reopens).max() else 1
  least_step = (last - first).ceil_div(most_steps)
  step = steps.first_where(it => it >= least_step)
    else (least_step.ceil_div(minutes_a_day) * minutes_a_day)

  Axis { from: first.floor_div(step) * step, to: last.ceil_div(step) * step, step }
}

pub fn Axis.ticks(self) -> List<Minute> {
  List.filled_by((@to - @from) / @step + 1, i => @from + i * @step)
}

// How much of the axis that many minutes take up, as a percentage.
pub fn Axis.share(self, minutes: Int) -> F64 { F64(minutes) * 100.0 / F64(@to - @from) }

expect around([Closure { street: "", closes: 547, reopens: 899 }])
  == Axis { from: 540, to: 900, step: 60 }

expect around([Closure { street: "", closes: 541, reopens: 542 }]).ticks() == [540, 545]
