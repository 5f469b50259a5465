// A plan in words, just as it was typed, even where a field is blank or wrong.
import editing { Draft }
import ../../share/plan { Plan, Segment, Wave }
import ../../share/wording
import ../../src/overview { DistrictStatus }

pub data PlanText { race: Text, waves: List<Text>, segments: List<Text> }

pub fn of(typed: Draft<Plan?>, districts: [DistrictStatus]) -> PlanText {
  timing = typed.timing
  PlanText {
    race: "{shown(typed.name.text())}, {shown(timing.date.text())}, set-up {shown(timing.set_up.text())} min, clearing {shown(timing.clearing.text())} min",
    waves: timing.waves.map(wave => wave_line(wave)),
    segments: typed.course.map(segment => segment_line(segment, districts)),
  }
}

fn shown(text: Str) -> Text {
  if text.is_blank() { "(blank)" } else { text }
}

fn wave_line(wave: Draft<Wave>) -> Text {
  paces = "{shown(wave.fastest.text())} to {shown(wave.slowest.text())} per km"
  start = wave.start.value().map(it => wording.clock(it.hour * 60 + it.minute))
  crossing = "{shown(wave.minutes_to_cross.text())} min to cross"
  "{shown(wave.name.text())}, from {start else shown(wave.start.text())}, {paces}, {crossing}"
}

fn segment_line(segment: Draft<Segment>, districts: [DistrictStatus]) -> Text {
  length =
    segment.length.value().map(it => wording.kilometers(it.units)) else shown(segment.length.text())
  district = districts.first_where(it => it.id == segment.district_id.text())?.name else ""
  var line = "{shown(segment.street.text())}, {length} km, {shown(district)}"
  if not segment.set_up.text().is_blank() { line.add(", set-up {segment.set_up.text()} min") }
  if not segment.clearing.text().is_blank() { line.add(", clearing {segment.clearing.text()} min") }
  line
}
