// Where each district stands with a course, whether that's saved or still being edited.
import ../../share/closures { Stretch }
import ../../share/consent { Standing }
import ../../share/plan { Timing }
import ../../src/overview { DistrictStatus, Overview }
import ./chart { Bar }
import ./comparison

pub fn saved_course(all: Overview) -> List<Stretch> {
  if all.race is some(race) { closures.stretches(race) } else { [] }
}

pub fn standing_of(district: DistrictStatus, course: [Stretch]) -> Standing {
  district.consent.standing(closures.in_district(course, district.id))
}

// A bar for each stretch that's in one of these districts, in course order.
pub fn bars(districts: [DistrictStatus], course: [Stretch], timing: Timing) -> List<Bar> {
  var all = districts.flat_map(district => bars_in(district, course, timing))
  all.sort_by(bar => bar.stretch.from)
  all
}

fn bars_in(district: DistrictStatus, course: [Stretch], timing: Timing) -> List<Bar> {
  own = course.filter(stretch => stretch.district_id == district.id)
  current = own.map(stretch => copy stretch.closure)
  standing = district.consent.standing(current)
  compared = comparison.of_all(district.consent, current)
  List.filled_by(own.size, i => Bar {
    stretch: own[i],
    district: district.name,
    note: :standing(standing),
    accepted: compared[i].cover(),
    runners: closures.runners_between(timing, own[i].from, own[i].to),
  })
}

pub table label(standing: Standing) -> Str {
  :objected    => "Objected"
  :asked_again => "Asked again"
  :asked       => "Awaiting answer"
  :agreed      => "Agreed"
  :off_course  => "Not on the course"
}

pub table tone(standing: Standing) -> Literal {
  :objected              => "danger"
  :asked or :asked_again => "warning"
  :agreed                => "success"
  :off_course            => "muted"
}

pub view StandingBadge(standing: Standing) {
  <span class="badge {tone(standing)}">{label(standing)}</span>
}
