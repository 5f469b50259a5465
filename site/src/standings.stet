// Where each district stands with a course, whether that's saved or still being edited.
import ../../share/closures { Stretch }
import ../../share/consent { Standing }
import ../../share/plan { Timing }
import ../../src/overview { DistrictStatus, Overview }
import ./chart { Bar }

pub fn saved_course(all: Overview) -> List<Stretch> {
  if all.race is some(race) { closures.stretches(race) } else { [] }
}

pub fn standing_of(district: DistrictStatus, course: [Stretch]) -> Standing {
  district.consent.standing(closures.in_district(course, district.id))
}

// A bar for each stretch that's in one of these districts.
pub fn bars(districts: [DistrictStatus], course: [Stretch], timing: Timing) -> List<Bar> {
  by_id = Map.of(districts, district => (district.id, standing_of(district, course)))
  course.filter_map(stretch => {
    district = try districts.first_where(it => it.id == stretch.district_id)
    closure = stretch.closure
    nearest = district.consent.nearest(closure)
    is_partly_accepted =
      nearest is some(it) and consent.overlaps(it, closure) and consent.holds_length(it, closure)
    Bar {
      stretch,
      district: district.name,
      standing: try by_id.get(district.id),
      accepted: if is_partly_accepted { nearest } else { none },
      runners: closures.runners_between(timing, stretch.from, stretch.to),
    }
  })
}

pub table label(standing: Standing) -> Str {
  :objected    => "Objected"
  :asked_again => "Asked again"
  :asked       => "Awaiting answer"
  :agreed      => "Agreed"
  :off_course  => "Not on the course"
}

pub table tone(standing: Standing) -> Literal {
  :objected              => "danger"
  :asked or :asked_again => "warning"
  :agreed                => "success"
  :off_course            => "muted"
}

pub view StandingBadge(standing: Standing) {
  <span class="badge {tone(standing)}">{label(standing)}</span>
}
