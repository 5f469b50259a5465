// Where each district stands with a course, whether that's saved or still being edited.
import ../../share/closures { Stretch }
import ../../share/consent { Standing }
import ../../share/plan { Timing }
import ../../src/overview { DistrictStatus, Overview }
import ./chart { Bar }
import ./comparison

pub fn saved_course(all: Overview) -> List<Stretch> {
  if all.race is some(race) { closures.stretches(race) } else { [] }
}

pub fn standing_of(district: DistrictStatus, course: [Stretch]) -> Standing {
  district.consent.standing(closures.in_district(course, district.id))
}

// A bar for each stretch that's in one of these districts.
pub fn bars(districts: [DistrictStatus], course: [Stretch], timing: Timing) -> List<Bar> {
  by_id = Map.of(districts, district => {
    current = closures.in_district(course, district.id)
    (
      district.id,
      (district.consent.standing(current), comparison.excesses_in(district.consent, current)),
    )
  })

  course.filter_map(stretch => {
    district = try districts.first_where(it => it.id == stretch.district_id)
    (standing, excesses) = try by_id.get(district.id)
    compared = comparison.compare(district.consent, excesses, stretch.closure)
    is_partly_accepted = compared is some(it)
      and comparison.overlaps(it.accepted, stretch.closure)
      and it.longer is none
    Bar {
      stretch,
      district: district.name,
      standing,
      accepted: if is_partly_accepted { compared?.accepted } else { none },
      runners: closures.runners_between(timing, stretch.from, stretch.to),
    }
  })
}

pub table label(standing: Standing) -> Str {
  :objected    => "Objected"
  :asked_again => "Asked again"
  :asked       => "Awaiting answer"
  :agreed      => "Agreed"
  :off_course  => "Not on the course"
}

pub table tone(standing: Standing) -> Literal {
  :objected              => "danger"
  :asked or :asked_again => "warning"
  :agreed                => "success"
  :off_course            => "muted"
}

pub view StandingBadge(standing: Standing) {
  <span class="badge {tone(standing)}">{label(standing)}</span>
}
