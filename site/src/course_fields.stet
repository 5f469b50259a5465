// The part of the plan's form that lists the segments in order.
import editing { Draft }
import icons { Icon }
import extra/sortable { Sortable }
import ../../share/closures { Stretch }
import ../../share/plan { BarrierMinutes, Course, Segment, Timing }
import ../../share/wording
import ../../src/overview { DistrictStatus }
import ./times { Times }

data Row { id: Int, position: Size }

// `stretches` ends before the first segment that's blank or wrong.
pub view CourseFields(
  edit course: Draft<Course>,
  all_districts: List<DistrictStatus>,
  stretches: List<Stretch>,
  timing: Timing?,
) {
  live rows =
    List.filled_by(@course.size, position => Row { id: id_of(@course[position]), position })

  // A course usually stays in one district for several segments.
  fn add_segment() {
    district_id = @course.last()?.district_id.value() else all_districts.first()?.id else ""
    edit segment = @course.add()
    segment.id.set(Random.below(1 << 50))
    segment.district_id.set(district_id)
    Window.focus("street-{@course.size - 1}")
  }

  fn move_segment(move: sortable.Move<Int>) {
    from = @course.find_where(segment => id_of(segment) == move.id) else return
    segment = @course.remove(from)
    @course.insert(min(move.to.index, @course.size), segment)
  }

  <section class="card stack course">
    <hgroup>
      <h2>"Course"</h2>
      <p>
        "From the start to the finish. Drag a segment by its handle to move it. Leave its set-up or clearing minutes blank to use the race's."
      </p>
    </hgroup>
    if not @rows.is_empty() {
      <div class="segment headings" aria-hidden="true">
        <span>"Street"</span>
        <span>"Length, km"</span>
        <span>"District"</span>
        <span>"Set-up"</span>
        <span>"Clearing"</span>
        <span>"Closed"</span>
      </div>
    }
    <Sortable
      items={@rows}
      id={row => row.id}
      name={row => "segment {row.position + 1}"}
      label="Segments"
      by_handle_only={true}
      on.move={move_segment(value)}
    >
      view row(row) {
        if row.position >= @course.size { return }
        <div class="segment">
          <SegmentFields
            segment={edit @course[row.position]}
            position={row.position}
            all_districts={all_districts}
            timing={timing}
          />
          <span class="times">
            if stretches.get(row.position) is some(stretch) and timing?.date is some(day) {
              <Times text={wording.times_on(day, stretch.closure)}/>
            }
          </span>
          <button
            type="button"
            class="ghost icon small"
            aria-label="Remove segment {row.position + 1}"
            on.click={@course.retain(segment => id_of(segment) != row.id)}
          >
            <Icon name={icons.x}/>
          </button>
        </div>
      }
    </Sortable>
    <div>
      <button type="button" on.click={add_segment()}><Icon name={icons.plus}/>"Add segment"</button>
    </div>
  </section>
}

fn id_of(segment: Draft<Segment>) -> Int { segment.id.value() else 0 }

view SegmentFields(
  edit segment: Draft<Segment>,
  position: Size,
  all_districts: List<DistrictStatus>,
  timing: Timing?,
) {
  <div class="street">
    <input
      id="street-{position}"
      aria-label="Street {position + 1}"
      placeholder="Street"
      value={edit @segment.street}
      required
    />
  </div>
  <div class="length">
    <input
      aria-label="Length {position + 1}"
      placeholder="km"
      inputmode="decimal"
      value={edit @segment.length}
      required
    />
  </div>
  <div class="place">
    <select aria-label="District {position + 1}" value={edit @segment.district_id} required>
      for district in all_districts { <option value={district.id}>{district.name}</option> }
    </select>
  </div>
  <OwnMinutes
    label="Set-up"
    position={position}
    of_race={timing?.set_up}
    value={edit @segment.set_up}
  />
  <OwnMinutes
    label="Clearing"
    position={position}
    of_race={timing?.clearing}
    value={edit @segment.clearing}
  />
}

// While it's blank, it shows the race's minutes in gray.
view OwnMinutes(label: Str, position: Size, of_race: BarrierMinutes?, ...input) {
  <div class="minutes">
    <label>
      <span>{label}</span>
      <input
        aria-label="{label} {position + 1}"
        placeholder={of_race.map(minutes => "{minutes}")}
        inputmode="numeric"
        ...
      />
    </label>
  </div>
}
