// The agreed schedule, for anyone who lives, works or drives near the course.
import icons { Icon }
import locale
import text_search
import time
import ../../share/closures { Closure, minutes_a_day }
import ../../share/wording
import ../../src/schedule { Schedule }
import ./chart { Bar, Chart }
import ./layout { Shell }
import ./spreadsheet

view ScheduleScreen(edit search: Text = "") at "/schedule" in Shell {
  live published = await Server.schedule.get()

  if @published is some(shown) {
    <title>"{shown.name}: road closures"</title>
    <Banner shown={shown}/>
    <Progress shown={shown}/>
    if not shown.stretches.is_empty() { <Streets shown={shown} search={edit @search}/> }
  } else {
    <h1>"Road closures"</h1>
    <p class="empty">
      "No course has been planned yet. Closures will be listed here as each district agrees to them."
    </p>
  }
}

view Banner(shown: Schedule) {
  <div class="banner">
    <p>"Road closures"</p>
    <h1>{shown.name}</h1>
    <p class="day"><Icon name={icons.calendar}/>{wording.long_date(shown.date)}</p>
  </div>
}

// A street that isn't listed mustn't be taken for one that stays open.
view Progress(shown: Schedule) {
  live waiting = not_agreed(shown)

  if shown.is_over {
    // A night race may still have streets closed.
    <p class="alert">
      "Race day has passed."
      if not @waiting.is_empty() {
        " This schedule leaves out closures in {locale.list(@waiting)} that weren't agreed."
      }
    </p>
  } else if @waiting.is_empty() {
    <p class="alert success">"Every district has agreed. These are all the closures."</p>
  } else {
    <p class="alert warning">
      "This schedule isn't complete. More closures are planned in {locale.list(@waiting)}, and will be listed once they're agreed."
    </p>
  }
}

view Streets(shown: Schedule, edit search: Text) {
  var at_time: time.TimeOfDay? = none
  live all_bars = bars_of(shown)
  live found =
    @all_bars.filter(bar => is_named(bar, @search) and is_closed_at(bar.stretch.closure, @at_time))

  <section class="card stack">
    <div class="row finder">
      <label>"Find a street or a district" <input type="search" value={edit @search}/></label>
      <label>"Closed at" <input type="time" value={edit @at_time}/></label>
      if not @search.is_empty() or @at_time is not none {
        <button
          class="ghost"
          on.click={
            @search = ""
            @at_time = none
          }
        >
          "Show all"
        </button>
      }
      <button class="ghost end" on.click={spreadsheet.download(@all_bars, not_agreed(shown))}>
        <Icon name={icons.download}/>"Spreadsheet"
      </button>
      <button class="ghost wide-only" on.click={Window.print()}>
        <Icon name={icons.printer}/>"Print"
      </button>
    </div>
    if @found.size < @all_bars.size {
      <p class="muted" role="status">
        "Showing {@found.size} of {@all_bars.size} agreed closures."
      </p>
    }
    if not @found.is_empty() {
      <Chart bars={@found} race_day={shown.date} kind={:schedule}/>
    }
  </section>
}

fn not_agreed(shown: Schedule) -> List<Text> {
  shown.districts.filter(it => not it.has_agreed).map(it => copy it.name)
}

fn bars_of(shown: Schedule) -> List<Bar> {
  shown.stretches.map(stretch => {
    district = shown.districts.first_where(it => it.id == stretch.district_id)
    Bar {
      stretch,
      district: district?.name else "",
      note: if district?.has_agreed == true { :all_listed } else { :more_to_come },
      accepted: stretch.closure,
    }
  })
}

fn is_named(bar: Bar, search: Str) -> Bool {
  wanted = wording.single_spaced(search)
  text_search.contains(wording.single_spaced(bar.stretch.closure.street), wanted)
    or text_search.contains(wording.single_spaced(bar.district), wanted)
}

// A closure may run past midnight, so this goes by how long after it begins the clock shows
// `wanted`.
fn is_closed_at(closure: Closure, wanted: time.TimeOfDay?) -> Bool {
  of_day = wanted else return true
  (of_day.hour * 60 + of_day.minute - closure.closes).floor_mod(minutes_a_day)
    < closure.reopens - closure.closes
}
