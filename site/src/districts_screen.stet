// The organizers' list of districts.
import fields
import locale
import extra/data_table
import ../../share/closures { Stretch }
import ../../share/consent { Standing }
import ../../share/wording
import ../../src/districts
import ../../src/overview { DistrictStatus }
import ./layout { Shell }
import ./standings { StandingBadge }

pub data Row {
  id: Text,
  name: Text,
  standing: Standing,
  officers: Text,
  segments: Int,
  meters: Int,
}

pub Row is fields.Fields

const columns = [
  data_table.column("name", "District"),
  data_table.column("standing", "Standing", cell_class: "card-top"),
  data_table.column("officers", "Officers", cell_class: "wrap"),
  data_table.column("segments", "Segments"),
  data_table.column("meters", "Closed road"),
]

fn row_for(district: DistrictStatus, course: [Stretch]) -> Row {
  own = course.filter(stretch => stretch.district_id == district.id)
  Row {
    id: district.id,
    name: district.name,
    standing: standings.standing_of(district, course),
    officers: locale.list(district.officers.map(officer => copy officer.name)),
    segments: own.size,
    meters: own.sum(stretch => stretch.to - stretch.from),
  }
}

view DistrictsScreen() at "/districts" in Shell {
  live all = await Server.overview.get()
  live course = standings.saved_course(@all)
  live rows = @all.districts.map(district => row_for(district, @course))
  live table = data_table.table(@rows, row => row.id, columns, is_paged: false)

  <title>"Districts"</title>
  <header>
    <hgroup>
      <h1>"Districts"</h1>
      if @all.may_manage {
        <p>"Open one to appoint its officers, or to read its history."</p>
      }
    </hgroup>
    if @all.may_manage { <NewDistrictForm/> }
  </header>
  <data_table.Table
    table={@table}
    label="Districts"
    empty="Add each district that the course will cross."
  >
    view cell(row, field) {
      match field {
        "name" if @all.may_manage => <a class="row-link" href="/districts/{row.id}">{row.name}</a>
        "standing" => <StandingBadge standing={row.standing}/>
        "officers" if row.officers.is_empty() => <span class="warning">"No officer yet"</span>
        "meters" => "{wording.kilometers(row.meters)} km"
        else => "{@table.cell_text(row, field)}"
      }
    }
  </data_table.Table>
  if @all.may_manage and @all.race is none and not @rows.is_empty() {
    <p>"Once they're all here, " <a href="/plan">"plan the race"</a> "."</p>
  }
}

view NewDistrictForm() {
  <form
    class="row"
    on.submit={
      _ = await Server.districts.add(form)
      form.reset()
    }
  >
    <div><input name="name" aria-label="New district" placeholder="New district" required/></div>
    <button class="primary">"Add district"</button>
  </form>
}
