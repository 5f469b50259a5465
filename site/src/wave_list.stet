// Shows the waves to the organizers and the officers.
import fields
import extra/data_table
import ../../share/closures
import ../../share/plan { Timing }
import ../../share/wording

pub data WaveRow { id: Text, name: Text, start: Text, crossing: Text, paces: Text }

pub WaveRow is fields.Fields

const columns = [
  data_table.column("name", "Wave", sortable: false, cell_class: "wrap"),
  data_table.column("start", "Start", sortable: false),
  data_table.column("crossing", "To cross the line", sortable: false),
  data_table.column("paces", "Pace per km", sortable: false),
]

pub view WaveList(timing: Timing) {
  live table = data_table.table(rows_of(timing), row => row.id, columns, is_paged: false)

  <section class="card stack wave-list">
    <h2>"Waves"</h2>
    <data_table.Table table={@table} label="Waves"/>
  </section>
}

fn rows_of(timing: Timing) -> List<WaveRow> {
  timing.waves.map(wave => WaveRow {
    id: "{wave.id}",
    name: wave.name,
    start: wording.clock(closures.start_minute(timing, wave)),
    crossing: wording.duration(wave.minutes_to_cross),
    paces: "{wave.fastest} to {wave.slowest}",
  })
}
