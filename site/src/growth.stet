// Tells an officer just what's outside what they accepted.
import fields
import time
import extra/data_table
import ../../share/closures { Closure }
import ../../share/consent { Consent }
import ../../share/wording
import ./comparison { Comparison }
import ./times { Times }

// A length is empty unless the street has grown, and goes in the same cell as its times.
pub data Growth {
  id: Text,
  street: Text,
  accepted_length: Text,
  accepted: Text,
  asked_length: Text,
  asked: Text,
  change: Text,
}

pub Growth is fields.Fields

const columns = [
  data_table.column("street", "Street", sortable: false),
  data_table.column("accepted", "Accepted", sortable: false),
  data_table.column("asked", "Now asked", sortable: false),
  data_table.column("change", "Change", sortable: false, cell_class: "wrap"),
]

pub view GrowthTable(current: List<Closure>, answered: Consent, race_day: time.Date) {
  live table =
    data_table.table(grown(current, answered, race_day), row => row.id, columns, is_paged: false)

  <h3>"Outside what was accepted"</h3>
  <data_table.Table table={@table} label="Outside what was accepted" class="growth">
    view cell(row, field) {
      match field {
        "accepted" => <span>{row.accepted_length}<Times text={row.accepted}/></span>
        "asked" => <span>{row.asked_length}<Times text={row.asked}/></span>
        else => "{@table.cell_text(row, field)}"
      }
    }
  </data_table.Table>
}

fn grown(current: [Closure], answered: Consent, race_day: time.Date) -> List<Growth> {
  var rows = List<Growth>()
  for position, compared in comparison.of_outside(answered, current) {
    Comparison { asked, accepted, longer } = compared
    rows.push(Growth {
      id: "{position}",
      street: asked.street,
      accepted_length: length_prefix(longer?.accepted),
      accepted: if accepted is some(it) { wording.times_on(race_day, it) } else { "None" },
      asked_length: length_prefix(longer?.asked),
      asked: wording.times_on(race_day, asked),
      change: describe(compared),
    })
  }

  rows
}

fn length_prefix(meters: Int?) -> Text { "{wording.kilometers(meters else return "")} km, " }

fn describe(compared: Comparison) -> Text {
  shift = compared.shift() else return "A new street"
  var changes = List<Text>()
  if compared.longer is some(it) {
    changes.push("{wording.kilometers(it.asked - it.accepted)} km longer")
  }

  match shift {
    :another_day => changes.push("another day")
    :same_day(earlier, later) => {
      if earlier > 0 { changes.push("closes {wording.duration(earlier)} earlier") }
      if later > 0 { changes.push("reopens {wording.duration(later)} later") }
    }
  }

  sentence = changes.join(", ")
  "{sentence[..1].upper_ascii()}{sentence[1..]}"
}
