// Tells an officer just what's outside what they accepted.
import fields
import time
import extra/data_table
import ../../share/closures { Closure }
import ../../share/consent { Consent }
import ../../share/wording
import ./comparison { Comparison }
import ./times { Times }

// A length is empty unless the street has grown, and goes in the same cell as its times.
pub data Growth {
  id: Text,
  street: Text,
  accepted_length: Text,
  accepted: Text,
  asked_length: Text,
  asked: Text,
  change: Text,
}

pub Growth is fields.Fields

const columns = [
  data_table.column("street", "Street", sortable: false),
  data_table.column("accepted", "Accepted", sortable: false),
  data_table.column("asked", "Now asked", sortable: false),
  data_table.column("change", "Change", sortable: false, cell_class: "wrap"),
]

pub view GrowthTable(current: List<Closure>, answered: Consent, race_day: time.Date) {
  live table =
    data_table.table(grown(current, answered, race_day), row => row.id, columns, is_paged: false)

  <h3>"Outside what was accepted"</h3>
  <data_table.Table table={@table} label="Outside what was accepted" class="growth">
    view cell(row, field) {
      match field {
        "accepted" => <span>{row.accepted_length}<Times text={row.accepted}/></span>
        "asked" => <span>{row.asked_length}<Times text={row.asked}/></span>
        else => "{@table.cell_text(row, field)}"
      }
    }
  </data_table.Table>
}

fn grown(current: [Closure], answered: Consent, race_day: time.Date) -> List<Growth> {
  (outside, excesses) = (answered.outside(current), comparison.excesses_in(answered, current))
  var rows = List<Growth>()
  for position, closure in current {
    if not outside.has(closure) { continue }
    compared = comparison.compare(answered, excesses, closure)
    rows.push(Growth {
      id: "{position}",
      street: closure.street,
      accepted_length: length_prefix(compared?.longer?.accepted),
      accepted: if compared is some(it) { wording.times_on(race_day, it.accepted) } else { "None" },
      asked_length: length_prefix(compared?.longer?.asked),
      asked: wording.times_on(race_day, closure),
      change: if compared is some(it) { describe(it, closure) } else { "A new street" },
    })
  }

  rows
}

fn length_prefix(meters: Int?) -> Text { "{wording.kilometers(meters else return "")} km, " }

fn describe(compared: Comparison, asked: Closure) -> Text {
  Comparison { accepted, longer } = compared
  var changes = List<Text>()
  if longer is some(it) {
    changes.push("{wording.kilometers(it.asked - it.accepted)} km longer")
  }

  if comparison.is_another_day(accepted, asked) {
    changes.push("another day")
  } else {
    (earlier, later) = (accepted.closes - asked.closes, asked.reopens - accepted.reopens)
    if earlier > 0 { changes.push("closes {wording.duration(earlier)} earlier") }
    if later > 0 { changes.push("reopens {wording.duration(later)} later") }
  }

  sentence = changes.join(", ")
  "{sentence[..1].upper_ascii()}{sentence[1..]}"
}
