import ../../share/closures { Stretch }

type Kind = Int where 0 <= it <= 8
type Gap = List<Kind> where 1 <= it.size <= 3

const spaces = [
  " ",
  "\t",
  "\n",
  "\u{a0}",
  "\u{2009}",
  "\u{202f}",
  "\u{3000}",
  "\u{200b}",
  "\u{feff}",
]

fn spaced(gap: Gap) -> Text { gap.map(kind => Text(spaces[kind])).join("") }

test "any run of spaces matches any other, in a street, a district or the search" (
  saved: Gap,
  typed: Gap,
) {
  closure = Closure { street: "Old{spaced(saved)}Mill{spaced(saved)}Lane", closes: 0, reopens: 1 }
  bar = Bar {
    stretch: Stretch { district_id: "", from: 0, to: 1, closure },
    district: "West{spaced(saved)}End",
    note: :all_listed,
    accepted: none,
  }

  for search in ["old mill lane", "Mill L", " west end ", " "] {
    expect is_named(bar, search.replace(" ", spaced(typed)))
  }

  for search in ["Old Lane", "Mi ll", "Lane West"] {
    expect not is_named(bar, search.replace(" ", spaced(typed)))
  }
}
