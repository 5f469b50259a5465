// The agreed schedule as a file, for those who plan around it, such as a bus company.
import browser
import csv
import ../../share/closures { Minute }
import ../../share/wording
import ./chart { Bar }

// The file is passed on without the screen's warning, so it names the districts with more to come.
pub fn download(bars: [Bar], not_agreed: [Text]) {
  var sheet = csv.Writer.for_people(',', [:words, :words])
  sheet.write_row(["Street", "District", "From km", "To km", "Closes", "Reopens"])
  for bar in bars {
    closure = bar.stretch.closure
    sheet.write_row([
      closure.street,
      bar.district,
      wording.kilometers(bar.stretch.from),
      wording.kilometers(bar.stretch.to),
      date_and_time(closure.closes),
      date_and_time(closure.reopens),
    ])
  }

  for district in not_agreed {
    sheet.write_row(["Not agreed: more closures are planned here", district, "", "", "", ""])
  }

  // Excel needs this mark to read the text as UTF-8.
  Files.download(File(["\u{feff}{sheet.take_text()}"], "agreed-road-closures.csv"))
}

fn date_and_time(minute: Minute) -> Text { "{wording.date_of(minute)} {wording.clock(minute)}" }
