// The agreed schedule as a file, for those who plan around it, such as a bus company.
import browser
import csv
import ../../share/closures { Minute }
import ../../share/wording
import ./chart { Bar }

pub fn download(bars: [Bar]) {
  var sheet = csv.Writer.for_people(',', [:words, :words])
  sheet.write_row(["Street", "District", "From km", "To km", "Closes", "Reopens"])
  for bar in bars {
    closure = bar.stretch.closure
    sheet.write_row([
      closure.street,
      bar.district,
      wording.kilometers(bar.stretch.from),
      wording.kilometers(bar.stretch.to),
      date_and_time(closure.closes),
      date_and_time(closure.reopens),
    ])
  }

  // Excel needs this mark to read the text as UTF-8.
  Files.download(File(["\u{feff}{sheet.take_text()}"], "agreed-road-closures.csv"))
}

fn date_and_time(minute: Minute) -> Text { "{wording.date_of(minute)} {wording.clock(minute)}" }
