// How times and distances are written, on the page and in what the server sends out.
import time
import unicode
import ./closures { Closure, Minute, minutes_a_day }
import ./plan { Kilometers }

const weekday_names = ["Monday", "Tuesday", "Wednesday", "Thursday", "Friday", "Saturday", "Sunday"]

pub fn long_date(day: time.Date) -> Text {
  "{weekday_names[day.weekday() - 1]}, {time.month_names[day.month - 1]} {day.day}, {day.year}"
}

pub fn clock(minute: Minute) -> Text {
  of_day = minute.floor_mod(minutes_a_day)
  "{(of_day / 60).zero_pad(2)}:{(of_day % 60).zero_pad(2)}"
}

pub fn date_of(minute: Minute) -> time.Date { time.date(Moment.from_ms(minute * 60_000)) }

// A time that isn't on race day says which day it's on.
pub fn time_on(race_day: time.Date, minute: Minute) -> Text {
  day = date_of(minute)
  if day == race_day { return clock(minute) }
  year = if day.year == race_day.year { "" } else { ", {day.year}" }
  "{clock(minute)} ({time.month_names[day.month - 1].first_bytes(3)} {day.day}{year})"
}

pub fn times_on(race_day: time.Date, closure: Closure) -> Text {
  "{time_on(race_day, closure.closes)}–{time_on(race_day, closure.reopens)}"
}

pub fn duration(minutes: Int) -> Text {
  match (minutes / 60, minutes % 60) {
    (0, rest) => "{rest} min"
    (hours, 0) => "{hours} h"
    (hours, rest) => "{hours} h {rest} min"
  }
}

// Without the unit, and without zeros at the end.
pub fn kilometers(meters: Int) -> Text {
  if meters % 1_000 == 0 { return "{meters / 1_000}" }
  var text = "{Kilometers.units(meters)}"
  while text.ends_with("0") { text.truncate(text.size - 1) }
  text
}

// A reader can't tell one run of spaces from another, so names are compared and searched like this.
pub fn single_spaced(text: Str) -> Text {
  // Unicode doesn't count the spaces that have no width.
  words = unicode.split_where(text, c => c.is_space() or c is '\u{200b}' | '\u{2060}' | '\u{feff}')
  words.filter(word => not word.is_empty()).join(" ")
}
