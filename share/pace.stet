// How long a runner takes over a kilometer, which people write as in 5:30.

pub data Pace { seconds: PaceSeconds }
pub type PaceSeconds = Int where 60 <= it < 3_600

pub Pace is Shown {
  fn text(self) -> Text { "{@seconds / 60}:{(@seconds % 60).zero_pad(2)}" }
}

pub Pace is FromText {
  misfit = "must be minutes and seconds, from 1:00 to 59:59"

  // A pace such as 5.30 is refused, since it could mean 5:30 or 5:18.
  fn read(text: Str) -> Pace? {
    (minutes_text, rest) = text.trim().cut(':')
    seconds_text = rest else "00"
    if minutes_text.size > 2 or seconds_text.size != 2 { return none }
    (minutes, seconds) = (try minutes_text.parse_digits(10), try seconds_text.parse_digits(10))
    if seconds >= 60 { return none }
    Pace { seconds: try PaceSeconds.of(minutes * 60 + seconds) }
  }
}

expect Pace.read("5:30") == Pace { seconds: 330 }
expect Pace.read(" 9 ") == Pace { seconds: 540 }
expect Pace.read(each("", "5.30", "5:3", "5:60", "0:59", "60:00", "-5:00", "1:05:00")) is none

test "a pace reads back as it's written" (pace: Pace) { expect Pace.read("{pace}") == pace }
