// Times of day, in whole minutes.

const minutes_in_day = 24 * 60

// Minutes since midnight. The last is 24:00, so that a meeting can end with the day.
pub type Minute = Int where 0 <= it <= minutes_in_day

// How many minutes an issue takes.
pub type Length = Int where 1 <= it <= minutes_in_day

// A Minute as it's written, in the form HH:MM.
pub data Time { minute: Minute }

pub Time is Shown {
  fn text(self) -> Text { format(@minute) }
}

pub Time is FromText {
  misfit = "must be a time from 00:00 to 24:00"

  fn read(text: Str) -> Time? {
    (hours, some(minutes)) = text.cut(':') else return none
    hour = try two_digits(hours)
    minute = try two_digits(minutes)
    if minute >= 60 { return none }
    Time { minute: try Minute.of(Int(hour) * 60 + minute) }
  }
}

fn two_digits(text: Str) -> u8? {
  if text.size != 2 { return none }
  u8.of(try text.parse_digits(10))
}

pub fn format(minute: Minute) -> Text { "{(minute / 60).zero_pad(2)}:{(minute % 60).zero_pad(2)}" }

expect format(9 * 60 + 5) == "09:05"

test "every time reads back as it's printed" {
  for minute in 0..=minutes_in_day { expect Time.read(format(minute)) == Time { minute } }
}

test "anything else is refused" {
  expect Time.read(each("", "9:00", "09:5", "09:60", "24:01", "99:00", "+9:00", "09:00:00")) is none
}
