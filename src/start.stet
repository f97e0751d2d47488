// A time on the channel's own clock. A break is known by the time that it starts.
import time { Date, TimeOfDay }

pub data Start { date: Date, time: TimeOfDay }

pub Start is Ordered

pub Start is Shown {
  fn text(self) -> Text { "{@date} {@clock_text()}" }
}

pub Start is FromText {
  misfit = "must be a time such as 2027-01-07 08:25"

  fn read(text: Str) -> Start? {
    (day, some(clock)) = text.cut(if text.has('T') { 'T' } else { ' ' }) else return none
    if clock.has('.') { return none }
    Start { date: try Date.parse(day), time: try TimeOfDay.parse(clock) }
  }
}

pub fn Start.clock_text(self) -> Text {
  minutes = "{@time.hour.zero_pad(2)}:{@time.minute.zero_pad(2)}"
  if @time.second == 0 { minutes } else { "{minutes}:{@time.second.zero_pad(2)}" }
}

test "a start is written one way, however it was read" {
  start = Start.read(each("2027-01-07 08:25", "2027-01-07T08:25:00")) else panic("it's valid")
  expect "{start}" == "2027-01-07 08:25"
}

expect Start.read("2027-01-07 08:25:30")?.clock_text() == "08:25:30"
expect Start.read(each("", "2027-01-07", "2027-01-07 24:00", "2027-01-07 08:25:00.5")) is none
