fn date(text: Str) -> Date { Date.parse(text) else panic("that's a date") }

fn local(day: Str, wall_time: Str) -> Text {
  text_of(quarter_on(date(day), TimeOfDay.parse(wall_time) else panic("that's a time")))
}

expect local("2027-03-27", "09:00") == "2027-03-27T09:00:00+02:00"
expect local("2027-03-28", "09:00") == "2027-03-28T09:00:00+03:00"
expect local("2027-03-28", "03:30") == "2027-03-28T04:00:00+03:00"
expect local("2027-10-31", "03:30") == "2027-10-31T03:30:00+03:00"
expect weekday_of(date("2027-03-01")) == :mon and weekday_of(date("2027-03-07")) == :sun
expect day_at(date("2027-03-01").start_of_day() + 22h) == date("2027-03-02")
expect quarter_starting(Moment.epoch() + 30m) == 2
expect quarter_starting(Moment.epoch() + 30m + 1us) is none
