fn date(text: Str) -> Date { Date.parse(text) else panic("that's a date") }

fn local(day: Str, wall_time: Str) -> Text {
  text_of(quarter_on(date(day), TimeOfDay.parse(wall_time) else panic("that's a time")))
}

expect local("2027-03-27", "09:00") == "2027-03-27T09:00:00+02:00"
expect local("2027-03-28", "09:00") == "2027-03-28T09:00:00+03:00"
expect local("2027-03-28", "03:30") == "2027-03-28T04:00:00+03:00"
expect local("2027-10-31", "03:30") == "2027-10-31T03:30:00+03:00"
expect weekday_of(date("2027-03-01")) == :mon and weekday_of(date("2027-03-07")) == :sun
expect day_at(date("2027-03-01").start_of_day() + 22h) == date("2027-03-02")
expect quarter_starting(Moment.epoch() + 30m) == 2
expect quarter_starting(Moment.epoch() + 30m + 1us) is none

test "each day's first and last quarters have its date and its weekday, for ten years" {
  var weekday = 4  // 2027 begins on a Friday.
  var offset = 2   // hours ahead of UTC, which changes on the last Sundays of March and October
  for day in date("2027-01-01").through(date("2036-12-31")) {
    first = day.day_number() * 96 - 4 * offset
    expect first_quarter_of(day) == first and weekday_of(day) == Weekday.all[weekday]
    expect day_at(start_of(first)) == day and day_at(start_of(first - 1)) == day.plus_days(-1)
    if weekday == 6 and day.day >= 25 and day.month is 3 | 10 { offset = 5 - offset }
    expect quarter_on(day, TimeOfDay.of(12, 0, 0) else panic("that's noon"))
      == day.day_number() * 96 + 4 * (12 - offset)
    weekday = (weekday + 1) % 7
  }
}
