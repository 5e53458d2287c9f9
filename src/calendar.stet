// Estonian local time, and the quarter hours that appointments are made of.
import time { Date, TimeOfDay }
import tzdata
import zone

const estonia: zone.Zone = tzdata.load("Europe/Tallinn") else panic("tzdata has Tallinn")

// A quarter of an hour, counted from the start of 1970 in UTC. Each person is seen for one.
pub type Quarter = Int

const quarter_seconds = 900
pub const quarters_per_hour = 4
pub const quarters_per_day = 24 * quarters_per_hour  // whether or not the clocks change

pub fn start_of(quarter: Quarter) -> Moment { Moment.from_seconds(quarter * quarter_seconds) }

// The quarter that `moment` falls in.
pub fn quarter_at(moment: Moment) -> Quarter { moment.seconds().floor_div(quarter_seconds) }

// The first quarter that starts at `moment` or after it.
pub fn quarter_from(moment: Moment) -> Quarter {
  moment.micros().ceil_div(quarter_seconds * 1_000_000)
}

// Returns none unless `moment` is exactly on a quarter hour.
pub fn quarter_starting(moment: Moment) -> Quarter? {
  quarter = quarter_at(moment)
  if start_of(quarter) == moment { quarter } else { none }
}

// Seven days, counted from the start of 1970 in UTC.
pub type Week = Int

pub fn week_of(quarter: Quarter) -> Week { quarter.floor_div(7 * quarters_per_day) }

// Estonia is ahead of UTC, so all of its `day` is before this.
pub fn utc_midnight_after(day: Date) -> Quarter { quarters_per_day * (day.day_number() + 1) }

pub fn day_at(moment: Moment) -> Date { estonia.to_local(moment).date }

pub fn first_quarter_of(day: Date) -> Quarter { quarter_at(estonia.start_of_day(day)) }

pub fn first_quarter_after(day: Date) -> Quarter {
  first_quarter_of(day.plus_days(1) else panic("no counter is open in the year 9999"))
}

// The first quarter in which the clocks show at least `wall_time`. They skip an hour in spring and
// repeat one in autumn.
pub fn quarter_on(day: Date, wall_time: TimeOfDay) -> Quarter {
  quarter_at(match estonia.to_moment(zone.LocalTime { date: day, time: wall_time }) {
    :unique(moment) | :ambiguous(moment, _) => moment
    :skipped(earlier, _) => estonia.next_change(earlier) else panic("the clocks jump after that")
  })
}

// Such as 2027-03-02T09:15:00+02:00.
pub fn text_of(quarter: Quarter) -> Text { estonia.format("%FT%T%:z", start_of(quarter)) }

// Such as Tuesday 2 March 2027 at 09:15.
pub fn in_words(quarter: Quarter) -> Text {
  estonia.format("%A %-d %B %Y at %H:%M", start_of(quarter))
}

pub type Weekday = mon | tue | wed | thu | fri | sat | sun
pub type Weekdays = List<Weekday> where 1 <= it.size <= 7

pub fn weekday_of(day: Date) -> Weekday { Weekday.all[day.weekday() - 1] }
