// An appointment with its news and its standing request, and which times that request prefers.
import json { Json }
import time { Date }
import ./calendar { Quarter, quarters_per_day, quarters_per_hour, Week, Weekday, Weekdays }
import ./history { Chain }

// Where and when something starts. `day` is the local date of `start`.
pub data Place { office: Text, counter: Text, day: Date, start: Quarter }

pub const max_household = 16
pub type HouseholdSize = Int where 1 <= it <= max_household

pub type OfficeIds = List<Text>
  where 1 <= it.size <= 50 and Set.of(it).size == it.size, "must list 1 to 50 different offices"

pub type HourCount = Int where 0 <= it <= 24 * 731

// Which earlier times a citizen would rather have. The days are local, and include both ends.
pub data Preferences {
  offices: OfficeIds,
  notice_hours: HourCount,
  weekdays: Weekdays = [:mon, :tue, :wed, :thu, :fri, :sat, :sun],
  first_day: Date? = none,
  last_day: Date? = none,
  min_gain_hours: HourCount = 0,
  // While the appointment is closed, a time that suits in every other way needn't be earlier.
  later_if_closed: Bool = false,
}

pub Preferences is Json

// Tickets sort in the order that they were given out, and no two are the same. A request is
// untried from when it changes until it has been compared with the times that are already public.
// Meanwhile `untried` has the chain that a move there would begin, and no public start before
// `tried_until` suits it. A paused request keeps its place in the line, but wants no time at all.
pub data StandingRequest {
  ticket: Text,
  since: Moment,
  wants: Preferences,
  untried: Chain? = none,
  tried_until: Quarter = 0,
  is_paused: Bool = false,
}

pub type NewsKind = moved | closed | reopened

// The latest change that an appointment's citizen didn't make, until it's acknowledged. `was` is
// where they last knew it to be, and `reason` is a closure's.
pub data News { id: Text, kind: NewsKind, was: Place, reason: Text? = none }

// A household is seen at one counter, for one quarter after another. A person who comes alone is a
// household of one. The appointment is closed while any of its slots is marked as closed. That can
// outlast the closure, since lifting one doesn't reopen time that has ended or been removed.
pub data Appointment {
  place: Place,
  size: HouseholdSize,
  request: StandingRequest? = none,
  is_closed: Bool = false,
  news: News? = none,
}

pub fn Appointment.end(self) -> Quarter { @place.start + @size }

// The place that was last booked by hand or acknowledged.
pub fn Appointment.known_place(self) -> Place { @news?.was else @place }

pub fn Appointment.is_paused(self) -> Bool { @request is some(request) and request.is_paused }

// A request would move someone who chose a later time straight back, so that choice ends it. If a
// closure forced the choice, the request is paused instead, and keeps its place in the line.
pub fn Appointment.request_after_choosing(self, start: Quarter) -> StandingRequest? {
  request = try @request
  if start <= @place.start { return request }
  if @is_closed { StandingRequest { ..request, is_paused: true } } else { none }
}

pub fn Appointment.has_ended(self, now: Moment) -> Bool { calendar.quarter_at(now) >= @end() }

// When it ends, or when its citizen believes that it will, if that's later.
fn Appointment.expected_end(self) -> Quarter { max(@end(), @known_place().start + @size) }

// News is worth mailing for as long as its citizen might still turn up.
pub fn Appointment.is_too_late_to_tell(self, now: Moment) -> Bool {
  calendar.quarter_at(now) >= @expected_end()
}

pub type Status = booked | closed | past

pub fn Appointment.status(self, now: Moment) -> Status {
  if @is_closed { return :closed }
  if @has_ended(now) { :past } else { :booked }
}

// An appointment is kept for some days after its end. A closed one is kept longer, since its
// citizen hasn't been seen, and may come back to replace it.
pub fn Appointment.has_expired(self, now: Moment) -> Bool {
  // Whoever hasn't seen their news can turn up when they expected to, and it will still be there.
  claim if @news is some(news) and now.seconds() <= 900 * news.was.start + 86_400 { not result }

  days_kept = if @is_closed { 90 } else { 1 }
  calendar.quarter_at(now)
    >= max(@end() + quarters_per_day * days_kept, @expected_end() + quarters_per_day)
}

pub fn Preferences.allows_day(self, day: Date) -> Bool {
  (@first_day else day) <= day <= (@last_day else day) and @weekdays.has(calendar.weekday_of(day))
}

// The first and the last start that are far enough ahead, and early enough, for these preferences.
// No start is within them while the request is paused.
pub fn Appointment.start_limits(self, wants: Preferences, now: Moment) -> (Quarter, Quarter) {
  with_notice = calendar.quarter_from(now) + quarters_per_hour * wants.notice_hours
  first = max(with_notice, calendar.quarter_at(now) + 1)
  if @is_paused() { return (first, Int.min_value()) }
  if @is_closed and wants.later_if_closed { return (first, Int.max_value()) }
  (first, @place.start - max(quarters_per_hour * wants.min_gain_hours, 1))
}

// These preferences want no start after this week, whatever the time is now.
pub fn Appointment.deadline(self, wants: Preferences) -> Week {
  (_, last) = @start_limits(wants, Moment.epoch())
  calendar.week_of(
    if wants.last_day is some(day) { min(last, calendar.utc_midnight_after(day)) } else { last }
  )
}

// Whether the holder has said that they'd rather start at `place`.
pub fn Appointment.prefers(self, place: Place, now: Moment) -> Bool {
  claim result == (@request is some(request) and was_asked_for(self, request.wants, place, now))

  // Whatever they asked for, nobody is sent to the past, or put back from a time that they can
  // keep.
  claim if result {
    900 * place.start > now.seconds() and (@is_closed or place.start < @place.start)
  }

  wants = @request?.wants else return false
  (first, last) = @start_limits(wants, now)
  first <= place.start <= last and wants.offices.has(place.office) and wants.allows_day(place.day)
}

pub spec fn was_asked_for(
  current: Appointment,
  wants: Preferences,
  place: Place,
  now: Moment,
) -> Bool {
  micros_ahead = place.start * 900_000_000 - now.micros()
  minutes_gained = 15 * (current.place.start - place.start)
  is_early_enough = minutes_gained > 0 and minutes_gained >= 60 * wants.min_gain_hours
  not (current.request is some(request) and request.is_paused)
    and wants.offices.has(place.office)
    and wants.weekdays.has(calendar.weekday_of(place.day))
    and not (wants.first_day is some(first) and place.day < first)
    and not (wants.last_day is some(last) and place.day > last)
    and micros_ahead > 0
    and micros_ahead >= wants.notice_hours * 3_600_000_000
    and (is_early_enough or (current.is_closed and wants.later_if_closed))
}
