// A run of unbooked time at one counter, and where in it a request could start.
import ./appointment { Appointment, max_household, Place, was_asked_for }
import ./calendar { Quarter, Week }
import ./schedule { Schedule, Way }

// It runs from `place` up to `end`, and has the time that can be taken in that `way`. It's offered
// as a whole, so that a household can't take a part that someone ahead of it would have fitted.
pub data Gap { place: Place, end: Quarter, way: Way }

// Counters close before midnight, so a gap is all on one day.
pub fn Gap.around(schedule: Schedule, vacant: Place, way: Way) -> Gap {
  claim result.way == way and result.place == Place { ..vacant, start: result.place.start }
  claim result.place.start <= vacant.start < result.end
  claim if is_vacant(schedule, vacant.counter, vacant.start, way) { result.is_whole(schedule) }

  var gap = Gap { place: vacant, end: vacant.start + 1, way }
  while schedule.is_vacant(vacant.counter, gap.place.start - 1, way) { gap.place.start -= 1 }
  while schedule.is_vacant(vacant.counter, gap.end, way) { gap.end += 1 }
  gap
}

// The gap is too late for a request whose deadline is before this. A household that slides into it
// starts a little before it.
pub fn Gap.first_week(self) -> Week { calendar.week_of(@place.start - max_household) }

pub proof fn no_deadline_hides_a_request(
  gap: Gap,
  schedule: Schedule,
  citizen: Str,
  current: Appointment,
  start: Quarter,
  now: Moment,
) {
  require gap.suits(schedule, citizen, current, start, now)
  require start < calendar.utc_midnight_after(gap.place.day)
  claim current.request is some(request) and gap.first_week() <= current.deadline(request.wants)
}

// The earliest place that the citizen's request prefers, of those that use some of the gap.
pub fn Gap.earliest_for(
  self,
  schedule: Schedule,
  citizen: Str,
  current: Appointment,
  now: Moment,
) -> Place? {
  // What it finds was asked for, if the request lists this office.
  claim if result is some(found) {
    found == Place { ..@place, start: found.start }
      and current.request is some(request)
      and (not request.wants.offices.has(@place.office)
        or @suits(schedule, citizen, current, found.start, now))
  }

  // It misses no start that would do, even one that's partly in the household's own time.
  claim if schedule.is_valid()
      and schedule.appointments.row(citizen) == current
      and @is_whole(schedule) {
    every start: Quarter {
      if @suits(schedule, citizen, current, start, now) {
        result is some(found) and found.start <= start
      }
    }
  }

  request = try current.request
  (first, last) = current.start_limits(request.wants, now)
  if last < @place.start - current.size or not request.wants.allows_day(@place.day) { return none }

  // A household next to the gap can slide into it, and keep the rest of the time that it has.
  overhang = if current.place.counter == @place.counter { current.size - 1 } else { 0 }
  (leftmost, rightmost) = (@place.start - overhang, @end - current.size + overhang)

  // The time on each side of the gap isn't vacant, so a start can only reach it if it's their own.
  prove if schedule.is_valid()
      and schedule.appointments.row(citizen) == current
      and @is_whole(schedule) {
    every start: Quarter {
      if @suits(schedule, citizen, current, start, now) { leftmost <= start <= rightmost }
    }
  }

  for start in max(first, leftmost)..=min(last, rightmost) {
    invariant every earlier: Quarter {
      if leftmost <= earlier < start { not @suits(schedule, citizen, current, earlier, now) }
    }

    if schedule.has_room(citizen, @place.counter, start, current.size, @way) {
      return Place { ..@place, start }
    }
  }

  none
}

// All of it is vacant, and the time on each side of it isn't.
spec fn Gap.is_whole(self, schedule: Schedule) -> Bool {
  Int.min_value() < @place.start < @end and every quarter: Quarter {
    if @place.start - 1 <= quarter <= @end {
      is_vacant(schedule, @place.counter, quarter, @way) == (@place.start <= quarter < @end)
    }
  }
}

// Whether the household asked for this start and has room there, and would use some of the gap.
spec fn Gap.suits(
  self,
  schedule: Schedule,
  citizen: Str,
  current: Appointment,
  start: Quarter,
  now: Moment,
) -> Bool {
  current.request is some(request)
    and was_asked_for(current, request.wants, Place { ..@place, start }, now)
    and @place.start - current.size < start < @end
    and every quarter: Quarter {
      if start <= quarter < start + current.size {
        is_vacant(schedule, @place.counter, quarter, @way)
          or is_own(schedule, @place.counter, quarter, citizen)
      }
    }
}

spec fn is_vacant(schedule: Schedule, counter: Text, quarter: Quarter, way: Way) -> Bool {
  schedule.slots.row((counter, quarter)) is some(slot)
    and not slot.is_closed
    and not slot.is_removed
    and (slot.use is :public or (slot.use is :held(_) and way == :by_request))
}

spec fn is_own(schedule: Schedule, counter: Text, quarter: Quarter, citizen: Str) -> Bool {
  schedule.slots.row((counter, quarter)) is some(slot)
    and not slot.is_closed
    and not slot.is_removed
    and slot.use is :booked(holder)
    and holder == citizen
}
