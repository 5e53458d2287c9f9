// Decides who gets the time that has opened, one move at a time.
import ./appointment { Appointment, Place }
import ./calendar { Quarter }
import ./schedule { Schedule }

// A run of unbooked time at one counter, from `place` up to `end`. It's offered as a whole, so that
// a household can't take a part that someone ahead of it would have fitted.
data Gap { place: Place, end: Quarter }

// Offers the earliest time that's held, and either moves someone there or makes it public. Returns
// false if nothing was held.
pub fn step(edit schedule: Schedule, now: Moment) -> Bool {
  held = schedule.earliest_held() else return false
  gap = gap_around(schedule, held)
  match first_in_line(schedule, gap, now) {
    some((citizen, place)) => schedule.move(citizen, place, now)
    none => schedule.publish(gap.place.counter, gap.place.start, gap.end)
  }

  true
}

// Counters close before midnight, so a gap is all on one day.
fn gap_around(schedule: Schedule, held: Place) -> Gap {
  var gap = Gap { place: held, end: held.start + 1 }
  while schedule.is_vacant(held.counter, gap.place.start - 1) { gap.place.start -= 1 }
  while schedule.is_vacant(held.counter, gap.end) { gap.end += 1 }
  gap
}

// The citizen who has waited longest of those who fit the gap, and where in it they'd start.
fn first_in_line(schedule: Schedule, gap: Gap, now: Moment) -> (Text, Place)? {
  for row in schedule.appointments.all_by(it => it.line).under(gap.place.office) {
    if earliest_in_gap(schedule, row.key(), row.value(), gap, now) is some(place) {
      return (row.key(), place)
    }
  }

  none
}

fn earliest_in_gap(
  schedule: Schedule,
  citizen: Str,
  current: Appointment,
  gap: Gap,
  now: Moment,
) -> Place? {
  request = try current.request
  (first, last) = current.start_limits(request.wants, now)
  if last < gap.place.start - current.size or not request.wants.allows_day(gap.place.day) {
    return none
  }

  // A household next to the gap can slide into it, and keep the rest of the time that it has.
  overhang = if current.place.counter == gap.place.counter { current.size - 1 } else { 0 }
  for start in max(first, gap.place.start - overhang)..=min(
    last,
    gap.end - current.size + overhang,
  ) {
    if schedule.has_room(citizen, gap.place.counter, start, current.size, :by_request) {
      return Place { ..gap.place, start }
    }
  }

  none
}
