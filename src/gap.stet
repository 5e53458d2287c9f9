// A run of unbooked time at one counter, and where in it a request could start.
import ./appointment { Appointment, Place }
import ./calendar { Quarter }
import ./schedule { Schedule, Way }

// It runs from `place` up to `end`, and has the time that can be taken in that `way`. It's offered
// as a whole, so that a household can't take a part that someone ahead of it would have fitted.
pub data Gap { place: Place, end: Quarter, way: Way }

// Counters close before midnight, so a gap is all on one day.
pub fn Gap.around(schedule: Schedule, vacant: Place, way: Way) -> Gap {
  var gap = Gap { place: vacant, end: vacant.start + 1, way }
  while schedule.is_vacant(vacant.counter, gap.place.start - 1, way) { gap.place.start -= 1 }
  while schedule.is_vacant(vacant.counter, gap.end, way) { gap.end += 1 }
  gap
}

// The earliest place that the citizen's request prefers, of those that use some of the gap.
pub fn Gap.earliest_for(
  self,
  schedule: Schedule,
  citizen: Str,
  current: Appointment,
  now: Moment,
) -> Place? {
  request = try current.request
  (first, last) = current.start_limits(request.wants, now)
  if last < @place.start - current.size or not request.wants.allows_day(@place.day) { return none }

  // A household next to the gap can slide into it, and keep the rest of the time that it has.
  overhang = if current.place.counter == @place.counter { current.size - 1 } else { 0 }
  (leftmost, rightmost) = (@place.start - overhang, @end - current.size + overhang)
  for start in max(first, leftmost)..=min(last, rightmost) {
    if schedule.has_room(citizen, @place.counter, start, current.size, @way) {
      return Place { ..@place, start }
    }
  }

  none
}
