// Decides who gets the time that has opened, one move at a time.
import ./appointment { Appointment, Place }
import ./calendar { Quarter }
import ./schedule { Schedule }

// A run of unbooked time at one counter, from `place` up to `end`. It's offered as a whole, so that
// a household can't take a part that someone ahead of it would have fitted.
data Gap { place: Place, end: Quarter }

// Makes at most one move, and returns false if there was nothing to do. Held time goes first, so
// that a new request can't take free time which someone ahead of it needs along with the held time.
pub fn step(edit schedule: Schedule, now: Moment) -> Bool {
  if schedule.earliest_held() is some(held) {
    offer(edit schedule, gap_around(schedule, held), now)
    return true
  }

  (citizen, current) = schedule.first_untried() else return false
  if earliest_public(schedule, citizen, current, now) is some(place) {
    schedule.move(citizen, place, now)
  }

  schedule.set_untried(citizen, false)
  true
}

fn offer(edit schedule: Schedule, gap: Gap, now: Moment) {
  match first_in_line(schedule, gap, now) {
    some((citizen, place)) => schedule.move(citizen, place, now)
    none => schedule.publish(gap.place.counter, gap.place.start, gap.end)
  }
}

// Counters close before midnight, so a gap is all on one day.
fn gap_around(schedule: Schedule, held: Place) -> Gap {
  var gap = Gap { place: held, end: held.start + 1 }
  while schedule.is_vacant(held.counter, gap.place.start - 1) { gap.place.start -= 1 }
  while schedule.is_vacant(held.counter, gap.end) { gap.end += 1 }
  gap
}

// The citizen who has waited longest of those who fit the gap, and where in it they'd start.
fn first_in_line(schedule: Schedule, gap: Gap, now: Moment) -> (Text, Place)? {
  for row in schedule.appointments.all_by(it => it.line).under(gap.place.office) {
    if earliest_in_gap(schedule, row.key(), row.value(), gap, now) is some(place) {
      return (row.key(), place)
    }
  }

  none
}

fn earliest_in_gap(
  schedule: Schedule,
  citizen: Str,
  current: Appointment,
  gap: Gap,
  now: Moment,
) -> Place? {
  request = try current.request
  (first, last) = current.start_limits(request.wants, now)
  if last < gap.place.start - current.size or not request.wants.allows_day(gap.place.day) {
    return none
  }

  // A household next to the gap can slide into it, and keep the rest of the time that it has.
  overhang = if current.place.counter == gap.place.counter { current.size - 1 } else { 0 }
  for start in max(first, gap.place.start - overhang)..=min(
    last,
    gap.end - current.size + overhang,
  ) {
    if schedule.has_room(citizen, gap.place.counter, start, current.size, :by_request) {
      return Place { ..gap.place, start }
    }
  }

  none
}

// The earliest public time that suits a request. A tie goes to the office that it lists first.
fn earliest_public(schedule: Schedule, citizen: Str, current: Appointment, now: Moment) -> Place? {
  wants = try current.request?.wants
  (first, last) = current.start_limits(wants, now)
  var found = List<Place>()
  for office in wants.offices {
    for row in schedule.slots
        .all_by(it => it.public)
        .from((office, first))
        .through((office, last)) {
      (counter, start) = row.key()
      if wants.allows_day(row.value().day)
          and schedule.has_room(citizen, counter, start, current.size, :by_hand) {
        found.push(row.value().place(row.key()))
        break
      }
    }
  }

  found.min_by(place => place.start)
}
