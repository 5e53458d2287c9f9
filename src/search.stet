// Compares a new or edited request with the times that are already public. There may be millions of
// those, and other writers wait, so the search goes a day at a time and can stop between days.
import ./appointment { Appointment, Place }
import ./calendar { Quarter }
import ./schedule { Schedule }

// An unfinished search has found that no start before `tried_until` suits.
pub type Outcome = found(Place) | nothing | unfinished(tried_until: Quarter)

// Finding an office's next day is about as much work as reading this many rows.
const rows_per_lookup = 8

// The earliest public time that suits a request. A tie goes to the office that it lists first. It
// doesn't begin another day once it has read `max_rows`.
pub fn earliest_public(
  schedule: Schedule,
  citizen: Str,
  current: Appointment,
  now: Moment,
  max_rows: Int,
) -> Outcome {
  request = current.request else panic("only a request is searched for")
  wants = request.wants
  (soonest, latest) = current.start_limits(wants, now)
  var found = starts_in_own_time(schedule, citizen, current, now)
  var first = max(soonest, request.tried_until), last = found.first()?.start else latest
  var rows_read = 0
  while next_public(schedule, wants.offices, first) is some(next) and next <= last {
    if rows_read >= max_rows { return :unfinished(first) }
    day = calendar.day_at(calendar.start_of(next))
    first = calendar.first_quarter_after(day)
    rows_read += rows_per_lookup * wants.offices.size
    if not wants.allows_day(day) { continue }

    for office in wants.offices {
      public = schedule.slots.all_by(it => it.public)
      for row in public.from((office, next)).through((office, min(last, first - 1))) {
        rows_read += 1
        (counter, start) = row.key()
        if not schedule.has_room(citizen, counter, start, current.size, :by_hand) { continue }
        place = row.value().place(row.key())
        if current.prefers(place, now) {
          found.push(place)
          last = start
          break
        }
      }
    }
  }

  best = found.min_by(place => {
    (place.start, wants.offices.find(place.office) else panic("it's listed"), place.counter[..])
  })

  if best is some(place) { :found(place) } else { :nothing }
}

// The earliest public quarter at any of these offices, from `first` on.
fn next_public(schedule: Schedule, offices: [Text], first: Quarter) -> Quarter? {
  keys = offices.flat_map(office => {
    schedule.slots.all_by(it => it.public).under(office).from((office, first)).limit(1).keys()
  })

  keys.map(key => key.1).min()
}

// A household whose time is partly closed can also start in what's left of it.
fn starts_in_own_time(
  schedule: Schedule,
  citizen: Str,
  current: Appointment,
  now: Moment,
) -> List<Place> {
  own = List.filled_by(current.size, i => Place { ..current.place, start: current.place.start + i })
  own.filter(place => {
    current.prefers(place, now)
      and schedule.has_room(citizen, place.counter, place.start, current.size, :by_hand)
  })
}
