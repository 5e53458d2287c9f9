// Decides who gets the time that has opened, one move at a time.
import ./appointment { Appointment, Place }
import ./gap { Gap }
import ./history { Chain, Move }
import ./schedule { Schedule }

// Does one piece of the matching that's waiting, and returns any move that it made. Held time goes
// first, so that a new request can't take free time which someone ahead of it needs along with the
// held time.
pub fn step(edit schedule: Schedule, now: Moment) -> (Chain, Move)? {
  claim if (old schedule).is_valid() { schedule.is_valid() }
  claim schedule.has_only_moved_as_asked(old schedule, now)
  claim Schedule.move.calls.size == if result is none { 0 } else { 1 }

  match schedule.earliest_held() {
    some((held, chain)) => offer(edit schedule, Gap.around(schedule, held, :by_request), chain, now)
    none => try_next_request(edit schedule, now)
  }
}

fn offer(edit schedule: Schedule, gap: Gap, offered_by: Chain, now: Moment) -> (Chain, Move)? {
  (citizen, size, place) = first_in_line(schedule, gap, now) else {
    schedule.publish(gap.place.counter, gap.place.start, gap.end)
    return none
  }

  // Vacancies from several chains can meet in one gap.
  chain = schedule.chain_in(place.counter, place.start, place.start + size) else offered_by
  (chain, schedule.move(citizen, place, now, chain))
}

fn try_next_request(edit schedule: Schedule, now: Moment) -> (Chain, Move)? {
  (citizen, current) = try schedule.first_untried()
  chain = current.request?.untried else panic("it's untried")
  schedule.set_untried(citizen, none)
  place = try earliest_public(schedule, citizen, current, now)
  (chain, schedule.move(citizen, place, now, chain))
}

// The citizen who has waited longest of those who fit the gap, their household's size, and where
// they'd start.
fn first_in_line(schedule: Schedule, gap: Gap, now: Moment) -> (Text, Int, Place)? {
  for row in schedule.appointments.all_by(it => it.line).under(gap.place.office) {
    if gap.earliest_for(schedule, row.key(), row.value(), now) is some(place) {
      return (row.key(), row.value().size, place)
    }
  }

  none
}

// The earliest public time that suits a request. A tie goes to the office that it lists first.
fn earliest_public(schedule: Schedule, citizen: Str, current: Appointment, now: Moment) -> Place? {
  wants = try current.request?.wants
  (first, last) = current.start_limits(wants, now)
  var found = List<Place>()
  for office in wants.offices {
    for row in schedule.slots
        .all_by(it => it.public)
        .from((office, first))
        .through((office, last)) {
      (counter, start) = row.key()
      if wants.allows_day(row.value().day)
          and schedule.has_room(citizen, counter, start, current.size, :by_hand) {
        found.push(row.value().place(row.key()))
        break
      }
    }
  }

  // A household whose time is partly closed can also start in what's left of it.
  for start in current.place.start + 1..current.end() {
    place = Place { ..current.place, start }
    if current.prefers(place, now)
        and schedule.has_room(citizen, place.counter, start, current.size, :by_hand) {
      found.push(place)
    }
  }

  found.min_by(
    place => (
      place.start,
      wants.offices.find(place.office) else panic("it's listed"),
      place.counter[..],
    )
  )
}
