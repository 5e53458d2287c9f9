// Decides who gets the time that has opened, one move at a time.
import ./appointment { Appointment, Place }
import ./gap { Gap }
import ./history { Chain, Move }
import ./schedule { Schedule }
import ./search

// Does one piece of the matching that's waiting, and returns any move that it made. Held time goes
// first, so that a new request can't take free time which someone ahead of it needs along with the
// held time. A search of the public times stops after about `max_rows`. `id` is for a move's news.
pub fn step(
  edit schedule: Schedule,
  now: Moment,
  id: Str,
  max_rows: Int = 1_000,
) -> (Chain, Move)? {
  claim if (old schedule).is_valid() { schedule.is_valid() }
  claim schedule.has_only_moved_as_asked(old schedule, now)
  claim Schedule.move.calls.size == if result is none { 0 } else { 1 }

  match schedule.earliest_held() {
    some((held, chain)) =>
      offer(edit schedule, Gap.around(schedule, held, :by_request), chain, now, id)
    none => try_next_request(edit schedule, now, id, max_rows)
  }
}

fn offer(
  edit schedule: Schedule,
  gap: Gap,
  offered_by: Chain,
  now: Moment,
  id: Str,
) -> (Chain, Move)? {
  Candidate { citizen, current, place, .. } = first_in_line(schedule, gap, now) else {
    schedule.publish(gap.place.counter, gap.place.start, gap.end)
    return none
  }

  // Vacancies from several chains can meet in one gap, and an untried request may use none of them.
  // One that has been tried only does that if the clock was set back.
  vacancy = schedule.chain_in(place.counter, place.start, place.start + current.size)
  chain = vacancy else current.request?.untried else offered_by
  (chain, schedule.move(citizen, place, now, chain, id))
}

fn try_next_request(
  edit schedule: Schedule,
  now: Moment,
  id: Str,
  max_rows: Int,
) -> (Chain, Move)? {
  (citizen, current) = try schedule.first_untried()
  chain = current.request?.untried else panic("it's untried")
  outcome = search.earliest_public(schedule, citizen, current, now, max_rows)

  // Time that opens behind an unfinished search isn't missed, since it's offered to the whole line.
  if outcome is :unfinished(tried_until) {
    schedule.set_untried(citizen, chain, tried_until)
    return none
  }

  schedule.set_untried(citizen, none)
  :found(place) = outcome else return none
  (chain, schedule.move(citizen, place, now, chain, id))
}

// Someone who fits a gap, and where they'd start.
data Candidate { citizen: Text, ticket: Text, current: Appointment, place: Place }

// Whoever has waited longest of those who fit the gap.
fn first_in_line(schedule: Schedule, gap: Gap, now: Moment) -> Candidate? {
  office = gap.place.office
  var first: Candidate? = none
  for deadline in schedule.deadlines_from(office, gap.first_week()) {
    for row in schedule.appointments.all_by(it => it.line).under((office, deadline)) {
      ticket = row.walk_key().2
      if first is some(ahead) and ahead.ticket < ticket { break }
      citizen = row.key()
      if row.read(current => gap.earliest_for(schedule, citizen, current, now)) is some(place) {
        first = Candidate { citizen, ticket, current: row.value(), place }
        break
      }
    }
  }

  first
}
