// Checks the matching's work for `State.rules`. One change may make many moves, and a rule only
// sees its start and its end, so these go through the moves that it recorded.
import ./appointment { Appointment, Place }
import ./calendar { Week }
import ./gap { Gap }
import ./history { Chain, Move }
import ./schedule { Schedule, SlotChange, SlotKey }

// One recorded move, with the schedule as it stood just before it and the gap that it went into.
data Turn { schedule: Schedule, ticket: Text, gap: Gap, was_held: Bool }

// The schedule after a change's recorded moves, and nothing else that the change did.
pub type Replay {
  schedule: Schedule,
  moved: Set<Text> = Set(),
  turns: Map<Text, List<Turn>> = Map(),  // by office
}

// A move has to give its news an id, but no check reads the news in a replay.
const unread_news_id = "replayed"

// Returns none if a record isn't of a move that could be made at that point.
pub fn replay(before: Schedule, moves: [(Chain, Move)], now: Moment) -> Replay? {
  var replayed = Replay { schedule: copy before }
  for (chain, move) in moves {
    if not replayed.schedule.can_move(move.citizen, move.to, now) { return none }
    turn = turn_of(replayed.schedule, move)
    replayed.turns.get_or_insert(move.to.office, []).push(turn)
    replayed.moved.add(move.citizen)
    if replayed.schedule.move(move.citizen, move.to, now, chain, unread_news_id) != move {
      return none
    }
  }

  replayed
}

fn turn_of(schedule: Schedule, move: Move) -> Turn {
  current = schedule.appointments.get(move.citizen) else panic("only an appointment can move")
  request = current.request else panic("only a request can move it")

  // A household that slides to a later time starts in its own.
  var vacant = move.to
  if not schedule.is_vacant(vacant.counter, vacant.start, :by_request) {
    vacant.start = current.end()
  }

  gap = Gap.around(schedule, vacant, :by_request)
  was_held = schedule.chain_in(gap.place.counter, gap.place.start, gap.end) is not none
  Turn { schedule: copy schedule, ticket: request.ticket, gap, was_held }
}

// Whether the records lead everyone from where they were to where they are. What `user` does to
// their own appointment needs no record.
pub fn Replay.is_true_record(self, before: Schedule, after: Schedule, user: Str) -> Bool {
  @moved.all(citizen => place_of(@schedule, citizen) == place_of(after, citizen))
    and after.appointments.all_changes(before.appointments, (citizen, _, current) => {
      citizen == user or current is none or current?.place == place_of(@schedule, citizen)
    })
}

// Whether the records account for all the held time that was booked, even by the change's own user.
pub fn Replay.explains_bookings(self, slots: [SlotChange]) -> Bool {
  slots.all((SlotChange { key, was, saved }) => match (was?.use, saved?.use) {
    (some(:held(_)), some(:booked(citizen))) => @schedule.slots.get(key)?.use == :booked(citizen)
    else => true
  })
}

fn place_of(schedule: Schedule, citizen: Str) -> Place? {
  schedule.appointments.get(citizen)?.place
}

// Whether no move went into a gap that someone who had waited longer could have used. Reading the
// line is what takes the time, so it's read once for all of an office's moves.
pub fn Replay.is_fair(self, now: Moment) -> Bool {
  @turns.all((office, turns) => @is_fair_at(office, turns, now))
}

fn Replay.is_fair_at(self, office: Str, turns: [Turn], now: Moment) -> Bool {
  last = turns.map(turn => turn.ticket).max() else panic("no group is empty")

  // No move makes a deadline later, so the line before the first move has everyone who counts.
  schedule = turns[0].schedule
  for deadline in schedule.deadlines_from(office, first_week_of(turns.map(turn => turn.gap))) {
    part = schedule.appointments.all_by(it => it.line).under((office, deadline))
    for row in part.before((office, deadline, last)) {
      (citizen, current) = (row.key(), row.value())
      is_passed_over = if @moved.has(citizen) {
        turns.any(turn => {
          by_then = turn.schedule.appointments.get(citizen) else panic("a move keeps it")
          turn.passes_over(citizen, by_then, now)
        })
      } else {
        turns.any(turn => turn.passes_over(citizen, current, now))
      }

      if is_passed_over { return false }
    }
  }

  true
}

fn first_week_of(gaps: [Gap]) -> Week {
  gaps.map(gap => gap.first_week()).min() else panic("no group is empty")
}

// Public time isn't offered again to a request that has been tried against it. It could only want
// some if the clock had been set back, and that mustn't stop the matching.
fn Turn.passes_over(self, citizen: Str, current: Appointment, now: Moment) -> Bool {
  current.request is some(request)
    and request.ticket < @ticket
    and (@was_held or (request.untried is not none and request.tried_until <= @gap.place.start))
    and @gap.earliest_for(@schedule, citizen, current, now) is not none
}

// Whether the time that has become public is of no use to any request, even with the public time
// around it.
pub fn is_public_time_unwanted(after: Schedule, slots: [SlotChange], now: Moment) -> Bool {
  for office, gaps in newly_public(after, slots).group_by(gap => gap.place.office) {
    line = after.appointments.all_by(it => it.line).under(office)
    for row in line.from((office, first_week_of(gaps))) {
      (citizen, current) = (row.key(), row.value())
      if gaps.any(gap => gap.earliest_for(after, citizen, current, now) is not none) {
        return false
      }
    }
  }

  true
}

fn newly_public(after: Schedule, slots: [SlotChange]) -> List<Gap> {
  var gaps = List<Gap>(), covered = Set<SlotKey>()
  for SlotChange { key, was, saved } in slots {
    was_public = was is some(earlier) and earlier.is_vacant(:by_hand)
    if saved is some(slot)
        and slot.is_vacant(:by_hand)
        and not was_public
        and not covered.has(key) {
      gap = Gap.around(after, slot.place(key), :by_hand)
      for quarter in gap.place.start..gap.end { covered.add((key.0, quarter)) }
      gaps.push(gap)
    }
  }

  gaps
}
