// Checks the matching's work for `State.rules`. One change may make many moves, and a rule only
// sees its start and its end, so these go through the moves that it recorded.
import ./appointment { Place }
import ./gap { Gap }
import ./history { Chain, Move }
import ./schedule { Schedule, SlotKey }

// Makes the recorded moves again. Returns none if a record isn't of a move that could be made then.
fn replay(before: Schedule, moves: [(Chain, Move)], now: Moment) -> Schedule? {
  var schedule = copy before
  for (chain, move) in moves {
    if not schedule.can_move(move.citizen, move.to, now) { return none }
    if schedule.move(move.citizen, move.to, now, chain) != move { return none }
  }

  schedule
}

// Whether the records lead everyone from where they were to where they are. What `user` does to
// their own appointment needs no record.
pub fn is_true_record(
  before: Schedule,
  after: Schedule,
  moves: [(Chain, Move)],
  user: Str,
  now: Moment,
) -> Bool {
  replayed = replay(before, moves, now) else return false
  moves.all(((_, move)) => place_of(replayed, move.citizen) == place_of(after, move.citizen))
    and after.appointments.all_changes(before.appointments, (citizen, _, current) => {
      citizen == user or current is none or current?.place == place_of(replayed, citizen)
    })
}

fn place_of(schedule: Schedule, citizen: Str) -> Place? {
  schedule.appointments.get(citizen)?.place
}

// Whether the time that has become public is of no use to any request, even with the public time
// around it.
pub fn is_public_time_unwanted(before: Schedule, after: Schedule, now: Moment) -> Bool {
  for office, gaps in newly_public(before, after).group_by(gap => gap.place.office) {
    for row in after.appointments.all_by(it => it.line).under(office) {
      if gaps.any(gap => gap.earliest_for(after, row.key(), row.value(), now) is not none) {
        return false
      }
    }
  }

  true
}

fn newly_public(before: Schedule, after: Schedule) -> List<Gap> {
  var gaps = List<Gap>(), covered = Set<SlotKey>()
  _ = after.slots.all_changes(before.slots, (key, was, saved) => {
    was_public = was is some(earlier) and earlier.is_vacant(:by_hand)
    if saved is some(slot)
        and slot.is_vacant(:by_hand)
        and not was_public
        and not covered.has(key) {
      gap = Gap.around(after, slot.place(key), :by_hand)
      for quarter in gap.place.start..gap.end { covered.add((key.0, quarter)) }
      gaps.push(gap)
    }

    true
  })

  gaps
}
