// Checks the matching's work for `State.rules`. One change may make many moves, and a rule only
// sees its start and its end, so these go through the moves that it recorded.
import ./appointment { Place }
import ./history { Chain, Move }
import ./schedule { Schedule }

// Makes the recorded moves again. Returns none if a record isn't of a move that could be made then.
fn replay(before: Schedule, moves: [(Chain, Move)], now: Moment) -> Schedule? {
  var schedule = copy before
  for (chain, move) in moves {
    if not schedule.can_move(move.citizen, move.to, now) { return none }
    if schedule.move(move.citizen, move.to, now, chain) != move { return none }
  }

  schedule
}

// Whether the records lead everyone from where they were to where they are. What `user` does to
// their own appointment needs no record.
pub fn is_true_record(
  before: Schedule,
  after: Schedule,
  moves: [(Chain, Move)],
  user: Str,
  now: Moment,
) -> Bool {
  replayed = replay(before, moves, now) else return false
  moves.all(((_, move)) => place_of(replayed, move.citizen) == place_of(after, move.citizen))
    and after.appointments.all_changes(before.appointments, (citizen, _, current) => {
      citizen == user or current is none or current?.place == place_of(replayed, citizen)
    })
}

fn place_of(schedule: Schedule, citizen: Str) -> Place? {
  schedule.appointments.get(citizen)?.place
}
