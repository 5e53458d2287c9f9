// What the server does by itself. A route only marks time as held, and the moves are made here in
// short changes. So a chain of any length survives a crash, and doesn't hold up other writers.
import server/http
import server/jobs
import server/saved_state { Tx }
import ./history { History }
import ./marks
import ./matching
import ./schedule { Schedule }
import ./state { database, State }

const max_steps_per_change = 200
const max_time_per_change = 20ms

pub fn add_jobs(edit router: http.Router<Text>) {
  router.background(() => jobs.when_due(database, s => s.wake_up.times(it => it.due), do_some_work))
}

// The matching goes by the slots' marks, so it waits until those are right.
fn do_some_work(edit state: State, edit tx: Tx, key: Int) {
  if marks.are_behind(state, tx.now) {
    marks.catch_up(edit state, edit tx)
  } else {
    match_requests(edit state, edit tx)
  }

  if state.has_work(tx.now) {
    _ = state.wake_up.update(key, due => { due += 1ms })
  } else {
    for row in [0, 1] { state.wake_up.remove(row) }
  }
}

fn match_requests(edit state: State, edit tx: Tx) {
  claim if (old state.schedule).is_valid() { state.schedule.is_valid() }
  claim state.schedule.has_only_moved_as_asked(old state.schedule, old tx.now)

  // The rules can't tell two moves of one citizen from a single move that skips the first.
  claim if succeeds { History.record.calls.size == Schedule.move.calls.size }

  deadline = Clock.monotonic() + max_time_per_change
  for _ in 0..max_steps_per_change {
    id = tx.new_id()
    if matching.step(edit state.schedule, tx.now, id) is some((chain, move)) {
      state.history.record(chain, id, move)
    }

    if not state.schedule.needs_matching() or Clock.monotonic() >= deadline { break }
  }
}
