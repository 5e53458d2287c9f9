// What the server does by itself. A route only marks time as held, and the moves are made here in
// short changes. So a chain of any length survives a crash, and doesn't hold up other writers.
import server/http
import server/jobs
import server/saved_state { Tx }
import ./history { History }
import ./marks
import ./matching
import ./schedule { Schedule }
import ./state { database, State }

const max_steps_per_change = 200
const max_time_per_change = 20ms

// The keys of the two rows in `State.wake_up`. The first is due as it's added, which starts the job
// at once. The second is long overdue, so it's found less promptly, but even if the clock is set
// back.
const prompt_row = 0
const overdue_row = 1

pub fn add_jobs(edit router: http.Router<Text>) {
  router.background(() => jobs.when_due(database, s => s.wake_up.times(it => it.due), do_some_work))
}

fn has_work(state: State, now: Moment) -> Bool {
  marks.are_behind(state, now) or state.schedule.needs_matching()
}

pub fn needs_waking(state: State, now: Moment) -> Bool {
  not state.wake_up.has(prompt_row) and has_work(state, now)
}

// Every change ends with this, so work is saved together with the rows that start it.
pub fn wake_if_needed(edit state: State, now: Moment) {
  if not needs_waking(state, now) { return }
  state.wake_up.put(prompt_row, now)
  state.wake_up.put(overdue_row, Moment.epoch())
}

// The matching goes by the slots' marks, so it waits until those are right.
fn do_some_work(edit state: State, edit tx: Tx, due_row: Int) {
  if marks.are_behind(state, tx.now) {
    marks.catch_up(edit state, edit tx)
  } else {
    match_requests(edit state, edit tx)
  }

  if has_work(state, tx.now) {
    // `when_due` only saves a step that removes its row or gives it another time. A small move
    // keeps the row due, so the next step follows.
    _ = state.wake_up.update(due_row, due => { due += 1ms })
  } else {
    for row in [prompt_row, overdue_row] { state.wake_up.remove(row) }
  }
}

fn match_requests(edit state: State, edit tx: Tx) {
  claim if (old state.schedule).is_valid() { state.schedule.is_valid() }
  claim state.schedule.has_only_moved_as_asked(old state.schedule, old tx.now)

  // The rules can't tell two moves of one citizen from a single move that skips the first.
  claim if succeeds { History.record.calls.size == Schedule.move.calls.size }

  deadline = Clock.monotonic() + max_time_per_change
  for _ in 0..max_steps_per_change {
    id = tx.new_id()
    if matching.step(edit state.schedule, tx.now, id) is some((chain, move)) {
      state.history.record(chain, id, move)
    }

    if not state.schedule.needs_matching() or Clock.monotonic() >= deadline { break }
  }
}
