// Forgets what has been over for a day, or a closed appointment after 90, so that the data in
// memory doesn't grow for ever, and names aren't kept for longer than they're needed. The record of
// moves stays, and so does an appointment whose citizen may still come at the time that they knew.
import server/http
import server/jobs
import server/saved_state { Tx }
import ./calendar
import ./state { database, max_slots_per_change, State }

pub fn add_jobs(edit router: http.Router<Text>) {
  router.background(() => jobs.every(database, "forget the past", 1h, forget_the_past))
}

fn forget_the_past(edit state: State, edit tx: Tx) {
  claim state.schedule.has_only_lost_the_past(old state.schedule, old tx.now)

  cutoff = calendar.quarter_at(tx.now - 24h)
  for (id, closure) in state.closures.all().to_list() {
    if closure.end <= cutoff { state.closures.remove(id) }
  }

  slots_before = state.schedule.slots.size()
  for counter in state.counters.all().keys() {
    for key in state.schedule.slots.all().under(counter).before((counter, cutoff)).keys() {
      if state.schedule.forget(key, tx.now) is some(citizen) { state.households.remove(citizen) }
      if slots_before - state.schedule.slots.size() >= max_slots_per_change { return }
    }
  }
}
