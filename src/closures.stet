// The routes by which clerks close an office or a counter for a while, and reopen it.
import error
import json { Json }
import server/http { Request, Response, Staff }
import server/verbs { Verbs }
import ./calendar
import ./marks { Mark }
import ./schedule { SlotKey }
import ./state { Closure, database, max_slots_per_change, Name, new_chain, State }
import ./views

const max_closures_per_office = 1_000

pub fn add_routes(edit router: http.Router<Text>) {
  router.read("GET /offices/:office/closures", list)
  router.write("POST /offices/:office/closures", close)
  router.write("DELETE /closures/:id", lift)
}

data ClosureView is Json { id: Text, counter: Text?, start: Text, end: Text, reason: Text }
data Closures is Json { closures: List<ClosureView> }

fn view_of(id: Str, closure: Closure) -> ClosureView {
  (start, end) = (calendar.text_of(closure.start), calendar.text_of(closure.end))
  ClosureView { id, counter: closure.counter, start, end, reason: closure.reason }
}

fn list(_: Staff<Text>, request: Request, office: Str) -> Closures {
  database.read(request, state => {
    if not state.offices.has(office) { fail error.not_found() }
    rows = state.closures.all_with_key(it => it.office, office)
    Closures { closures: rows.map(row => view_of(row.key(), row.value())) }
  })
}

data NewClosure is Json { counter: Text?, start: Moment, end: Moment, reason: Name }

fn close(clerk: Staff<Text>, request: Request, office: Str, new: NewClosure) -> Response {
  (start, end) = (views.quarter_in("start", new.start), views.quarter_in("end", new.end))
  error.check(start < end, "A closure has to start before it ends.")
  closure = Closure { office, counter: new.counter, start, end, reason: new.reason }
  database.write(request, clerk, (state, tx) => {
    if not state.offices.has(office) { fail error.not_found() }
    error.check(new.end > tx.now, "That time has passed.")
    if new.counter is some(counter) {
      is_here = state.counters.get(counter)?.office == office
      error.check(is_here, "This office has no such counter.", "unknown_counter")
    }

    if state.closures.count_by(it => it.office, office) >= max_closures_per_office {
      fail error.conflict(code: "too_many_closures")
    }

    size = count_slots_within(state, closure, tx.now)
    error.check(size <= max_slots_per_change, "Close fewer days at once.", "too_many_slots")

    (id, chain) = (tx.new_id(), new_chain(edit tx, :closure))
    keys = slots_within(state, closure, tx.now)
    marks.set(edit state, edit tx, keys.map(key => Mark { key, reason: closure.reason }), chain)
    state.closures.insert(id, closure)
    http.json_of(201, view_of(id, closure))
  })
}

fn lift(clerk: Staff<Text>, request: Request, id: Str) -> Response {
  database.write(request, clerk, (state, tx) => {
    lifted = error.found(state.closures.get(id))
    state.closures.remove(id)

    // Lifting has no limit, since a closure can grow past it if the clock is set back.
    keys = slots_within(state, lifted, tx.now)
    marks.follow_closures(edit state, edit tx, keys)
    http.empty(204)
  })
}

fn slots_within(state: State, closure: Closure, now: Moment) -> List<SlotKey> {
  ranges_within(state, closure, now)
    .flat_map(((first, end)) => { state.schedule.slots.all().from(first).before(end).keys() })
}

// This doesn't read them, so it's quick even for millions.
fn count_slots_within(state: State, closure: Closure, now: Moment) -> Int {
  ranges_within(state, closure, now)
    .sum(((first, end)) => { state.schedule.slots.all().from(first).before(end).count() })
}

// Where the closure starts and ends at each counter that it covers. This leaves out the time that
// has ended, since it's too late to close or to reopen that.
fn ranges_within(state: State, closure: Closure, now: Moment) -> List<(SlotKey, SlotKey)> {
  start = max(closure.start, calendar.quarter_at(now))
  counters = state.counters.all_with_key(it => it.office, closure.office).keys()
  covered = counters.filter(counter => closure.covers(counter, start))
  covered.map(counter => ((counter, start), (counter, closure.end)))
}
