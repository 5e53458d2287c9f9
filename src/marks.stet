// Keeps the slots' closed marks in step with the closures. Every mark is set here.
//
// A closure that comes or goes leaves time that has ended as it was, so that time has to be marked
// if a corrected clock brings it back. Each counter's `marked_from` says where that's needed.
import server/saved_state { Tx }
import ./calendar { Quarter }
import ./history { Chain }
import ./schedule { SlotKey }
import ./state { ClosureCache, Counter, new_chain, State }

const max_counters_per_change = 100
const slots_per_change = 1_000

// A slot is to be closed for that reason, or else open. It mustn't have ended.
pub data Mark { key: SlotKey, reason: Text? }

// Whoever this closes or reopens gets news, and any moves that follow are part of `chain`.
pub fn set(edit state: State, edit tx: Tx, marks: [Mark], chain: Chain) {
  spec before = state.schedule
  for Mark { key, reason } in marks {
    invariant state.schedule.has_only_marked_with_news(before)

    state.schedule.set_closed(key, reason is not none, chain, tx.new_id(), reason)
  }
}

// Closes the slots that a closure covers, and reopens the rest unless they're removed.
pub fn follow_closures(edit state: State, edit tx: Tx, keys: [SlotKey]) {
  (closing, reopening) = (new_chain(edit tx, :closure), new_chain(edit tx, :reopening))
  (closed, open) = marks_for(state, keys)

  // In this order, an appointment that stays closed isn't reopened on the way.
  set(edit state, edit tx, closed, closing)
  set(edit state, edit tx, open, reopening)
}

// The marks that close, and those that reopen.
fn marks_for(state: State, keys: [SlotKey]) -> (List<Mark>, List<Mark>) {
  var closures = ClosureCache {}
  var closed = List<Mark>(), open = List<Mark>()
  for key in keys {
    slot = state.schedule.slots.get(key) else panic("only a slot can be marked")
    match closures.at(state, slot.office).first_where(closure => closure.covers(key.0, key.1)) {
      some(covering) => closed.push(Mark { key, reason: covering.reason })
      none => if not slot.is_removed { open.push(Mark { key, reason: none }) }
    }
  }

  (closed, open)
}

// Every change ends with this, so it covers a closure that's added, lifted or forgotten.
pub fn note_ended_time(before: State, edit after: State, now: Moment) {
  present = calendar.quarter_at(now)
  var ends = Map<Text, Quarter>()  // by office
  _ = after.closures.all_changes(before.closures, (_, was, saved) => {
    for version in [was, saved] {
      if version is some(closure) and closure.start < present {
        edit end = ends.get_or_insert(closure.office, closure.start)
        end = max(end, min(closure.end, present))
      }
    }

    true
  })

  for office, end in ends {
    for id in after.counters.all_with_key(it => it.office, office).keys() {
      _ = after.counters.update(id, counter => {
        counter.marked_from = max(counter.marked_from, end)
      })
    }
  }
}

// Whether some time that hasn't ended may have the wrong mark.
pub fn are_behind(state: State, now: Moment) -> Bool { next_behind(state, now) is not none }

fn next_behind(state: State, now: Moment) -> (Text, Counter)? {
  counters = state.counters.all_by(it => it.marked_from).after(calendar.quarter_at(now))
  counters.limit(1).to_list().first()
}

// Marks a short change's worth of that time, working back to the present. It takes whole days, so
// that all of an appointment is marked at once.
pub fn catch_up(edit state: State, edit tx: Tx) {
  present = calendar.quarter_at(tx.now)
  var keys = List<SlotKey>()
  for _ in 0..max_counters_per_change {
    (id, counter) = next_behind(state, tx.now) else break
    slots = state.schedule.slots.all().from((id, present)).before((id, counter.marked_from))
    first = match slots.reversed().limit(slots_per_change + 1).values().get(slots_per_change) {
      some(slot) => max(present, calendar.first_quarter_of(slot.day))
      none => present
    }

    keys.append(slots.from((id, first)).keys())
    _ = state.counters.update(id, row => { row.marked_from = first })
    if keys.size >= slots_per_change { break }
  }

  follow_closures(edit state, edit tx, keys)
}
