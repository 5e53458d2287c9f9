import ./appointment { Appointment, Place }
import ./state { Closure, Office }

fn place(start: Quarter) -> Place {
  Place { office: "tartu", counter: "1", day: calendar.day_at(calendar.start_of(start)), start }
}

// Households of two fill 20 days, at a counter that was saved before `marked_from` was. The second
// half of each is marked as closed, but it's the first that a closure covers.
fn with_wrong_marks(edit tx: Tx, spare_slots: Int) -> State {
  var state = State {}
  state.offices.put("tartu", Office { name: "Tartu" })
  state.counters.put("1", Counter { office: "tartu", name: "1" })
  chain = new_chain(edit tx, :new_hours)
  for i in 0..spare_slots { _ = state.schedule.open(place(96 * 21 + i), chain) }
  for i in 0..600 {
    start = 96 * (1 + i / 30) + 2 * (i % 30)
    for quarter in start..start + 2 { _ = state.schedule.open(place(quarter), chain) }
    state.schedule.publish("1", start, start + 2)
    state.schedule.book("{i}", Appointment { place: place(start), size: 2 }, chain)
    state.schedule.set_closed(("1", start + 1), true, chain, "old news", "Flood")
    closure = Closure { office: "tartu", counter: none, start, end: start + 1, reason: "Leak" }
    state.closures.put("{i}", closure)
  }

  state
}

test "old marks are mended in several changes, which reopen nobody who stays closed" {
  var tx = saved_state.fake_tx("", Moment.epoch(), 0)
  var state = with_wrong_marks(edit tx, spare_slots: each(0, 1)), changes = 0
  while are_behind(state, tx.now) {
    catch_up(edit state, edit tx)
    changes += 1
  }

  expect changes == 2
  for current in state.schedule.appointments.all().values() {
    expect current.is_closed and current.news?.id == "old news"
    expect state.schedule.slots.get(("1", current.place.start))?.is_closed == true
    expect state.schedule.slots.get(("1", current.place.start + 1))?.is_closed == false
  }
}
