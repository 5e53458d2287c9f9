import time
import ./appointment { Appointment, Preferences, StandingRequest }
import ./history { Origin }

const now = Moment.epoch()
const chain: Chain = Chain { id: "1", origin: Origin { cause: :request, at: now } }

fn place(start: Int, counter: Str = "1") -> Place {
  Place { office: "tartu", counter, day: time.date(now), start }
}

fn Schedule.hold(edit self, start: Int, end: Int, counter: Str = "1") {
  for quarter in start..end { _ = @open(place(quarter, counter), chain) }
}

// Books a household whose request has been tried. Citizens wait in the order of their names.
fn Schedule.seat(edit self, citizen: Str, first: Place, size: Int) {
  @hold(first.start, first.start + size, first.counter)
  @publish(first.counter, first.start, first.start + size)
  wants = Preferences { offices: ["narva", "tartu"], notice_hours: 0 }
  @book(
    citizen,
    Appointment {
      place: first,
      size,
      request: StandingRequest { ticket: citizen, since: now, wants },
    },
    chain,
  )
  @set_untried(citizen, none)
}

fn may_publish(before: Schedule, start: Int, end: Int) -> Bool {
  var after = copy before
  after.publish("1", start, end)
  is_public_time_unwanted(after, after.slots_changed_since(before), now)
}

// Each move is a citizen, and where they start at counter 1.
fn is_fair(before: Schedule, moves: [(Str, Int)]) -> Bool {
  var after = copy before, made = List<(Chain, Move)>()
  for (citizen, start) in moves {
    made.push((chain, after.move(citizen, place(start), now, chain, "news")))
  }

  (replay(before, made, now) else panic("they were made")).is_fair(now)
}

test "time that a household could use can't be made public a piece at a time" {
  var schedule = Schedule()
  schedule.seat("ann", place(40, "2"), 3)
  schedule.hold(10, 13)
  expect may_publish(schedule, 10, 12)
  schedule.publish("1", 10, 12)
  expect not may_publish(schedule, 12, 13)
}

test "nor can the one quarter that a household could slide into" {
  var schedule = Schedule()
  schedule.seat("ann", place(40), 3)
  schedule.hold(39, 44)
  expect may_publish(schedule, 43, 44) and not may_publish(schedule, 39, 40)
}

test "the last request in a long line counts too" {
  var schedule = Schedule()
  for i in 0..2_000 { schedule.seat("ann {i}", place(5, "counter {i}"), 1) }
  schedule.hold(10, 11)
  expect may_publish(schedule, 10, 11)
  schedule.seat("bo", place(40), 1)
  expect not may_publish(schedule, 10, 11)
  schedule.seat("kai", place(41), 1)
  expect is_fair(schedule, [("bo", 10)]) and not is_fair(schedule, [("kai", 10)])
}

test "a household isn't passed over by someone who takes a part of its gap" {
  var schedule = Schedule()
  size = each(2, 3)
  schedule.seat("ann", place(40, "2"), size)
  schedule.seat("bo", place(50), 1)
  schedule.hold(10, 12)
  expect is_fair(schedule, [("bo", each(10, 11))]) == (size == 3)
}

test "each move in a change is judged by where everyone was at that point" {
  var schedule = Schedule()
  for i, citizen in ["ann", "bo", "kai"] { schedule.seat(citizen, place(40 + 2 * i), 1) }
  schedule.hold(10, 11)
  schedule.hold(20, 21)
  expect is_fair(schedule, [("ann", 10), ("bo", 20), ("kai", 40)])
  expect not is_fair(schedule, [("bo", 20), ("ann", 10)])
  expect not is_fair(schedule, [("ann", 20), ("bo", 10)])
  expect not is_fair(schedule, [("ann", 10), ("kai", 40), ("bo", 20)])
}

test "new requests take public time in the order of the line" {
  var schedule = Schedule()
  schedule.hold(10, 11)
  schedule.publish("1", 10, 11)
  for i, citizen in ["ann", "bo"] {
    schedule.seat(citizen, place(40 + 2 * i), 1)
    schedule.set_untried(citizen, chain)
  }

  expect is_fair(schedule, [("ann", 10)]) and not is_fair(schedule, [("bo", 10)])
}

test "a request whose search is unfinished is only ahead for the public time that's left to try" {
  var schedule = Schedule()
  schedule.hold(10, 11)
  schedule.publish("1", 10, 11)
  for i, citizen in ["ann", "bo"] { schedule.seat(citizen, place(40 + 2 * i), 1) }
  tried_until = each(10, 11)
  schedule.set_untried("ann", chain, tried_until)
  expect is_fair(schedule, [("bo", 10)]) == (tried_until == 11)
}

test "someone who was passed over counts, even if they're then moved to an earlier day" {
  var schedule = Schedule()
  for i, citizen in ["ann", "bo"] { schedule.seat(citizen, place(900 - 200 * i), 1) }
  schedule.hold(10, 11)
  schedule.hold(500, 501)
  expect is_fair(schedule, [("ann", 10), ("bo", 500)])
  expect not is_fair(schedule, [("bo", 500), ("ann", 10)])
}
