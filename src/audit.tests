import time
import ./appointment { Appointment, Preferences, StandingRequest }
import ./history { Origin }

const now = Moment.epoch()
const chain: Chain = Chain { id: "1", origin: Origin { cause: :request, at: now } }

fn place(start: Int, counter: Str = "1") -> Place {
  Place { office: "tartu", counter, day: time.date(now), start }
}

fn Schedule.hold(edit self, start: Int, end: Int, counter: Str = "1") {
  for quarter in start..end { _ = @open(place(quarter, counter), chain) }
}

// Books a household whose request has been tried. Citizens wait in the order of their names.
fn Schedule.seat(edit self, citizen: Str, first: Place, size: Int) {
  @hold(first.start, first.start + size, first.counter)
  @publish(first.counter, first.start, first.start + size)
  wants = Preferences { offices: ["narva", "tartu"], notice_hours: 0 }
  @book(
    citizen,
    Appointment {
      place: first,
      size,
      request: StandingRequest { ticket: citizen, since: now, wants },
    },
    chain,
  )
  @set_untried(citizen, none)
}

fn may_publish(before: Schedule, start: Int, end: Int) -> Bool {
  var after = copy before
  after.publish("1", start, end)
  is_public_time_unwanted(before, after, now)
}

test "time that a household could use can't be made public a piece at a time" {
  var schedule = Schedule()
  schedule.seat("ann", place(40, "2"), 3)
  schedule.hold(10, 13)
  expect may_publish(schedule, 10, 12)
  schedule.publish("1", 10, 12)
  expect not may_publish(schedule, 12, 13)
}

test "nor can the one quarter that a household could slide into" {
  var schedule = Schedule()
  schedule.seat("ann", place(40), 3)
  schedule.hold(39, 44)
  expect may_publish(schedule, 43, 44) and not may_publish(schedule, 39, 40)
}

test "the last request in a long line counts too" {
  var schedule = Schedule()
  for i in 0..2_000 { schedule.seat("ann {i}", place(5, "counter {i}"), 1) }
  schedule.hold(10, 11)
  expect may_publish(schedule, 10, 11)
  schedule.seat("bo", place(40), 1)
  expect not may_publish(schedule, 10, 11)
}
