// Other writers wait for each step of the matching, and all offices share it. So these check that a
// step does no more work as the data grows. Reading a row copies it, so the memory that a step asks
// for measures its work, and is the same on any machine.
import sim
import time { Date }
import ./appointment { Appointment, HouseholdSize, Place, Preferences, StandingRequest }
import ./audit
import ./calendar
import ./history { Chain, Move, Origin }
import ./matching
import ./schedule { Schedule }

const today: Date = Date.of(2027, 3, 1) else panic("that's a date")
const now: Moment = today.start_of_day()
const chain: Chain = Chain { id: "1", origin: Origin { cause: :request, at: now } }

// `quarter` is counted from the first of the day's hours.
fn place(office: Str, counter: Int, days_ahead: Int, quarter: Int) -> Place {
  day = today.plus_days(days_ahead) else panic("that's a date")
  start = calendar.first_quarter_of(day) + 36 + quarter
  Place { office, counter: "{office} {counter}", day, start }
}

fn Schedule.add_public(edit self, first: Place, size: Int) {
  for start in first.start..first.start + size { _ = @open(Place { ..first, start }, chain) }
  @publish(first.counter, first.start, first.start + size)
}

// Citizens wait in the order of their names.
fn Schedule.seat(edit self, citizen: Str, first: Place, size: HouseholdSize, wants: Preferences) {
  @add_public(first, size)
  request = StandingRequest { ticket: citizen, since: now, wants }
  @book(citizen, Appointment { place: first, size, request }, chain)
}

// Does all of the matching, and returns the work of each step.
fn Schedule.match_all(edit self) -> List<Int> {
  var work = List<Int>()
  while @needs_matching() {
    work.push(sim.bytes_allocated(() => { _ = matching.step(edit self, now, "news") }))
  }

  work
}

// Two offices have days that are just too short for the largest household.
fn longest_search(days: Int, size: HouseholdSize, wants: Preferences) -> Int {
  var schedule = Schedule()
  for day in 1..=days {
    for office in wants.offices {
      for counter in 0..3 { schedule.add_public(place(office, counter, day, 0), 15) }
    }
  }

  own = place("tartu", 3, if wants.later_if_closed { 0 } else { days + 1 }, 0)
  schedule.seat("ann", own, size, wants)
  schedule.set_closed((own.counter, own.start), wants.later_if_closed, chain, "news")
  schedule.match_all().max() else panic("the request was untried")
}

test "however little suits a request, no step of its search grows with the calendar" {
  set_time_limit(120s)
  any_time = Preferences {
    offices: ["tartu", "narva"],
    notice_hours: 0,
    later_if_closed: each(false, true),
  }

  (size, wants) = each(
    (1, any_time),
    (16, any_time),
    (16, Preferences { ..any_time, weekdays: [:mon, :tue, :wed, :thu, :fri] }),
    (1, Preferences { ..any_time, last_day: today }),
    (1, Preferences { ..any_time, first_day: today.plus_days(700) }),
    (1, Preferences { ..any_time, notice_hours: 24 * 700 }),
  )
  expect longest_search(240, size, wants) < 2 * longest_search(20, 16, any_time)
}

test "a paused request's search is one step, however much time is public" {
  var schedule = Schedule()
  for day in 1..=240 { schedule.add_public(place("tartu", 0, day, 0), 15) }
  wants = Preferences { offices: ["tartu"], notice_hours: 0 }
  own = place("tartu", 1, 241, 0)
  schedule.add_public(own, 1)
  request = StandingRequest { ticket: "ann", since: now, wants, is_paused: true }
  schedule.book("ann", Appointment { place: own, size: 1, request }, chain)
  expect schedule.match_all().size == 1
}

// Everyone booked the first free time and left a request, so a cancellation moves them all.
fn work_of_chain(citizens: Int) -> Int {
  var schedule = Schedule()
  wants = Preferences { offices: ["tartu"], notice_hours: 0 }
  for i in 0..citizens {
    schedule.seat(i.zero_pad(4), place("tartu", 0, 1 + i / 32, i % 32), 1, wants)
  }

  _ = schedule.match_all()
  schedule.cancel("0000", chain)
  work = schedule.match_all()
  expect work.size == citizens
  work.sum()
}

test "a chain's work doesn't grow with the square of its length" {
  set_time_limit(120s)
  expect work_of_chain(1_200) < 6 * work_of_chain(300)
}

// One quarter is held, 100 days ahead. Only Bo, at the back of the line, may want it.
fn line_at_vacancy(citizens: Int, their_day: Int, wants: Preferences, has_bo: Bool) -> Schedule {
  var schedule = Schedule()
  for i in 0..citizens {
    schedule.seat("ann {i}", place("tartu", 1 + i, their_day, 0), 1, wants)
  }

  any_time = Preferences { offices: ["tartu"], notice_hours: 0 }
  if has_bo { schedule.seat("bo", place("tartu", 0, 200, 0), 1, any_time) }
  _ = schedule.match_all()
  _ = schedule.open(place("tartu", 0, 100, 0), chain)
  schedule
}

// Offers the vacancy, and checks the outcome as `State.rules` does. Outside a store, editing a copy
// of a table copies its rows, so the schedule is built twice and the replay isn't counted.
fn work_of_offer(citizens: Int, their_day: Int, wants: Preferences, is_wanted: Bool) -> Int {
  before = line_at_vacancy(citizens, their_day, wants, is_wanted)
  var after = line_at_vacancy(citizens, their_day, wants, is_wanted), moves = List<(Chain, Move)>()
  offering = sim.bytes_allocated(() => {
    if matching.step(edit after, now, "news") is some(made) { moves.push(made) }
  })

  expect moves.is_empty() != is_wanted
  replayed = audit.replay(before, moves, now) else panic("they were made")
  slots = after.slots_changed_since(before)
  checking = sim.bytes_allocated(() => {
    expect replayed.is_fair(now) and audit.is_public_time_unwanted(after, slots, now)
  })

  offering + checking
}

test "requests that a vacancy is too late for add no work to the matching or its checks" {
  set_time_limit(120s)
  any_time = Preferences { offices: ["tartu"], notice_hours: 0 }
  (day, wants) = each(
    (50, any_time),
    (-50, any_time),
    (150, Preferences { ..any_time, min_gain_hours: 24 * 100 }),
    (150, Preferences { ..any_time, last_day: today }),
  )
  is_wanted = each(true, false)
  expect work_of_offer(2_000, day, wants, is_wanted) < 2 * work_of_offer(200, day, wants, is_wanted)
}
