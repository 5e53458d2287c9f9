// Plays random events on a Schedule and on a plain model, which judges each step of the matching by
// trying every request at every time. Events also arrive in the middle of chains.
import random
import time { Date }
import ./appointment { Preferences, StandingRequest }
import ./calendar { Weekday }
import ./history { Origin }

// Counters 0 and 1 are in one office, and counter 2 is in another. Each can be staffed for six
// quarters on each of three days. Day 0 is Thursday 1970-01-01.
data Cell { counter: Int, quarter: Int }

fn Cell.day(self) -> Int { @quarter / 96 }
fn Cell.office(self) -> Text { "office {@counter / 2}" }
fn Cell.key(self) -> (Text, Int) { ("{@counter}", @quarter) }

fn Cell.place(self) -> Place {
  Place {
    office: @office(),
    counter: "{@counter}",
    day: Date.from_day_number(@day()),
    start: @quarter,
  }
}

fn Cell.run_of(self, size: Int) -> List<Cell> {
  List.filled_by(size, i => Cell { counter: @counter, quarter: @quarter + i })
}

data Party { first: Cell, size: Int, wants: Preferences? = none, turn: Int = 0 }

data Model {
  staffed: List<Cell> = [],
  closed: List<Cell> = [],
  public: List<Cell> = [],
  parties: Map<Text, Party> = Map(),
  minute: Int = 0,
}

fn Model.is_free(self, cell: Cell, name: Str) -> Bool {
  @staffed.has(cell)
    and not @closed.has(cell)
    and @parties.all(
      (other, party) => other == name or not party.first.run_of(party.size).has(cell)
    )
}

fn Model.fits(self, name: Str, party: Party, first: Cell) -> Bool {
  wants = party.wants else return false
  (ahead, gain) = (first.quarter * 15 - @minute, (party.first.quarter - first.quarter) * 15)
  is_closed = party.first.run_of(party.size).any(cell => @closed.has(cell))
  wants.offices.has(first.office())
    and wants.weekdays.has([Weekday.thu, :fri, :sat][first.day()])
    and not (wants.first_day is some(soonest) and first.day() < soonest.day_number())
    and not (wants.last_day is some(latest) and first.day() > latest.day_number())
    and ahead > 0
    and ahead >= wants.notice_hours * 60
    and ((gain > 0 and gain >= wants.min_gain_hours * 60) or (is_closed and wants.later_if_closed))
    and first.run_of(party.size).all(cell => @is_free(cell, name))
}

// Whether a request from before `turn` could use this cell.
fn Model.is_wanted(self, cell: Cell, turn: Int = Int.max_value()) -> Bool {
  @parties.any(
    (name, party) => party.turn < turn and any back in 0..party.size {
      @fits(name, party, Cell { ..cell, quarter: cell.quarter - back })
    }
  )
}

data World { schedule: Schedule = Schedule(), model: Model = Model {}, moves: Int = 0 }

fn World.check_step(edit self) {
  if step(edit @schedule, Moment.from_seconds(@model.minute * 60)) is some((_, move)) {
    party = copy @model.parties.get(move.citizen) else panic("only a party can move")
    first = Cell {
      counter: move.to.counter.to_int() else panic("it's a number"),
      quarter: move.to.start,
    }

    expect move.from == party.first.place() and move.to == first.place()
    expect @model.fits(move.citizen, party, first)
    expect not first.run_of(party.size).any(cell => @model.is_wanted(cell, party.turn))
    @model.parties[move.citizen] = Party { ..party, first }
    @moves += 1
  }

  for cell in @listed() { expect @model.public.has(cell) or not @model.is_wanted(cell) }
  @model.public = @listed()
}

fn World.listed(self) -> List<Cell> {
  keys = @schedule.slots.all_by(it => it.public).keys()
  @model.staffed.filter(cell => keys.has(cell.key()))
}

fn World.check_state(self) {
  expect @schedule.appointments.size() == @model.parties.size
  for name, party in @model.parties {
    cells = party.first.run_of(party.size)
    current = @schedule.appointments.get(name) else panic("an appointment is lost")
    expect current.place == party.first.place() and current.size == party.size
    expect current.is_closed == cells.any(cell => @model.closed.has(cell))
    expect cells.all(cell => @schedule.slots.get(cell.key())?.use == :booked(name))
  }

  if @schedule.needs_matching() { return }
  expect @listed() == @model.staffed.filter(cell => @model.is_free(cell, ""))
  expect not @listed().any(cell => @model.is_wanted(cell))
}

fn random_preferences(edit rng: random.Rng) -> Preferences {
  Preferences {
    offices: if rng.below(2) == 0 { ["office 1", "office 0"] } else { ["office {rng.below(2)}"] },
    notice_hours: [0, 0, 9, 33][rng.below(4)],
    weekdays: if rng.below(3) == 0 { [:fri] } else { [:thu, :fri, :sat] },
    first_day: if rng.below(5) == 0 { Date.from_day_number(1) } else { none },
    last_day: if rng.below(5) == 0 { Date.from_day_number(1) } else { none },
    min_gain_hours: [0, 0, 1, 24][rng.below(4)],
    later_if_closed: rng.below(2) == 0,
  }
}

fn World.play_event(edit self, edit rng: random.Rng, turn: Int) {
  (name, size) = ("citizen {rng.below(10)}", [1, 1, 2, 3][rng.below(4)])
  first = Cell { counter: rng.below(3), quarter: 96 * rng.below(3) + 34 + rng.below(7 - size) }
  (cells, party) = (first.run_of(size), copy @model.parties.get(name))
  chain = Chain { id: "{turn}", origin: Origin { cause: :request, at: Moment.epoch() } }
  match rng.below(20) {
    0..=3 => for cell in cells {
      _ = @schedule.open(cell.place(), chain)
      _ = @model.staffed.push_unique(cell)
    }
    4..=10 => {
      own = party.map(was => was.first.run_of(was.size)) else []
      can_book =
        cells.all(cell => @model.is_free(cell, name) and (@model.public.has(cell) or own.has(cell)))
      expect @schedule.has_room(name, "{first.counter}", first.quarter, size, :by_hand) == can_book
      if can_book {
        @schedule.book(name, Appointment { place: first.place(), size }, chain)
        @model.parties[name] = Party { first, size }
      }
    }
    11..=15 => if party is some(was) {
      (wants, kept) =
        (random_preferences(edit rng), if was.wants is none { turn } else { was.turn })
      @schedule.set_request(name, StandingRequest {
        ticket: kept.zero_pad(5),
        since: Moment.epoch(),
        wants,
        untried: chain,
      })

      @model.parties[name] = Party { ..was, wants, turn: kept }
    }
    16 => {
      @schedule.cancel(name, chain)
      _ = @model.parties.swap_remove(name)
    }
    17 => for cell in cells.filter(one => @model.staffed.has(one)) {
      @schedule.set_closed(cell.key(), true, chain)
      _ = @model.closed.push_unique(cell)
    }
    18 => if @model.closed.pop() is some(cell) { @schedule.set_closed(cell.key(), false, chain) }
    else => @model.minute += [5, 15, 15, 240][rng.below(4)]
  }

  // Only the matching makes time public.
  expect @listed().all(cell => @model.public.has(cell))
  @model.public = @listed()
}

// Returns how many moves were made.
fn play(seed: u32) -> Int {
  var world = World {}, rng = random.new(seed)
  for turn in 0..500 {
    world.play_event(edit rng, turn)
    for _ in 0..[0, 0, 1, 50][rng.below(4)] {
      if world.schedule.needs_matching() { world.check_step() }
    }

    world.check_state()
  }

  world.moves
}

test "each move is preferred and fair, and nothing that a request could use becomes public" (
  seed: u32,
) {
  set_time_limit(120s)
  _ = play(seed)
}

test "the random events do lead to moves" { expect play(1) + play(2) + play(3) >= 30 }
