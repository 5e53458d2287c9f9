// Plays random events on a Schedule and on the plain model, which judges each step of the matching.
// Events also arrive in the middle of chains.
import random
import ./appointment { Appointment, Preferences, StandingRequest }
import ./audit
import ./calendar
import ./history { Origin }
import ./model { Cell, date_of, Model, Party, random_preferences }

const first_quarter: Int = calendar.first_quarter_of(date_of(0))

fn Cell.start(self) -> Int { first_quarter + @quarter }
fn Cell.key(self) -> (Text, Int) { ("{@counter}", @start()) }

fn Cell.place(self) -> Place {
  Place { office: @office(), counter: "{@counter}", day: date_of(@day()), start: @start() }
}

fn cell_at(place: Place) -> Cell {
  cell = Cell {
    counter: place.counter.to_int() else panic("it's a number"),
    quarter: place.start - first_quarter,
  }

  expect cell.place() == place
  cell
}

fn chain_named(id: Str) -> Chain {
  Chain { id, origin: Origin { cause: :request, at: Moment.epoch() } }
}

data World {
  schedule: Schedule = Schedule(),
  model: Model = Model {},
  public: List<Cell> = [],
  moves: Int = 0,
  max_rows: Int = 1,
  freed_by: Map<Cell, Text> = Map(),  // the chain that each free cell came from
  asked_by: Map<Text, Text> = Map(),  // the chain of the last change to what each citizen could use
}

fn World.now(self) -> Moment { calendar.start_of(first_quarter) + 1m * @model.minute }

fn World.step(edit self) -> (Chain, Move)? { step(edit @schedule, @now(), "news", @max_rows) }

// Time that has come free since the last call belongs to this chain.
fn World.credit(edit self, chain: Chain) {
  free = @model.staffed.filter(cell => @model.is_free(cell, ""))
  @freed_by = Map.of(free, cell => (cell, copy @freed_by.get(cell) else chain.id))
}

// A move follows from the first vacancy that it uses, or else from the request itself.
fn World.cause_of(self, move: Move) -> Text {
  cells = cell_at(move.to).run_of(move.people)
  match cells.first_where(cell => @freed_by.has(cell) and not @public.has(cell)) {
    some(held) => @freed_by[held]
    none => @asked_by[move.citizen]
  }
}

fn World.open(edit self, cell: Cell, chain: Chain) {
  is_new = not @model.is_open(cell)
  opening = @schedule.open(cell.place(), chain)
  expect (opening != :already_open) == is_new
  expect (opening == :restored) == (is_new and @model.holder_of(cell) is not none)
  if not is_new { return }
  @model.open(cell)
  match @model.holder_of(cell) {
    some(name) => if not @model.closed.has(cell) { @asked_by[name] = chain.id }
    none => @model.closed.retain(other => other != cell)
  }
}

fn World.remove(edit self, cell: Cell) {
  expect @schedule.remove(cell.key()) == @model.is_open(cell)
  if @model.is_open(cell) { @model.removed.push(cell) }
}

fn World.has_slot(self, cell: Cell) -> Bool {
  @model.is_open(cell) or @model.holder_of(cell) is not none
}

fn World.set_closed(edit self, cell: Cell, is_closed: Bool, chain: Chain) {
  @schedule.set_closed(cell.key(), is_closed, chain, "news")
  if @model.closed.has(cell) == is_closed { return }
  if is_closed { @model.closed.push(cell) } else { @model.closed.retain(other => other != cell) }
  for name, party in @model.parties {
    if party.cells().has(cell) { @asked_by[name] = chain.id }
  }
}

fn World.check_step(edit self) -> (Chain, Move)? {
  is_all_public = @schedule.earliest_held() is none
  made = @step()
  if made is some((chain, move)) {
    expect chain.id == @cause_of(move)
    if is_all_public { expect cell_at(move.to) == @model.first_choice(move.citizen) }
    @model.move(move.citizen, cell_at(move.from), cell_at(move.to))
    @credit(chain)
    @moves += 1
  }

  for cell in @listed() { expect @public.has(cell) or not @model.is_wanted(cell) }
  @public = @listed()
  made
}

// Takes as many steps as one change might. If the audit refused those, the matching would be stuck.
fn World.check_change(
  edit self,
  edit rng: random.Rng,
  take_step: fn(edit World) -> (Chain, Move)?,
) {
  @max_rows = [1, 1, 1_000][rng.below(3)]  // so that most searches stop after each day
  before = copy @schedule
  var moves = List<(Chain, Move)>()
  for _ in 0..[0, 0, 0, 0, 1, 1, 3, 50, 50][rng.below(9)] {
    if @schedule.needs_matching() and take_step(edit self) is some(made) { moves.push(made) }
  }

  replayed = audit.replay(before, moves, @now()) else panic("a move can't be made again")
  expect replayed.is_true_record(before, @schedule, "") and replayed.is_fair(@now())
  slots = @schedule.slots_changed_since(before)
  expect replayed.explains_bookings(slots)
  expect audit.is_public_time_unwanted(@schedule, slots, @now())
}

fn World.listed(self) -> List<Cell> {
  keys = @schedule.slots.all_by(it => it.public).keys()
  @model.staffed.filter(cell => keys.has(cell.key()))
}

fn World.check_state(self) {
  expect @schedule.appointments.size() == @model.parties.size
  expect @schedule.slots.size() == @model.staffed.count(cell => @has_slot(cell))
  for name, party in @model.parties {
    cells = party.first.run_of(party.size)
    current = @schedule.appointments.get(name) else panic("an appointment is lost")
    expect current.place == party.first.place() and current.size == party.size
    expect current.is_closed == cells.any(cell => @model.closed.has(cell))
    expect cells.all(cell => @schedule.slots.get(cell.key())?.use == :booked(name))
  }

  if @schedule.needs_matching() { return }
  expect @listed() == @model.staffed.filter(cell => @model.is_free(cell, ""))
  expect not @listed().any(cell => @model.is_wanted(cell))
}

fn World.play_event(edit self, edit rng: random.Rng, turn: Int) {
  (name, size) = ("citizen {rng.below(10)}", [1, 1, 2, 3][rng.below(4)])
  first = Cell { counter: rng.below(3), quarter: 96 * rng.below(3) + 34 + rng.below(7 - size) }
  (cells, party) = (first.run_of(size), copy @model.parties.get(name))
  chain = chain_named("{turn}")
  match rng.below(21) {
    0..=3 => for cell in cells { @open(cell, chain) }
    4..=10 => {
      own = party.map(was => was.first.run_of(was.size)) else []
      can_book =
        cells.all(cell => @model.is_free(cell, name) and (@public.has(cell) or own.has(cell)))
      expect @schedule.has_room(name, "{first.counter}", first.start(), size, :by_hand) == can_book
      if can_book {
        @schedule.book(name, Appointment { place: first.place(), size }, chain)
        @model.parties[name] = Party { first, size }
      }
    }
    11..=15 => if party is some(was) {
      (wants, kept) =
        (random_preferences(edit rng), if was.wants is none { turn } else { was.turn })
      is_paused = was.wants is not none and rng.below(4) == 0
      @schedule.set_request(name, match @schedule.appointments.get(name)?.request {
        some(earlier) => StandingRequest { ..earlier, wants, is_paused }
        none => StandingRequest { ticket: kept.zero_pad(5), since: Moment.epoch(), wants }
      })

      @schedule.set_untried(name, chain)
      @model.parties[name] = Party { ..was, wants, turn: kept, is_paused }
      @asked_by[name] = chain.id
    }
    16 => {
      @schedule.cancel(name, chain)
      _ = @model.parties.swap_remove(name)
    }
    17 => for cell in cells.filter(one => @has_slot(one)) { @set_closed(cell, true, chain) }
    18 => if @model.closed.last_where(one => @has_slot(one)) is some(cell) {
      @set_closed(cell, false, chain)
    }
    19 => for cell in cells { @remove(cell) }
    else => @model.minute += [5, 15, 15, 240][rng.below(4)]
  }

  @credit(chain)

  // Only the matching makes time public.
  expect @listed().all(cell => @public.has(cell))
  @public = @listed()
}

// Returns how many moves were made.
fn play(seed: u32) -> Int {
  var world = World {}, rng = random.new(seed)
  for turn in 0..500 {
    world.play_event(edit rng, turn)
    world.check_change(edit rng, (edit same) => same.check_step())
    world.check_state()
  }

  world.moves
}

test "each move is preferred and fair, and nothing that a request could use becomes public" (
  seed: u32,
) {
  set_time_limit(120s)
  _ = play(seed)
}

test "the random events do lead to moves" { expect play(1) + play(2) + play(3) >= 30 }

// A request that was tried may then have notice enough for public time that it didn't take, so the
// model can't judge these moves.
test "the audit accepts the matching's work even if the clock is set back" (seed: u32) {
  set_time_limit(120s)
  var world = World {}, rng = random.new(seed)
  for turn in 0..500 {
    world.play_event(edit rng, turn)
    if rng.below(10) == 0 { world.model.minute = 60 * rng.below(48) }
    world.check_change(edit rng, (edit same) => {
      (chain, move) = try same.step()
      same.model.parties[move.citizen].first = cell_at(move.to)
      (chain, move)
    })

    world.public = world.listed()
  }
}

test "a new request's move isn't filed under a cancellation whose time it doesn't use" {
  var schedule = Schedule()
  (cells, hours) = (Cell { counter: 0, quarter: 40 }.run_of(3), chain_named("hours"))
  for cell in cells { _ = schedule.open(cell.place(), hours) }
  schedule.publish("0", cells[0].start(), cells[2].start() + 1)
  schedule.book("bo", Appointment { place: cells[1].place(), size: 1 }, hours)
  schedule.cancel("bo", chain_named("cancellation"))

  wants = Preferences { offices: ["office 0"], notice_hours: 0 }
  request = StandingRequest { ticket: "1", since: Moment.epoch(), wants }
  schedule.book(
    "ann",
    Appointment { place: cells[2].place(), size: 1, request },
    chain_named("request"),
  )
  (chain, move) = step(edit schedule, Moment.epoch(), "news") else panic("Ann wasn't moved")
  expect move.to == cells[0].place()
  expect chain.id == "request"
}

test "an unfinished search starts again if the request or the household changes" {
  var schedule = Schedule()
  (chain, now) = (chain_named("1"), Moment.epoch())
  days = [0, 1, 2].map(day => Cell { counter: 0, quarter: 96 * day + 40 })
  for cell in days[..2] + days[2].run_of(2) {
    _ = schedule.open(cell.place(), chain)
    schedule.publish("0", cell.start(), cell.start() + 1)
  }

  any_day = Preferences { offices: ["office 0"], notice_hours: 0 }
  (size, wants) = each((2, any_day), (1, Preferences { ..any_day, weekdays: [:sun] }))
  request = StandingRequest { ticket: "1", since: now, wants }
  schedule.book("ann", Appointment { place: days[2].place(), size, request }, chain)
  expect step(edit schedule, now, "news", max_rows: 1) is none and schedule.needs_matching()

  half_tried = copy schedule.appointments.get("ann")?.request else panic("she has one")
  if size == 2 {
    schedule.book(
      "ann",
      Appointment { place: days[2].place(), size: 1, request: half_tried },
      chain,
    )
  } else {
    schedule.set_request("ann", StandingRequest { ..half_tried, wants: any_day })
    schedule.set_untried("ann", chain)
  }

  while schedule.needs_matching() { _ = step(edit schedule, now, "news") }
  expect schedule.appointments.get("ann")?.place == days[0].place()
}
