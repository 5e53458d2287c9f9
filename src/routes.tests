// Plays random requests on the whole server, with power failures in between, and has the plain
// model judge all that it shows. So the tickets, the days and the closed marks are the routes' own.
import json
import random
import server/scenarios { TestClient, anonymous, as_user, move_clock, power_loss, start }
import ./appointment { Preferences }
import ./model { Cell, Model, Party, random_preferences }
import ./scenes { at, Desk, new_desk, settle, texts, wall_time_of, with_server }

with scenarios

// The counters are staffed just after midnight, when Estonia's date isn't the one in UTC.
fn wall_time(quarter: Int) -> Text { wall_time_of(quarter % 96) }

fn time_of(quarter: Int) -> Text { at(4 + quarter / 96, wall_time(quarter)) }

data Closure { id: Text, cells: List<Cell> }

data World {
  desks: List<Desk>,
  citizens: Map<Text, TestClient>,  // by account id
  model: Model = Model { minute: -25 },
  closures: List<Closure> = [],
  chains: Int = 0,
  moves: Int = 0,
  pauses: Int = 0,
  keeps: Int = 0,
  removals_under_parties: Int = 0,
  news_ids: Map<Int, Text> = Map(),  // by the model's number for each that has been shown
}

fn new_world() -> World {
  move_clock(60h + 35m)  // to 25 minutes before the model's first day
  (first, third) = (new_desk(), new_desk())
  second = first.add_second_counter()
  citizens = Map.of(["ann", "bo", "kai", "liis", "mart", "nele", "ott"], name => {
    body = "name={name}&password={name}+pass+phrase"
    reply = anonymous().post("/join", body, :form)
    (reply.text_at("id"), as_user(name).with_login(reply))
  })

  World { desks: [first, second, third], citizens }
}

fn World.has_begun(self, cell: Cell) -> Bool { cell.quarter * 15 <= @model.minute }
fn World.has_ended(self, cell: Cell) -> Bool { (cell.quarter + 1) * 15 <= @model.minute }
fn World.is_shut(self, cell: Cell) -> Bool { @closures.any(closure => closure.cells.has(cell)) }

fn World.status(self, party: Party) -> Str {
  if @model.is_closed(party) { return "closed" }
  if party.cells().all(cell => @has_ended(cell)) { "past" } else { "booked" }
}

fn World.open(edit self, first: Cell, size: Int) {
  added = first.run_of(size).filter(cell => {
    not @has_begun(cell) and not @is_shut(cell) and not @model.is_open(cell)
  })

  expect @send_hours("hours", first, size).int_at("slots_added") == added.size
  for cell in added { @model.open(cell) }
}

fn World.remove(edit self, first: Cell, size: Int) {
  ahead = first.run_of(size).filter(cell => not @has_begun(cell))
  removed = ahead.filter(cell => @model.is_open(cell))
  kept = Set.of(ahead.filter_map(cell => @model.holder_of(cell))).size
  reply = @send_hours("hours/remove", first, size)
  expect reply.int_at("slots_removed") == removed.size
  expect reply.contains("appointments_kept") == (kept > 0)
  if kept > 0 {
    expect reply.int_at("appointments_kept") == kept
    @removals_under_parties += 1
  }

  @model.removed.append(removed)
}

fn World.send_hours(self, route: Str, first: Cell, size: Int) -> scenarios.Reply {
  (day, desk) = (model.date_of(first.day()).text(), @desks[first.counter])
  (opens, closes) = (wall_time(first.quarter), wall_time(first.quarter + size))
  body = scenes.hours(day, day, opens, closes, ["thu", "fri", "sat"])
  desk.clerk.post("/counters/{desk.counter}/{route}", body)
}

fn World.book(edit self, id: Str, first: Cell, size: Int) {
  (desk, people, was) =
    (@desks[first.counter], List<Text>.filled(size, id), copy @model.parties.get(id))
  is_new = was is not some(current) or @status(current) == "past"
  reply = if is_new {
    desk.book(@citizens[id], time_of(first.quarter), people)
  } else {
    desk.rebook(@citizens[id], time_of(first.quarter), people)
  }

  if @has_begun(first) or not first.run_of(size).all(cell => @model.is_free(cell, id)) {
    expect reply.text_at("error") == "unavailable"
    return
  }

  expect reply.status() == if is_new { 201 } else { 200 }
  @model.parties[id] = match was {
    some(party) if first.quarter <= party.first.quarter => Party {
      ..party,
      first,
      size,
      news: none,
    }
    some(party) if @model.is_closed(party) and party.wants is not none => {
      @pauses += 1
      Party { ..party, first, size, is_paused: true, news: none }
    }
    else => Party { first, size }
  }
}

// Someone who's waiting on a closed time picks a free one, which a random booking seldom does. The
// later of two is taken, since only a later one pauses the request.
fn World.replace_closed(edit self, edit rng: random.Rng) {
  closed = @model.parties.keys().filter(id => {
    @model.is_closed(@model.parties[id]) and @model.parties[id].wants is not none
  })

  id = rng.choice(closed) else return
  free = @model.staffed.filter(cell => not @has_begun(cell) and @model.is_free(cell, id))
  picks = [copy rng.choice(free) else return, copy rng.choice(free) else return]
  @book(id, picks.max_by(cell => cell.quarter) else panic("there are two"), 1)
}

fn World.sent(self, wants: Preferences) -> Text {
  offices = wants.offices.map(name => @desks[if name == "office 0" { 0 } else { 2 }].office)
  json.encode(Preferences { ..wants, offices })
}

fn World.ask(edit self, id: Str, wants: Preferences, turn: Int) {
  status = @citizens[id].put("/appointment/request", @sent(wants)).status()
  party = copy @model.parties.get(id) else {
    expect status == 404
    return
  }

  expect status == if @status(party) == "past" { 409 } else { 200 }
  if status != 200 { return }
  @model.parties[id] = Party {
    ..party,
    wants,
    turn: if party.wants is none { turn } else { party.turn },
    is_paused: false,
  }
}

fn World.withdraw(edit self, id: Str) {
  status = @citizens[id].delete("/appointment/request").status()
  expect status == if @model.parties.get(id)?.wants is none { 404 } else { 204 }
  if edit @model.parties.get(id) is some(party) { party.wants = none }
}

fn World.cancel(edit self, id: Str) {
  status = @citizens[id].delete("/appointment").status()
  expect status == if @model.parties.swap_remove(id) is none { 404 } else { 204 }
}

// Sends the id of the citizen's news, or that of any news that there has been.
fn World.acknowledge(edit self, id: Str, edit rng: random.Rng) {
  own = @model.parties.get(id)?.news?.number
  number = if rng.below(3) > 0 and own is some(current) {
    current
  } else {
    copy rng.choice(@news_ids.keys()) else return
  }

  (is_by_clerk, keep) = (rng.below(4) == 0, rng.below(3) > 0)
  reply = if is_by_clerk {
    @desks[0].acknowledge_for(id, @news_ids[number])
  } else {
    scenes.acknowledge(@citizens[id], @news_ids[number], keep)
  }

  expect reply.status()
    == if not @model.parties.has(id) { 404 } else if own == number { 200 } else { 409 }
  if reply.status() != 200 { return }
  @model.parties[id].news = none
  if keep and not is_by_clerk and @model.parties[id].wants is not none {
    @model.parties[id].is_paused = true
    @keeps += 1
  }
}

fn World.close(edit self, first: Cell, size: Int, is_whole_office: Bool) {
  counters = [0, 1, 2].filter(counter => {
    counter == first.counter or (is_whole_office and counter / 2 == first.counter / 2)
  })

  desk = @desks[first.counter]
  only: Text? = if is_whole_office { none } else { desk.counter }
  reply = desk.close(time_of(first.quarter), time_of(first.quarter + size), only)
  if first.run_of(size).all(cell => @has_ended(cell)) {
    expect reply.status() == 400
    return
  }

  cells = counters.flat_map(counter => Cell { ..first, counter }.run_of(size))
  @closures.push(Closure { id: reply.text_at("id"), cells })
}

fn World.lift(edit self, which: Int) {
  lifted = @closures.remove(which)
  expect @desks[0].clerk.delete("/closures/{lifted.id}").status() == 204
}

// Sends one random request, and returns the cause that any chain from it should have.
fn World.play_event(edit self, edit rng: random.Rng, turn: Int) -> Str {
  (id, size) = (@citizens.keys()[rng.below(@citizens.size)], [1, 1, 2, 3][rng.below(4)])
  first = Cell { counter: rng.below(3), quarter: 96 * rng.below(3) + 2 + rng.below(7 - size) }
  match rng.below(34) {
    0..=3 => {
      @open(first, size)
      "new_hours"
    }
    4 => {
      @book(id, first, size)
      "rebooking"
    }
    5..=10 => {
      @book(id, copy rng.choice(@model.staffed) else first, size)
      "rebooking"
    }
    11..=16 => {
      @ask(id, random_preferences(edit rng), turn)
      "request"
    }
    17 => {
      @withdraw(id)
      ""
    }
    18 => {
      @cancel(id)
      "cancellation"
    }
    19 | 20 => {
      @close(first, size, is_whole_office: rng.below(2) == 0)
      "closure"
    }
    21 | 22 => {
      if not @closures.is_empty() { @lift(rng.below(@closures.size)) }
      "reopening"
    }
    23 | 24 => {
      waiting = @model.parties.values().filter(party => party.wants is not none)
      @close(copy rng.choice(waiting)?.first else first, 1, is_whole_office: false)
      "closure"
    }
    25..=27 => {
      @replace_closed(edit rng)
      "rebooking"
    }
    28..=30 => {
      unaware = @model.parties.keys().filter(other => @model.parties[other].news is not none)
      @acknowledge(rng.choice(unaware) else id, edit rng)
      ""
    }
    31 => {
      @remove(copy rng.choice(@model.parties.values())?.first else first, size)
      ""
    }
    32 => {
      @remove(first, size)
      ""
    }
    else => {
      move_clock(15m)
      @model.minute += 15
      ""
    }
  }
}

fn World.cell_in(self, reply: scenarios.Reply, path: Str) -> Cell {
  (office, counter, start) =
    (reply.text_at("{path}office"), reply.text_at("{path}counter"), reply.text_at("{path}start"))
  copy @model.staffed.first_where(cell => {
    desk = @desks[cell.counter]
    desk.office == office and desk.counter == counter and time_of(cell.quarter) == start
  }) else panic("nobody is at that counter then")
}

// The model learns of moves only from their record.
fn World.follow_chain(edit self, cause: Str) {
  clerk = copy @desks[0].clerk
  chains = clerk.get("/chains?limit=500")
  if chains.int_at("chains.size") == @chains { return }
  @chains += 1
  expect chains.int_at("chains.size") == @chains and chains.text_at("chains.0.cause") == cause

  moves = clerk.get("/chains/{chains.text_at("chains.0.id")}")
  for i, id in texts(moves, "moves", "citizen") {
    @model.move(id, @cell_in(moves, "moves.{i}.from."), @cell_in(moves, "moves.{i}.to."))
    @moves += 1
  }
}

// Time that has ended stays as it was, and time that's removed isn't reopened.
fn World.follow_closures(edit self) {
  before = copy @model
  @model.closed = @model.staffed.filter(cell => {
    was_closed = before.closed.has(cell)
    if @has_ended(cell) {
      was_closed
    } else {
      @is_shut(cell) or (was_closed and before.removed.has(cell))
    }
  })

  for id, party in before.parties {
    if @model.is_closed(party) == before.is_closed(party) { continue }
    @model.tell(id, if before.is_closed(party) { "reopened" } else { "closed" })
  }
}

fn World.check_news(edit self) {
  for id, party in copy @model.parties {
    shown = @citizens[id].get("/appointment")
    expect shown.contains("news") == (party.news is not none)
    news = party.news else continue
    expect shown.text_at("news.kind") == news.kind and @cell_in(shown, "news.was.") == news.was
    expect shown.contains("reason") == (news.kind == "closed")
    expect @news_ids.get_or_insert(news.number, shown.text_at("news.id"))
      == shown.text_at("news.id")
  }

  expect Set.of(@news_ids.values()).size == @news_ids.size
}

fn World.check_replies(self) {
  for id, citizen in @citizens {
    shown = citizen.get("/appointment")
    party = @model.parties.get(id) else {
      expect shown.status() == 404
      continue
    }

    expect @cell_in(shown, "") == party.first and shown.text_at("status") == @status(party)
    expect texts(shown, "people", "name") == List<Text>.filled(party.size, id)
    expect shown.contains("preferences") == (party.wants is not none)
    wants = party.wants else continue
    expect shown.json_at("request.preferences") == @sent(wants)
    expect shown.json_at("request.paused") == "{party.is_paused}"
  }

  var listed = List<Cell>()
  for desk in [@desks[0], @desks[2]] {
    times = anonymous().get("/offices/{desk.office}/times")
    for i in 0..times.int_at("times.size") { listed.push(@cell_in(times, "times.{i}.")) }
  }

  free = @model.staffed.filter(cell => not @has_begun(cell) and @model.is_free(cell, ""))
  expect Set.of(listed) == Set.of(free)
  expect not listed.any(cell => @model.is_wanted(cell))
}

fn play(seed: u32) -> World {
  var world = new_world(), rng = random.new(seed)
  for counter in 0..3 { world.open(Cell { counter, quarter: 2 * 96 + 2 }, 6) }
  settle()
  for turn in 0..240 {
    cause = world.play_event(edit rng, turn)
    world.follow_closures()
    if rng.below(12) == 0 {
      power_loss()
      start([])
    }

    settle()
    world.follow_chain(cause)
    world.check_replies()
    world.check_news()
  }

  world
}

test "whatever is asked of the routes, each move is preferred, fair and recorded" (seed: u32) {
  set_time_limit(5m)
  with_server(() => { _ = play(seed) })
}

test "the random requests do lead to moves, pauses, kept times and removals of booked time" {
  set_time_limit(120s)
  with_server(() => {
    world = play(each(1, 2))
    expect world.moves >= 10 and world.pauses >= 2 and world.keeps >= 2
    expect world.removals_under_parties >= 2
  })
}

// There are no requests, since the model would expect them to be tried again in the time that comes
// back. corrections.tests has those.
test "wherever the clock goes, the time that hasn't ended follows the closures" (seed: u32) {
  set_time_limit(5m)
  with_server(() => {
    var world = new_world(), rng = random.new(seed)
    for counter in 0..3 { world.open(Cell { counter, quarter: 2 }, 6) }
    settle()
    for _ in 0..120 {
      (id, size) = (world.citizens.keys()[rng.below(4)], 1 + rng.below(3))
      first = Cell { counter: rng.below(3), quarter: 2 + rng.below(7 - size) }
      match rng.below(14) {
        0 => world.open(first, size)
        1 => world.remove(first, size)
        2..=4 => world.book(id, first, size)
        5..=7 => world.close(first, 2 * size, is_whole_office: rng.below(2) == 0)
        8..=10 => if not world.closures.is_empty() { world.lift(rng.below(world.closures.size)) }
        else => {
          minute = 15 * rng.below(9) + 5
          move_clock(1m * (minute - world.model.minute))
          world.model.minute = minute
          scenarios.wait(2s)
        }
      }

      world.follow_closures()
      settle()
      world.check_replies()
      world.check_news()
    }
  })
}
