// These tests break each rule in `State.rules` on purpose. The routes never do, so nothing else
// would notice if a rule were weakened or removed.
import time
import server/members
import ./appointment { HouseholdSize, News, Place, Preferences, StandingRequest }
import ./contact_details { Code, Contact, Delivery, Mailbox }
import ./history { Move }

const now = Moment.epoch()
const chain: Chain = Chain { id: "1", origin: Origin { cause: :request, at: now } }

fn place(start: Quarter) -> Place {
  Place { office: "tartu", counter: "1", day: time.date(now), start }
}

const request: StandingRequest = StandingRequest {
  ticket: "5",
  since: now - 1h,
  wants: Preferences { offices: ["tartu"], notice_hours: 0 },
}

fn names(owner: Str, names: Names) -> Private<Household> { Private(owner, Household { names }) }

fn flood(start: Quarter, end: Quarter, counter: Text? = none) -> Closure {
  Closure { office: "tartu", counter, start, end, reason: "Flood" }
}

fn broken_rule(user_id: Str, make_edit: fn(edit State), at: Moment = now) -> Text? {
  usual_state().rule_against(user_id, make_edit, at)
}

// Quarters 40 to 44 are staffed. Ann has 42 and would like an earlier one, Bo has 44 and no
// request, and Liis has 47 and is behind Ann in the line.
// Quarters 30, 46 and 48 are held, and 50 is closed.
fn usual_state() -> State {
  var before = State {}
  for office in ["tartu", "narva"] { before.offices.put(office, Office { name: "An office" }) }
  before.counters.put("1", Counter { office: "tartu", name: "1" })
  for start in 40..45 { _ = before.schedule.open(place(start), chain) }
  before.schedule.publish("1", 40, 45)
  before.schedule.book("bo", Appointment { place: place(44), size: 1 }, chain)
  before.schedule.book("ann", Appointment { place: place(43), size: 1, request }, chain)
  before.history.record(chain, "1", before.move_ann(42, "old news"))
  before.schedule.publish("1", 43, 44)
  _ = before.schedule.open(place(47), chain)
  before.schedule.publish("1", 47, 48)
  before.schedule.book(
    "liis",
    Appointment { place: place(47), size: 1, request: StandingRequest { ..request, ticket: "55" } },
    chain,
  )
  for citizen in ["ann", "bo", "liis"] { before.households.put(citizen, names(citizen, ["Mari"])) }
  for start in [30, 46, 48, 50] { _ = before.schedule.open(place(start), chain) }
  before.schedule.set_closed(("1", 50), true, chain, "news", "Flood")
  before.closures.put("flood", flood(50, 52))
  before
}

fn State.move_ann(edit self, start: Quarter, news_id: Str = "news") -> Move {
  @schedule.move("ann", place(start), now, chain, news_id)
}

fn State.close_anns_time(edit self, news_id: Str = "news") {
  @closures.put("leak", flood(42, 43))
  @schedule.set_closed(("1", 42), true, chain, news_id, "Flood")
}

// Returns the name of the rule that stops `user_id` from making this edit.
fn State.rule_against(self, user_id: Str, make_edit: fn(edit State), at: Moment = now) -> Text? {
  var after = copy self
  var tx = saved_state.fake_tx(user_id, at, if user_id == "clerk" { clerk_role } else { 0 })
  make_edit(edit after)
  saved_state.run_rules(self, after, edit tx)
  tx.broken_rule.map(rule => "{rule.text()}")
}

fn add_member(edit tx: Tx, name: Str, role: Int) {
  member = members.add_account(edit tx, name, members.no_password(), database)
  members.set_role(edit tx, member.id, role, members.allowed_by_app(), database)
}

test "an admin can't be gone unless another remains, however many joined before that one" {
  (citizens, role) = (each(0, 999, 1_000, 2_500), each(clerk_role, admin_role))
  var tx = saved_state.fake_tx("gone", now, admin_role)
  for i in 0..citizens { add_member(edit tx, "citizen{i}", 0) }
  add_member(edit tx, "kai", role)
  saved_state.run_rules(State {}, State {}, edit tx)
  expect tx.broken_rule.map(rule => "{rule.text()}")
    == if role == admin_role { none } else { "an admin remains" }
}

test "only clerks manage the offices" {
  rule = "only clerks manage the offices"
  expect broken_rule("ann", state => state.offices.put("tartu", Office { name: "Tartu" })) == rule
  expect broken_rule("ann", state => state.counters.put("2", Counter {
    office: "tartu",
    name: "2",
  })) == rule

  expect broken_rule("ann", state => state.closures.put("1", flood(1, 2))) == rule
  expect broken_rule(
    "ann",
    state => state.schedule.set_closed(("1", 40), true, chain, "news", "Flood"),
  ) == rule
  expect broken_rule("ann", state => { _ = state.schedule.open(place(39), chain) }) == rule
  expect broken_rule("", state => { _ = state.schedule.forget(("1", 40), now) }) == rule
  for quarter in [40, 42] {
    expect broken_rule("ann", state => { _ = state.schedule.remove(("1", quarter)) }) == rule
  }

  var removed = usual_state()
  _ = removed.schedule.remove(("1", 42))
  expect removed.rule_against("ann", state => { _ = state.schedule.open(place(42), chain) }) == rule
}

test "a citizen changes only their own household" {
  household = names("ann", ["Ann"])
  expect broken_rule("ann", state => state.households.put("ann", household)) is none
  expect broken_rule("bo", state => state.households.put("ann", household))
    == "a citizen changes only their own household"
}

test "a citizen changes only their own contact details" {
  (user, is_removed) = (each("ann", "bo", "clerk", ""), each(true, false))
  var before = usual_state()
  before.directory.put("ann", Contact { phone: "1" })
  expect before.rule_against(user, state => {
    if is_removed {
      state.directory.remove("ann")
    } else {
      state.directory.put("ann", Contact { phone: "2" })
    }
  }) == if user == "ann" { none } else { "a citizen changes only their own contact details" }
}

test "a job can record a delivery, but can't confirm or replace an address" {
  (address, rule) = ("ann@example.com", "a citizen changes only their own contact details")
  confirmed = Contact { email: :confirmed(Mailbox { address }) }
  var before = usual_state()
  before.directory.put("ann", confirmed)
  expect before.rule_against("", state => {
    state.directory.record("ann", address, Delivery { news_id: "1", is_sent: true }, now)
  }) is none

  before.directory.put("ann", Contact {
    email: each(
      :confirmed(Mailbox { address: "old@example.com" }),
      :unconfirmed(Code { address, digits: "1", asked_at: now }),
    ),
  })

  expect before.rule_against("", state => state.directory.put("ann", confirmed)) == rule
}

test "nobody else can cancel, put back or resize an appointment" {
  rule = "others can only move an appointment to a time that its holder prefers"
  (start, size) = each((43, 1), (40, 2))
  changed = Appointment { place: place(start), size }
  expect broken_rule("", state => state.schedule.book("ann", changed, chain)) == rule
  expect broken_rule("bo", state => state.schedule.cancel("ann", chain)) == rule
  expect broken_rule("ann", state => {
    state.schedule.cancel("ann", chain)
    state.households.remove("ann")
  }) is none
}

test "nobody else can remove an appointment until it has been kept for its time" {
  // Ann's time ends as quarter 43 starts. Until she sees her news, she thinks that she has that
  // one.
  (is_seen, is_closed, kept_for) =
    each((true, false, 24h), (false, false, 24h + 15m), (false, true, 24h * 90))
  var before = usual_state()
  if is_seen {
    _ = before.schedule.acknowledge("ann", "old news", keep: false)
  }

  if is_closed { before.close_anns_time() }
  (due, is_early) = (calendar.start_of(43) + kept_for, each(true, false))
  expect before.rule_against("", at: if is_early { due - 1ms } else { due }, state => {
    state.schedule.cancel("ann", chain)
    state.households.remove("ann")
  })
    == if is_early {
      "others can only move an appointment to a time that its holder prefers"
    } else {
      none
    }
}

test "nobody else can leave, edit, pause or withdraw a request" {
  rule = "only its citizen can leave, edit or withdraw a request"
  edited = each(
    StandingRequest { ..request, wants: Preferences { ..request.wants, notice_hours: 1 } },
    StandingRequest { ..request, is_paused: true },
  )
  expect broken_rule("ann", state => state.schedule.set_request("ann", edited)) is none
  expect broken_rule("ann", state => state.schedule.set_request("ann", none)) is none

  other = each("", "kai")
  expect broken_rule(other, state => state.schedule.set_request("ann", edited)) == rule
  expect broken_rule(other, state => state.schedule.set_request("ann", none)) == rule
  expect broken_rule(other, state => state.schedule.set_request("ann", StandingRequest {
    ..request,
    ticket: "6",
  })) == rule

  expect broken_rule(other, state => state.schedule.set_request("bo", StandingRequest {
    ..request,
    ticket: "6",
    since: now,
  })) == rule

  expect broken_rule(other, state => state.schedule.set_untried("ann", none)) is none
  expect broken_rule(other, state => state.schedule.set_untried("ann", chain, 40)) is none
}

test "nobody else can resume a request" {
  var before = usual_state()
  before.schedule.set_request("ann", StandingRequest { ..request, is_paused: true })
  user = each("ann", "", "kai", "clerk")
  expect before.rule_against(user, state => state.schedule.set_request("ann", request))
    == if user == "ann" { none } else { "only its citizen can leave, edit or withdraw a request" }
}

test "choosing a later time leaves no active request, and a closure costs no place" {
  rule = "choosing a later time pauses a request if the old time was closed, and else ends it"
  (paused, is_closed) = (StandingRequest { ..request, is_paused: true }, each(true, false))
  var before = usual_state()
  if is_closed { before.close_anns_time() }
  left: StandingRequest? = each(request, paused, none)
  chosen = Appointment { place: place(43), size: 1, request: left }
  is_right = if is_closed { left == paused } else { left is none }
  expect before.rule_against("ann", state => state.schedule.book("ann", chosen, chain))
    == if is_right { none } else { rule }
}

test "a citizen can't jump the line, or lose their place by an edit" {
  rule = "a request joins the back of the line, and keeps its place"
  new = StandingRequest { ..request, ticket: "6", since: now }
  expect broken_rule("bo", state => state.schedule.set_request("bo", new)) is none

  wrong = each(
    StandingRequest { ..new, ticket: "4" },
    StandingRequest { ..new, ticket: "5" },
    StandingRequest { ..new, since: request.since },
  )
  expect broken_rule("bo", state => state.schedule.set_request("bo", wrong)) == rule
  expect broken_rule("ann", state => state.schedule.set_request("ann", wrong)) == rule
}

const record_rule = "the record has each automatic move, and nothing else"

test "every automatic move is recorded, for good" {
  expect broken_rule("", state => state.history.record(chain, "2", state.move_ann(40))) is none

  expect broken_rule("", state => { _ = state.move_ann(40) }) == record_rule

  rewritten = Chain { ..chain, origin: Origin { cause: :closure, at: now } }
  expect broken_rule("", state => state.history.record(rewritten, "2", state.move_ann(40)))
    == "the record of moves never changes"
}

test "each part of a move's record has to be true" {
  made = Move { citizen: "ann", people: 1, from: place(42), to: place(40), at: now }
  wrong = each(
    Move { ..made, citizen: "bo" },
    Move { ..made, people: 2 },
    Move { ..made, from: place(43) },
    Move { ..made, to: place(41) },
    Move { ..made, to: Place { ..place(40), office: "narva" } },
    Move { ..made, at: now - 1s },
  )
  expect broken_rule("", state => {
    expect state.move_ann(40) == made
    state.history.record(chain, "2", wrong)
  }) == record_rule
}

test "two moves in one change need both of their records, in order" {
  (first_id, second_id, rule): (Text?, Text?, Text?) = each(
    ("2", "3", none),
    ("3", "2", record_rule),
    (none, "3", record_rule),
    ("2", none, record_rule),
  )
  expect broken_rule("", state => {
    (first, second) = (state.move_ann(41), state.move_ann(40))
    if first_id is some(id) { state.history.record(chain, id, first) }
    if second_id is some(id) { state.history.record(chain, id, second) }
  }) == rule
}

test "a move that wasn't made can't be recorded" {
  (user, citizen, from) = (each("", "ann"), each("ann", "bo", "kai"), each(42, 43))
  unmade = Move { citizen, people: 1, from: place(from), to: place(from - 1), at: now }
  expect broken_rule(user, state => state.history.record(chain, "2", unmade)) == record_rule
}

test "the saved names match the appointment, whichever of them changes" {
  rule = "a name is saved for each person with an appointment, and no others"
  (two, larger) = (names("bo", ["Bo", "Mari"]), Appointment { place: place(43), size: 2 })
  expect broken_rule("bo", state => {
    state.schedule.book("bo", larger, chain)
    state.households.put("bo", two)
  }) is none

  expect broken_rule("bo", state => state.schedule.book("bo", larger, chain)) == rule
  expect broken_rule("bo", state => state.households.put("bo", two)) == rule
  expect broken_rule("bo", state => state.households.put("bo", names("ann", ["Bo"]))) == rule
  expect broken_rule("bo", state => state.households.remove("bo")) == rule
  expect broken_rule("bo", state => state.schedule.cancel("bo", chain)) == rule
  expect broken_rule("kai", state => state.households.put("kai", names("kai", ["Kai"]))) == rule
}

test "not even a clerk can give a slot the wrong office or day" {
  rule = "each slot has its counter's office and its own day"
  tomorrow = time.date(now + 24h)

  // In 1970, Tallinn's midnight was the start of quarter 84.
  right = each(place(82), Place { ..place(84), day: tomorrow })
  expect broken_rule("clerk", state => { _ = state.schedule.open(right, chain) }) is none

  wrong = each(
    Place { ..place(39), office: "narva" },
    Place { ..place(39), counter: "2" },
    Place { ..place(39), day: tomorrow },
    place(83),
    place(84),
  )
  expect broken_rule("clerk", state => { _ = state.schedule.open(wrong, chain) }) == rule

  expect broken_rule("clerk", state => state.counters.put("1", Counter {
    office: "narva",
    name: "1",
  })) == rule

  expect broken_rule("clerk", state => state.counters.put("2", Counter {
    office: "pärnu",
    name: "2",
  })) == rule

  expect broken_rule("clerk", state => state.counters.remove("1")) == rule
  expect broken_rule("clerk", state => state.offices.remove("tartu")) == rule
}

test "nobody is moved on the strength of an office or a day that isn't the slot's" {
  var state = usual_state()
  _ = state.schedule.open(Place { ..place(39), office: "narva" }, chain)
  expect not state.schedule.can_move("ann", place(39), now)
  expect not state.schedule.can_move("ann", Place { ..place(40), day: time.date(now + 24h) }, now)
  expect state.schedule.can_move("ann", place(40), now)
}

const marks_rule = "a slot is closed just while a closure covers it"

test "a closure marks all of its slots, and no others" {
  counter: Text? = each(none, "1")
  marked: List<Quarter> = each([41, 42], [41], [42], [40, 41, 42])
  expect broken_rule("clerk", state => {
    state.closures.put("1", flood(41, 43, counter))
    for quarter in marked {
      state.schedule.set_closed(("1", quarter), true, chain, "news", "Flood")
    }
  }) == if marked == [41, 42] { none } else { marks_rule }
}

test "a mark doesn't come or go without its closure" {
  expect broken_rule(
    "clerk",
    state => state.schedule.set_closed(("1", 42), true, chain, "news", "Flood"),
  ) == marks_rule
  expect broken_rule("clerk", state => state.schedule.set_closed(("1", 50), false, chain, "news"))
    == marks_rule
  expect broken_rule("clerk", state => state.closures.remove("flood")) == marks_rule
  expect broken_rule("clerk", state => state.closures.put("flood", flood(51, 52))) == marks_rule
  expect broken_rule("clerk", state => { _ = state.schedule.open(place(51), chain) }) == marks_rule
}

test "lifting a closure reopens the time that hasn't ended, and only that" {
  (quarter, reopens) = (each(50, 51), each(true, false))
  expect broken_rule("clerk", at: calendar.start_of(quarter), state => {
    state.closures.remove("flood")
    state.schedule.set_closed(("1", 50), not reopens, chain, "news")
  }) == if reopens == (quarter == 50) { none } else { marks_rule }
}

test "a closed appointment in removed hours is reopened with those, and not with its closure" {
  var before = usual_state()
  before.close_anns_time()
  _ = before.schedule.remove(("1", 42))
  (opens_hours, reopens) = (each(true, false), each(true, false))
  expect before.rule_against("clerk", state => {
    state.closures.remove("leak")
    if opens_hours { _ = state.schedule.open(place(42), chain) }
    state.schedule.set_closed(("1", 42), not reopens, chain, "later news")
  }) == if reopens == opens_hours { none } else { marks_rule }

  before.closures.remove("leak")
  expect before.rule_against("clerk", state => { _ = state.schedule.open(place(42), chain) })
    == marks_rule
}

test "a job only marks time that was left unmarked, and can't skip any of it" {
  var before = usual_state()
  before.closures.put("leak", flood(40, 41))
  (marked_from, closes, rule): (Quarter, Bool, Text?) =
    each((41, true, none), (41, false, marks_rule), (40, true, "only clerks manage the offices"))
  _ = before.counters.update("1", counter => { counter.marked_from = marked_from })
  expect before.rule_against("", state => {
    state.schedule.set_closed(("1", 40), closes, chain, "news", "Flood")
    _ = state.counters.update("1", counter => { counter.marked_from = 0 })
  }) == rule

  expect before.rule_against("", state => {
    _ = state.counters.update("1", counter => { counter.name = "2" })
  }) == "only clerks manage the offices"
}

test "nobody is given time inside a closure, even if it isn't marked" {
  // Quarter 41 is inside it. Kai reaches that by bringing someone, and Ann by starting there.
  (kais_size, anns_start, rule): (HouseholdSize, Quarter, Text?) =
    each((1, 40, none), (2, 41, "nobody is given time inside a closure"))
  var before = usual_state()
  before.closures.put("leak", flood(41, 42, each(none, "1")))
  chosen = Appointment { place: place(40), size: kais_size }
  expect before.rule_against("kai", state => {
    state.schedule.book("kai", chosen, chain)
    state.households.put("kai", names("kai", List<Name>.filled(chosen.size, "Kai")))
  }) == rule

  expect before.rule_against(
    "",
    state => state.history.record(chain, "2", state.move_ann(anns_start)),
  ) == rule
}

test "time that a request could use can't be made public" {
  rule = "time becomes public only if no request could use it"
  expect broken_rule("", state => state.schedule.publish("1", 48, 49)) is none
  expect broken_rule("", state => state.schedule.publish("1", 30, 31)) == rule
  expect broken_rule("", at: calendar.start_of(30), state => state.schedule.publish("1", 30, 31))
    is none
  expect broken_rule("clerk", state => {
    _ = state.schedule.open(place(20), chain)
    state.schedule.publish("1", 20, 21)
  }) == rule
}

test "nobody is moved into time that someone ahead of them could use" {
  (start, is_fair) = each((30, false), (46, true))
  expect broken_rule("", state => {
    state.history.record(chain, "2", state.schedule.move("liis", place(start), now, chain, "news"))
  })
    == if is_fair {
      none
    } else {
      "time goes to whoever has waited longest of those that it fits"
    }
}

test "a citizen can't help themselves to held time" {
  rule = "held time is only taken by a recorded move"
  expect broken_rule("liis", state => {
    _ = state.schedule.move("liis", place(30), now, chain, "news")
  }) == rule

  expect broken_rule("bo", state => {
    state.schedule.publish("1", 30, 31)
    state.schedule.book("bo", Appointment { place: place(30), size: 1 }, chain)
  }) == rule
}

const silence_rule = "others can't change an appointment and leave it without news"
const news_rule = "each move, closing or reopening is news"

test "a move or a closing needs news with a new id, even in its citizen's own change" {
  (id, rule): (Text, Text?) = each(("news", none), ("old news", news_rule))
  expect broken_rule("", state => state.history.record(chain, "2", state.move_ann(40, id))) == rule

  var tx = saved_state.fake_tx(each("clerk", "ann"), now, clerk_role)
  before = usual_state()
  var after = copy before
  after.close_anns_time(id)
  saved_state.run_rules(before, after, edit tx)
  expect tx.broken_rule.map(broken => "{broken.text()}") == rule
}

test "each part of the news has to be true" {
  true_news = News { id: "news", kind: :moved, was: place(43) }
  (news, rule): (News?, Text?) = each(
    (true_news, none),
    (none, silence_rule),
    (News { ..true_news, kind: :closed }, silence_rule),
    (News { ..true_news, was: place(42) }, silence_rule),
    (News { ..true_news, kind: :reopened }, news_rule),
    (News { ..true_news, reason: "Flood" }, news_rule),
  )
  expect broken_rule("", state => {
    state.history.record(chain, "2", state.move_ann(40))
    state.rewrite_anns_news(news)
  }) == rule
}

fn State.rewrite_anns_news(edit self, news: News?) {
  current = @schedule.appointments.get("ann") else panic("she has one")
  @schedule.book("ann", Appointment { ..current, news }, chain)
}

test "only its citizen or a clerk can clear news, nobody can make it up, and a choice leaves none" {
  (user, made_up) =
    (each("ann", "clerk", "bo", ""), News { id: "news", kind: :moved, was: place(43) })
  expect broken_rule(user, state => state.rewrite_anns_news(made_up)) == news_rule
  expect broken_rule(user, state => state.rewrite_anns_news(none))
    == if user == "ann" or user == "clerk" { none } else { silence_rule }

  chosen = Appointment { place: place(41), size: 1, request, news: made_up }
  expect broken_rule("ann", state => state.schedule.book("ann", chosen, chain)) == news_rule
}
