// What's added to every change to the State, and what the change then has to keep true.
// `State.rules` lists the rules in five groups, and their checks follow in the same order. A check
// reads only the rows that changed. Several let the past be forgotten, whoever the change is for.
//
// A rule has one of two forms. Both are checked on every change, which is refused if it breaks one.
// - `guard_rule` does only that.
// - `keeps_rule`, with a `proved require` of its result, is also proved of every route and job.
part of state

pub State is saved_state.Stored {
  keeps_members = true
  keeps_jobs = true

  fn add_to_change(before: State, edit after: State, edit tx: Tx) {
    notices.queue_for_change(before, after, edit tx)
    marks.note_ended_time(before, edit after, tx.now)
    work.wake_if_needed(edit after, tx.now)
  }

  fn rules(before: State, after: State, edit tx: Tx) {
    // A new table won't compile until it's listed here, so that its rules aren't forgotten.
    State {
      offices: _,
      counters: _,
      closures: _,
      schedule: _,
      history: _,
      households: _,
      directory: _,
      wake_up: _,
    } = after

    slots = after.schedule.slots_changed_since(before.schedule)

    // 1. Who may change what
    tx.guard_rule("an admin remains", an_admin_remains(tx))
    tx.guard_rule("only clerks manage the offices", only_clerks_manage(before, after, slots, tx))

    kept_households = tx.keeps_rule(
      "a citizen changes only their own household",
      only_own_household(before, after, tx),
    )
    proved require kept_households

    kept_contacts = tx.keeps_rule(
      "a citizen changes only their own contact details",
      after.directory.has_only_changed_for(before.directory, tx.user_id),
    )
    proved require kept_contacts

    // 2. Appointments and requests
    kept_preferred = tx.keeps_rule(
      "others can only move an appointment to a time that its holder prefers",
      only_preferred_moves(before.schedule, after.schedule, tx),
    )
    proved require kept_preferred

    kept_requests = tx.keeps_rule(
      "only its citizen can leave, edit or withdraw a request",
      only_own_request(before.schedule, after.schedule, tx),
    )
    proved require kept_requests

    kept_choice = tx.keeps_rule(
      "choosing a later time pauses a request if the old time was closed, and else ends it",
      later_choice_stands(before.schedule, after.schedule, tx),
    )
    proved require kept_choice

    tx.guard_rule(
      "a request joins the back of the line, and keeps its place",
      line_keeps_its_order(before.schedule, after.schedule, tx.now),
    )
    tx.guard_rule(
      "a name is saved for each person with an appointment, and no others",
      names_match(before, after),
    )

    // This is about every row, so it's only proved, and never checked.
    if not tx.skips_proof {
      proved require if before.schedule.is_valid() { after.schedule.is_valid() }
    }

    // 3. The record and the matching
    replayed = audit.replay(before.schedule, after.history.moves_since(before.history), tx.now)
    tx.guard_rule(
      "the record has each automatic move, and nothing else",
      replayed is some(moves) and moves.is_true_record(before.schedule, after.schedule, tx.user_id),
    )
    tx.guard_rule(
      "the record of moves never changes",
      record_only_grows(before.history, after.history),
    )
    tx.guard_rule(
      "held time is only taken by a recorded move",
      replayed is some(moves) and moves.explains_bookings(slots),
    )
    tx.guard_rule(
      "time goes to whoever has waited longest of those that it fits",
      replayed is some(moves) and moves.is_fair(tx.now),
    )
    tx.guard_rule(
      "time becomes public only if no request could use it",
      audit.is_public_time_unwanted(after.schedule, slots, tx.now),
    )

    // 4. Slots and closures
    tx.guard_rule(
      "each slot has its counter's office and its own day",
      places_are_real(before, after, slots),
    )
    tx.guard_rule(
      "a slot is closed just while a closure covers it",
      marks_follow_closures(before, after, slots, tx.now),
    )
    tx.guard_rule("nobody is given time inside a closure", none_given_shut_time(before, after))

    // 5. News
    kept_news = tx.keeps_rule(
      "others can't change an appointment and leave it without news",
      others_leave_news(before.schedule, after.schedule, tx),
    )
    proved require kept_news

    tx.guard_rule(
      "each move, closing or reopening is news",
      changes_are_news(before.schedule, after.schedule, tx),
    )
  }
}

pub proof fn new_schedule_is_valid() { claim State {}.schedule.is_valid() }

// 1. Who may change what

// Only an admin's own change can remove them, since `members.as_staff` covers only lower roles. The
// other accounts are only read if they have gone.
fn an_admin_remains(tx: Tx) -> Bool {
  tx.role < admin_role
    or tx.members.get(tx.user_id)?.role == admin_role
    or has_admin_besides(tx.members, tx.user_id)
}

// A job's change has no user. Nor has signing up or logging in, which edits none of these tables.
fn is_by_job(tx: Tx) -> Bool { tx.user_id == "" }

fn only_clerks_manage(before: State, after: State, slots: [SlotChange], tx: Tx) -> Bool {
  if tx.role >= clerk_role { return true }
  present = calendar.quarter_at(tx.now)
  after.offices.all_changes(before.offices, (_, _, _) => false)
    and after.counters.all_changes(before.counters, (_, was, saved) => {
      was.map(clerks_fields) == saved.map(clerks_fields)
    })
    and after.closures.all_changes(before.closures, (_, was, saved) => {
      saved is none and was is some(forgotten) and forgotten.end <= present
    })
    and slots.all(change => {
      keeps_hours_and_mark(change)
        or forgets_slot(change, present)
        or (is_by_job(tx) and mends_mark(change, before))
    })
}

// All of a counter but `marked_from`, which the server keeps for itself.
fn clerks_fields(counter: Counter) -> (Text, Name) {
  Counter { office, name, marked_from: _ } = counter
  (office, name)
}

fn keeps_hours_and_mark(change: SlotChange) -> Bool {
  SlotChange { was, saved, .. } = change
  was?.is_removed == saved?.is_removed and was?.is_closed == saved?.is_closed
}

// A slot may go once it has ended. One that a clerk has removed goes in whichever change its
// appointment leaves it.
fn forgets_slot(change: SlotChange, present: Quarter) -> Bool {
  SlotChange { key: (_, quarter), was, saved } = change
  saved is none and (quarter < present or was?.is_removed == true)
}

// Whether it keeps the hours, in time whose marking a closure left undone. `marks_follow_closures`
// checks the mark that it's given.
fn mends_mark(change: SlotChange, before: State) -> Bool {
  SlotChange { key: (id, quarter), was, saved } = change
  was?.is_removed == saved?.is_removed
    and before.counters.get(id) is some(counter)
    and quarter < counter.marked_from
}

fn only_own_household(before: State, after: State, tx: Tx) -> Bool {
  after.households.all_changes(before.households, (citizen, _, household) => {
    citizen == tx.user_id or (household is none and not after.schedule.appointments.has(citizen))
  })
}

// 2. Appointments and requests

fn only_preferred_moves(before: Schedule, after: Schedule, tx: Tx) -> Bool {
  after.appointments.all_changes(before.appointments, (citizen, was, current) => {
    citizen == tx.user_id or is_welcome(was, current, tx.now)
  })
}

// Whether an appointment may change like this without its holder's doing.
fn is_welcome(before: Appointment?, after: Appointment?, now: Moment) -> Bool {
  was = before else return false
  current = after else return was.has_expired(now)
  current.size == was.size and (current.place == was.place or was.prefers(current.place, now))
}

fn only_own_request(before: Schedule, after: Schedule, tx: Tx) -> Bool {
  after.appointments.all_changes(before.appointments, (citizen, was, current) => {
    citizen == tx.user_id or current is none or is_same_request(was?.request, current?.request)
  })
}

// How far it has been tried is left out, since a closure or the matching may change that.
fn is_same_request(before: StandingRequest?, after: StandingRequest?) -> Bool {
  before.map(request => StandingRequest { ..request, untried: none, tried_until: 0 })
    == after.map(request => StandingRequest { ..request, untried: none, tried_until: 0 })
}

// No request is left that could undo the citizen's choice, and a closure costs them no place. The
// matching acts for nobody, so its moves to a later time aren't a choice.
fn later_choice_stands(before: Schedule, after: Schedule, tx: Tx) -> Bool {
  was = before.appointments.get(tx.user_id) else return true
  chosen = after.appointments.get(tx.user_id) else return true
  if is_by_job(tx) or chosen.place.start <= was.place.start { return true }
  if was.is_closed and was.request is not none {
    chosen.is_paused()
  } else {
    chosen.request is none
  }
}

fn line_keeps_its_order(before: Schedule, after: Schedule, now: Moment) -> Bool {
  after.appointments.all_changes(before.appointments, (_, was, current) => {
    request = current?.request else return true
    match was?.request {
      some(earlier) => request.ticket == earlier.ticket and request.since == earlier.since
      none => request.since == now and before.is_behind_everyone(request.ticket)
    }
  })
}

fn names_match(before: State, after: State) -> Bool {
  after.households.all_changes(before.households, (citizen, _, _) => after.has_right_names(citizen))
    and after.schedule.appointments.all_changes(before.schedule.appointments, (citizen, _, _) => {
      after.has_right_names(citizen)
    })
}

fn State.has_right_names(self, citizen: Str) -> Bool {
  current = @schedule.appointments.get(citizen) else return not @households.has(citizen)
  @households.get(citizen)?.owner == citizen
    and @households.count_by(it => it.size, (citizen, current.size)) == 1
}

// 3. The record and the matching, whose other checks are in audit.stet

fn record_only_grows(before: History, after: History) -> Bool {
  after.moves.all_old_rows(before.moves, _ => false)
    and after.chains.all_old_rows(before.chains, _ => false)
}

// 4. Slots and closures

// A request is compared with a slot's office and day, so those have to be right, and stay right.
fn places_are_real(before: State, after: State, slots: [SlotChange]) -> Bool {
  after.offices.all_changes(before.offices, (_, _, office) => office is not none)
    and after.counters.all_changes(before.counters, (_, was, counter) => {
      counter is some(kept)
        and after.offices.has(kept.office)
        and (was?.office else kept.office) == kept.office
    })
    and slots.all((SlotChange { key, was, saved }) => {
      slot = saved else return true
      (was?.office == slot.office and was?.day == slot.day) or after.is_real(slot.place(key))
    })
}

// No slot reaches midnight, so a run of them is all on one day.
fn State.is_real(self, place: Place) -> Bool {
  @counters.get(place.counter)?.office == place.office
    and calendar.day_at(calendar.start_of(place.start)) == place.day
    and calendar.day_at(calendar.start_of(place.start + 1)) == place.day
}

// Time that has ended keeps the mark that it had, and time that's removed isn't reopened.
fn marks_follow_closures(before: State, after: State, slots: [SlotChange], now: Moment) -> Bool {
  present = calendar.quarter_at(now)
  var affected = List<(SlotKey, Slot)>()
  _ = after.closures.all_changes(before.closures, (_, was, closure) => {
    if was is some(lifted) { affected.append(after.slots_under(lifted, present)) }
    if closure is some(added) { affected.append(after.slots_under(added, present)) }
    true
  })

  _ = after.counters.all_changes(before.counters, (id, was, saved) => {
    if (was?.marked_from, saved?.marked_from) is (some(end), some(first)) and first < end {
      affected.append(after.schedule.slots.all().from((id, first)).before((id, end)).to_list())
    }

    true
  })

  for SlotChange { key, was, saved } in slots {
    slot = saved else continue
    is_back = was?.is_removed == true and not slot.is_removed
    if is_back or was?.is_closed != slot.is_closed { affected.push((key, slot)) }
  }

  var closures = Map<Text, List<Closure>>()  // by office
  for ((counter, quarter), slot) in affected {
    at_office = closures.get_or_insert_by(slot.office, () => after.closures_at(slot.office))
    stays_closed =
      slot.is_removed and before.schedule.slots.get((counter, quarter))?.is_closed == true
    if quarter < present
        or slot.is_closed
          != (stays_closed or at_office.any(closure => closure.covers(counter, quarter))) {
      return false
    }
  }

  true
}

fn State.slots_under(self, closure: Closure, present: Quarter) -> List<(SlotKey, Slot)> {
  if closure.end <= present { return [] }
  start = max(closure.start, present)
  counters = if closure.counter is some(only) {
    [only]
  } else {
    @counters.all_with_key(it => it.office, closure.office).keys()
  }

  counters.flat_map(counter => {
    @schedule.slots.all().from((counter, start)).before((counter, closure.end)).to_list()
  })
}

// This goes by the closures themselves, and not by the marks on the slots.
fn none_given_shut_time(before: State, after: State) -> Bool {
  var closures = Map<Text, List<Closure>>()  // by office
  after.schedule.appointments.all_changes(before.schedule.appointments, (_, was, saved) => {
    current = saved else return true
    if was?.place == current.place and was?.size == current.size { return true }
    Place { office, counter, start, .. } = current.place
    not closures.get_or_insert_by(office, () => after.closures_at(office)).any(closure => {
      any quarter in start..current.end() { closure.covers(counter, quarter) }
    })
  })
}

// 5. News

// The part of `changes_are_news` that's proved. It can't say that an id is new, or look at a
// citizen's own changes, where only a valid schedule tells a closing from a rebooking.
fn others_leave_news(before: Schedule, after: Schedule, tx: Tx) -> Bool {
  after.appointments.all_changes(before.appointments, (citizen, earlier, later) => {
    (some(was), some(current)) = (earlier, later) else return true
    is_same = current.place == was.place and current.is_closed == was.is_closed
    citizen == tx.user_id or match current.news {
      some(news) => (is_same and was.news == news)
        or (news.was == (was.news?.was else was.place)
          and (news.kind == :closed) == current.is_closed)
      none => is_same and (was.news is none or tx.role >= clerk_role)
    }
  })
}

// A citizen's own choice of a place or a size isn't news. A clerk may close their own appointment,
// and that is.
fn changes_are_news(before: Schedule, after: Schedule, tx: Tx) -> Bool {
  after.appointments.all_changes(before.appointments, (citizen, earlier, later) => {
    (some(was), some(current)) = (earlier, later) else return later?.news is none
    is_own = citizen == tx.user_id
    if is_own and (current.place != was.place or current.size != was.size) {
      return current.news is none
    }

    if current.place == was.place and current.is_closed == was.is_closed {
      may_clear = is_own or tx.role >= clerk_role
      return current.news == was.news or (current.news is none and may_clear)
    }

    kind: NewsKind = if current.place != was.place {
      :moved
    } else if current.is_closed {
      :closed
    } else {
      :reopened
    }

    current.news is some(news)
      and news.id != was.news?.id
      and news.kind == kind
      and news.was == (was.news?.was else was.place)
      and (news.reason is not none) == current.is_closed
  })
}
