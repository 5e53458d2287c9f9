// What every change to the State has to keep true. Each function here is one rule of `State.rules`,
// and reads only the rows that changed. Several let the past be forgotten, whoever the change is
// for.
part of state

// Only an admin's own change can remove them, since `members.as_staff` covers only lower roles. The
// other accounts are only read if they have gone.
fn an_admin_remains(tx: Tx) -> Bool {
  tx.role < admin_role
    or tx.members.get(tx.user_id)?.role == admin_role
    or has_admin_besides(tx.members, tx.user_id)
}

// A slot that a clerk has removed goes in whichever change its appointment leaves it. A job may
// finish the marking that a closure left undone, and `marks_follow_closures` checks how.
fn only_clerks_manage(before: State, after: State, slots: [SlotChange], tx: Tx) -> Bool {
  (is_clerk, present) = (tx.role >= clerk_role, calendar.quarter_at(tx.now))
  after.offices.all_changes(before.offices, (_, _, _) => is_clerk)
    and after.counters.all_changes(before.counters, (_, was, saved) => {
      is_clerk
        or was.map(counter => Counter { ..counter, marked_from: 0 })
          == saved.map(counter => Counter { ..counter, marked_from: 0 })
    })
    and after.closures.all_changes(before.closures, (_, was, closure) => {
      is_clerk or (closure is none and was is some(ended) and ended.end <= present)
    })
    and slots.all((SlotChange { key, was, saved }) => {
      is_clerk
        or (was?.is_closed == saved?.is_closed and was?.is_removed == saved?.is_removed)
        or (saved is none and (key.1 < present or was?.is_removed == true))
        or (tx.user_id == ""
          and was?.is_removed == saved?.is_removed
          and before.counters.get(key.0) is some(counter)
          and key.1 < counter.marked_from)
    })
}

fn only_own_household(before: State, after: State, tx: Tx) -> Bool {
  after.households.all_changes(before.households, (citizen, _, household) => {
    citizen == tx.user_id or (household is none and not after.schedule.appointments.has(citizen))
  })
}

fn only_preferred_moves(before: Schedule, after: Schedule, tx: Tx) -> Bool {
  after.appointments.all_changes(before.appointments, (citizen, was, current) => {
    citizen == tx.user_id or is_welcome(was, current, tx.now)
  })
}

// Whether an appointment may change like this without its holder's doing.
fn is_welcome(before: Appointment?, after: Appointment?, now: Moment) -> Bool {
  was = before else return false
  current = after else return was.has_expired(now)
  current.size == was.size and (current.place == was.place or was.prefers(current.place, now))
}

fn only_own_request(before: Schedule, after: Schedule, tx: Tx) -> Bool {
  after.appointments.all_changes(before.appointments, (citizen, was, current) => {
    citizen == tx.user_id or current is none or is_same_request(was?.request, current?.request)
  })
}

// How far it has been tried is left out, since a closure or the matching may change that.
fn is_same_request(before: StandingRequest?, after: StandingRequest?) -> Bool {
  before.map(request => StandingRequest { ..request, untried: none, tried_until: 0 })
    == after.map(request => StandingRequest { ..request, untried: none, tried_until: 0 })
}

// No request is left that could undo the citizen's choice, and a closure costs them no place. The
// matching acts for nobody, so its moves to a later time aren't a choice.
fn later_choice_stands(before: Schedule, after: Schedule, tx: Tx) -> Bool {
  was = before.appointments.get(tx.user_id) else return true
  chosen = after.appointments.get(tx.user_id) else return true
  if tx.user_id == "" or chosen.place.start <= was.place.start { return true }
  if was.is_closed and was.request is not none {
    chosen.is_paused()
  } else {
    chosen.request is none
  }
}

fn line_keeps_its_order(before: Schedule, after: Schedule, now: Moment) -> Bool {
  after.appointments.all_changes(before.appointments, (_, was, current) => {
    request = current?.request else return true
    match was?.request {
      some(earlier) => request.ticket == earlier.ticket and request.since == earlier.since
      none => request.since == now and before.is_behind_everyone(request.ticket)
    }
  })
}

// The part of `changes_are_news` that's proved. It can't say that an id is new, or look at a
// citizen's own changes, where only a valid schedule tells a closing from a rebooking.
fn others_leave_news(before: Schedule, after: Schedule, tx: Tx) -> Bool {
  after.appointments.all_changes(before.appointments, (citizen, earlier, later) => {
    (some(was), some(current)) = (earlier, later) else return true
    is_same = current.place == was.place and current.is_closed == was.is_closed
    citizen == tx.user_id or match current.news {
      some(news) => (is_same and was.news == news)
        or (news.was == (was.news?.was else was.place)
          and (news.kind == :closed) == current.is_closed)
      none => is_same and (was.news is none or tx.role >= clerk_role)
    }
  })
}

// A citizen's own choice of a place or a size isn't news. A clerk may close their own appointment,
// and that is.
fn changes_are_news(before: Schedule, after: Schedule, tx: Tx) -> Bool {
  after.appointments.all_changes(before.appointments, (citizen, earlier, later) => {
    (some(was), some(current)) = (earlier, later) else return later?.news is none
    is_own = citizen == tx.user_id
    if is_own and (current.place != was.place or current.size != was.size) {
      return current.news is none
    }

    if current.place == was.place and current.is_closed == was.is_closed {
      may_clear = is_own or tx.role >= clerk_role
      return current.news == was.news or (current.news is none and may_clear)
    }

    kind: NewsKind = if current.place != was.place {
      :moved
    } else if current.is_closed {
      :closed
    } else {
      :reopened
    }

    current.news is some(news)
      and news.id != was.news?.id
      and news.kind == kind
      and news.was == (was.news?.was else was.place)
      and (news.reason is not none) == current.is_closed
  })
}

fn record_only_grows(before: History, after: History) -> Bool {
  after.moves.all_old_rows(before.moves, _ => false)
    and after.chains.all_old_rows(before.chains, _ => false)
}

fn names_match(before: State, after: State) -> Bool {
  after.households.all_changes(before.households, (citizen, _, _) => after.has_right_names(citizen))
    and after.schedule.appointments.all_changes(before.schedule.appointments, (citizen, _, _) => {
      after.has_right_names(citizen)
    })
}

fn State.has_right_names(self, citizen: Str) -> Bool {
  current = @schedule.appointments.get(citizen) else return not @households.has(citizen)
  @households.get(citizen)?.owner == citizen
    and @households.count_by(it => it.size, (citizen, current.size)) == 1
}

// A request is compared with a slot's office and day, so those have to be right, and stay right.
fn places_are_real(before: State, after: State, slots: [SlotChange]) -> Bool {
  after.offices.all_changes(before.offices, (_, _, office) => office is not none)
    and after.counters.all_changes(before.counters, (_, was, counter) => {
      counter is some(kept)
        and after.offices.has(kept.office)
        and (was?.office else kept.office) == kept.office
    })
    and slots.all((SlotChange { key, was, saved }) => {
      slot = saved else return true
      (was?.office == slot.office and was?.day == slot.day) or after.is_real(slot.place(key))
    })
}

// No slot reaches midnight, so a run of them is all on one day.
fn State.is_real(self, place: Place) -> Bool {
  @counters.get(place.counter)?.office == place.office
    and calendar.day_at(calendar.start_of(place.start)) == place.day
    and calendar.day_at(calendar.start_of(place.start + 1)) == place.day
}

// This goes by the closures themselves, and not by the marks on the slots.
fn none_given_shut_time(before: State, after: State) -> Bool {
  var closures = Map<Text, List<Closure>>()  // by office
  after.schedule.appointments.all_changes(before.schedule.appointments, (_, was, saved) => {
    current = saved else return true
    if was?.place == current.place and was?.size == current.size { return true }
    Place { office, counter, start, .. } = current.place
    not closures.get_or_insert_by(office, () => after.closures_at(office)).any(closure => {
      any quarter in start..current.end() { closure.covers(counter, quarter) }
    })
  })
}

// Time that has ended keeps the mark that it had, and time that's removed isn't reopened.
fn marks_follow_closures(before: State, after: State, slots: [SlotChange], now: Moment) -> Bool {
  present = calendar.quarter_at(now)
  var affected = List<(SlotKey, Slot)>()
  _ = after.closures.all_changes(before.closures, (_, was, closure) => {
    if was is some(lifted) { affected.append(after.slots_under(lifted, present)) }
    if closure is some(added) { affected.append(after.slots_under(added, present)) }
    true
  })

  _ = after.counters.all_changes(before.counters, (id, was, saved) => {
    if (was?.marked_from, saved?.marked_from) is (some(end), some(first)) and first < end {
      affected.append(after.schedule.slots.all().from((id, first)).before((id, end)).to_list())
    }

    true
  })

  for SlotChange { key, was, saved } in slots {
    slot = saved else continue
    is_back = was?.is_removed == true and not slot.is_removed
    if is_back or was?.is_closed != slot.is_closed { affected.push((key, slot)) }
  }

  var closures = Map<Text, List<Closure>>()  // by office
  for ((counter, quarter), slot) in affected {
    at_office = closures.get_or_insert_by(slot.office, () => after.closures_at(slot.office))
    stays_closed =
      slot.is_removed and before.schedule.slots.get((counter, quarter))?.is_closed == true
    if quarter < present
        or slot.is_closed
          != (stays_closed or at_office.any(closure => closure.covers(counter, quarter))) {
      return false
    }
  }

  true
}

fn State.slots_under(self, closure: Closure, present: Quarter) -> List<(SlotKey, Slot)> {
  if closure.end <= present { return [] }
  start = max(closure.start, present)
  counters = if closure.counter is some(only) {
    [only]
  } else {
    @counters.all_with_key(it => it.office, closure.office).keys()
  }

  counters.flat_map(counter => {
    @schedule.slots.all().from((counter, start)).before((counter, closure.end)).to_list()
  })
}
