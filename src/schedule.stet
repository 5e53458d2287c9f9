// Each counter's time, and who has it. Only this module can edit that.
import time { Date }
import server/store
import ./appointment {
  Appointment, HouseholdSize, News, NewsKind, Place, StandingRequest, was_asked_for,
}
import ./calendar { Quarter, Week }
import ./history { Chain, Move }

// Time that opens is held for the standing requests, and is public once they've all been tried.
pub type Use = held(Chain) | public | booked(citizen: Text)

// A quarter hour in which a counter is staffed. Its key is the counter and the quarter. One that's
// removed while it's booked is only marked, and goes when its appointment leaves it.
pub data Slot {
  office: Text,
  day: Date,
  use: Use,
  is_closed: Bool = false,
  is_removed: Bool = false,
}

pub type SlotKey = (Text, Quarter)

pub fn Slot.place(self, key: SlotKey) -> Place {
  Place { office: @office, counter: key.0, day: @day, start: key.1 }
}

pub data SlotIndexes { public: store.Index<(Text, Quarter)>, held: store.Index<Quarter> }

pub SlotIndexes is store.Indexes<SlotKey, Slot> {
  fn add_keys(edit self, key: SlotKey, slot: Slot) {
    if slot.is_closed { return }
    if slot.use is :public { @public.add((slot.office, key.1)) }
    if slot.use is :held(_) { @held.add(key.1) }
  }
}

// Each office has a line of the requests that list it. The line is split by their deadlines, so
// that an offer needn't read those that it's too late for, and each part is in the order of its
// tickets.
pub data AppointmentIndexes {
  line: store.Index<(Text, Week, Text)>,
  ticket: store.Index<Text>,
  untried: store.Index<Text>,
  agenda: store.Index<(Text, Date, Quarter)>,
}

pub AppointmentIndexes is store.Indexes<Text, Appointment> {
  fn add_keys(edit self, _citizen: Text, current: Appointment) {
    // A request is in the line of each office that it lists, under its deadline and its ticket, and
    // in no other.
    claim every key: (Text, Week, Text) {
      @line.has(key)
        == ((old @line).has(key)
          or (current.request is some(request)
            and request.wants.offices.has(key.0)
            and key.1 == current.deadline(request.wants)
            and key.2 == request.ticket))
    }

    @agenda.add((current.place.office, current.place.day, current.place.start))
    request = current.request else return
    @ticket.add_unique(request.ticket)
    deadline = current.deadline(request.wants)
    for done, listed in request.wants.offices {
      invariant every key: (Text, Week, Text) {
        @line.has(key)
          == ((old @line).has(key)
            or (request.wants.offices[..done].has(key.0)
              and key.1 == deadline
              and key.2 == request.ticket))
      }

      @line.add((listed, deadline, request.ticket))
    }

    if request.untried is not none { @untried.add(request.ticket) }
  }
}

pub type Schedule {
  pub readonly slots: store.Table<SlotKey, Slot, store.InMemory, SlotIndexes> = store.Table(),
  // The key is the citizen, so nobody can have two.
  pub readonly appointments: store.Table<Text, Appointment, store.InMemory, AppointmentIndexes> =
    store.Table(),
}

// Each appointment has its whole run of slots at one counter, and its citizen has no other slot. It
// has the office and the day of its first slot, and it's marked as closed just if one of them is.
pub spec fn Schedule.is_valid(self) -> Bool {
  @has_whole_runs() and every citizen: Text {
    if @appointments.row(citizen) is some(current) { @agrees_with_slots(current) }
  }
}

spec fn Schedule.agrees_with_slots(self, booked: Appointment) -> Bool {
  @slots.row((booked.place.counter, booked.place.start)) is some(first)
    and first.office == booked.place.office
    and first.day == booked.place.day
    and booked.is_closed == any quarter: Quarter {
      covers(booked, booked.place.counter, quarter) and @is_closed_at(booked.place.counter, quarter)
    }
}

spec fn Schedule.is_closed_at(self, counter: Text, quarter: Quarter) -> Bool {
  @slots.row((counter, quarter)) is some(slot) and slot.is_closed
}

spec fn Schedule.has_whole_runs(self) -> Bool {
  every citizen: Text {
    every counter: Text {
      every quarter: Quarter {
        (@slots.row((counter, quarter)) is some(slot)
            and slot.use is :booked(holder)
            and holder == citizen)
          == (@appointments.row(citizen) is some(current) and covers(current, counter, quarter))
      }
    }
  }
}

spec fn covers(booked: Appointment, counter: Str, quarter: Quarter) -> Bool {
  counter == booked.place.counter
    and booked.place.start <= quarter < booked.place.start + booked.size
}

// Each appointment is as it was `before`, or has news of a move to a place that its request asked
// for then.
pub spec fn Schedule.has_only_moved_as_asked(self, before: Schedule, now: Moment) -> Bool {
  every citizen: Text {
    match (before.appointments.row(citizen), @appointments.row(citizen)) {
      (some(was), some(current)) => is_as_asked(was, current, now)
      (was, current) => was is none and current is none
    }
  }
}

spec fn is_as_asked(was: Appointment, current: Appointment, now: Moment) -> Bool {
  current.size == was.size
    and current.request?.wants == was.request?.wants
    and current.request?.ticket == was.request?.ticket
    and current.request?.since == was.request?.since
    and current.request?.is_paused == was.request?.is_paused
    and ((current.place == was.place
        and current.is_closed == was.is_closed
        and current.news == was.news)
      or (not current.is_closed
        and current.news is some(news)
        and news.kind == :moved
        and news.was == was.known_place()
        and was.request is some(request)
        and was_asked_for(was, request.wants, current.place, now)))
}

// Each appointment is as it was `before`, or has news of being closed or reopened.
pub spec fn Schedule.has_only_marked_with_news(self, before: Schedule) -> Bool {
  every citizen: Text {
    match (before.appointments.row(citizen), @appointments.row(citizen)) {
      (some(was), some(current)) => current.place == was.place
        and ((current.is_closed == was.is_closed and current.news == was.news)
          or (current.news is some(news)
            and news.was == was.known_place()
            and (news.kind == :closed) == current.is_closed))
      (was, current) => was is none and current is none
    }
  }
}

// Each appointment is as it was `before`, unless it had been kept for long enough and is gone.
pub spec fn Schedule.has_only_lost_the_past(self, before: Schedule, now: Moment) -> Bool {
  every citizen: Text {
    @appointments.row(citizen) == before.appointments.row(citizen)
      or (@appointments.row(citizen) is none
        and before.appointments.row(citizen) is some(was)
        and was_kept_long_enough(was, now))
  }
}

spec fn was_kept_long_enough(booked: Appointment, now: Moment) -> Bool {
  seconds_since_end = now.seconds() - 900 * (booked.place.start + booked.size)
  seconds_since_end >= 86_400 * (if booked.is_closed { 90 } else { 1 })
    and if booked.news is some(news) {
      now.seconds() - 900 * (news.was.start + booked.size) >= 86_400
    }
}

// Whether that quarter is in its counter's hours, whatever is booked or closed.
pub spec fn Schedule.has_hours_at(self, key: SlotKey) -> Bool {
  @slots.row(key) is some(slot) and not slot.is_removed
}

spec fn Schedule.has_same_hours(self, before: Schedule) -> Bool {
  every key: SlotKey { @has_hours_at(key) == before.has_hours_at(key) }
}

spec fn Schedule.has_hours_for(self, booked: Appointment) -> Bool {
  every quarter: Quarter {
    if covers(booked, booked.place.counter, quarter) {
      @has_hours_at((booked.place.counter, quarter))
    }
  }
}

pub Schedule is store.Tables

pub fn Schedule.new() -> Schedule { Schedule {} }

// A slot before and after a change, which is none if it wasn't there.
pub data SlotChange { key: SlotKey, was: Slot?, saved: Slot? }

// `before` is the schedule as this change began.
pub fn Schedule.slots_changed_since(self, before: Schedule) -> List<SlotChange> {
  var changes = List<SlotChange>()
  _ = @slots.all_changes(before.slots, (key, was, saved) => {
    changes.push(SlotChange { key, was, saved })
    true
  })

  changes
}

// The citizens whose news has changed. `before` is the schedule as this change began.
pub fn Schedule.given_news_since(self, before: Schedule) -> List<Text> {
  var citizens = List<Text>()
  _ = @appointments.all_changes(before.appointments, (citizen, was, current) => {
    if current?.news != was?.news { citizens.push(citizen) }
    true
  })

  citizens
}

// A quarter is restored if it was removed from under an appointment, which still has it.
pub type Opening = added | restored | already_open

// Adds a quarter to its counter's hours. One that's restored keeps its closed mark.
pub fn Schedule.open(edit self, place: Place, chain: Chain) -> Opening {
  claim if (old self).is_valid() { @is_valid() }

  key = (place.counter, place.start)
  slot = @slots.get(key) else {
    @slots.insert(key, Slot { office: place.office, day: place.day, use: :held(chain) })
    return :added
  }

  if not slot.is_removed { return :already_open }
  @slots.put(key, Slot { ..slot, is_removed: false })

  // The household that kept it may now be able to slide. If it's closed, that waits for its
  // reopening.
  if slot.use is :booked(citizen) and not slot.is_closed { @set_untried(citizen, chain) }
  :restored
}

// Takes a quarter out of its counter's hours, and returns false if it wasn't in them. Whoever has
// booked it keeps it.
pub fn Schedule.remove(edit self, key: SlotKey) -> Bool {
  claim if (old self).is_valid() { @is_valid() }
  claim result == (old self).has_hours_at(key) and not @has_hours_at(key)
  claim @slots.differs_only_at(old @slots, key)

  // Nobody loses an appointment, or any part of one.
  claim identical(@appointments, old @appointments)

  slot = @slots.get(key) else return false
  if slot.is_removed { return false }
  if slot.use is :booked(_) {
    @slots.put(key, Slot { ..slot, is_removed: true })
  } else {
    @slots.remove(key)
  }

  true
}

// Whether the office and the day are those of the slot at that counter and start.
pub fn Schedule.has_place(self, place: Place) -> Bool {
  @slots.get((place.counter, place.start)) is some(slot)
    and slot.office == place.office
    and slot.day == place.day
}

// Only a standing request can take time that's held.
pub type Way = by_hand | by_request

// Whether a household could start at `start`, once it had left any time that it has now. With no
// citizen, that's a household which has none.
pub fn Schedule.has_room(
  self,
  citizen: Str?,
  counter: Str,
  start: Quarter,
  size: HouseholdSize,
  way: Way,
) -> Bool {
  claim result == every quarter in start..start + size {
    @slots.row((counter, quarter)) is some(slot) and slot.is_free_for(citizen, way)
  }

  // A search already knows that the start is free, so it finds an obstacle sooner from the end.
  for quarter in reverse start..start + size {
    slot = @slots.get((counter, quarter)) else return false
    if not slot.is_free_for(citizen, way) { return false }
  }

  true
}

pub fn Slot.is_vacant(self, way: Way) -> Bool {
  not @is_closed and not @is_removed and match @use {
    :held(_) => way == :by_request
    :public => true
    :booked(_) => false
  }
}

fn Slot.is_free_for(self, citizen: Str?, way: Way) -> Bool {
  :booked(holder) = @use else return @is_vacant(way)
  holder == citizen and not @is_closed and not @is_removed
}

// Gives the citizen this appointment, in place of any that they had.
// allow(slow-guard): It checks one household's few slots.
pub fn Schedule.book(edit self, citizen: Str, take booked: Appointment, chain: Chain) {
  require @has_place(booked.place) and not booked.is_closed
  require @has_room(citizen, booked.place.counter, booked.place.start, booked.size, :by_hand)
  claim if (old self).is_valid() { @is_valid() }
  claim (old self).has_hours_for(booked) and @has_same_hours(old self)

  @replace(citizen, booked, chain)
  @set_untried(citizen, chain)  // A smaller household may fit where the old one didn't.
}

// Whether the citizen's request may move them to `place`.
pub fn Schedule.can_move(self, citizen: Str, place: Place, now: Moment) -> Bool {
  @appointments.get(citizen) is some(current)
    and @has_place(place)
    and current.prefers(place, now)
    and @has_room(citizen, place.counter, place.start, current.size, :by_request)
}

// Makes an automatic move, which is news, and returns the record of it.
// allow(slow-guard): It checks one household's few slots.
pub fn Schedule.move(
  edit self,
  citizen: Str,
  place: Place,
  now: Moment,
  chain: Chain,
  news_id: Str,
) -> Move {
  require @can_move(citizen, place, now)
  claim if (old self).is_valid() { @is_valid() }

  // The whole household arrives, it keeps its place in the line, and nobody else is touched.
  claim (old @appointments).row(citizen) is some(before)
    and @appointments.row(citizen) is some(after)
    and after.place == place
    and not after.is_closed
    and after.size == before.size
    and after.request == before.request
    and result.citizen == citizen
    and result.from == before.place
    and result.to == place
  claim @appointments.differs_only_at(old @appointments, citizen)

  // Nobody is sent to hours that have been removed, and the time that they leave isn't brought
  // back.
  claim @appointments.row(citizen) is some(after) and (old self).has_hours_for(after)
  claim @has_same_hours(old self)

  // What the request preferred is the very slot that it gets.
  claim (old @appointments).row(citizen) is some(before)
    and @slots.row((place.counter, place.start)) is some(slot)
    and slot.use == :booked(citizen)
    and before.prefers(slot.place((place.counter, place.start)), now)

  was = @appointments.get(citizen) else panic("that's required")
  news = News { id: news_id, kind: :moved, was: was.known_place() }
  @replace(citizen, Appointment { ..was, place, is_closed: false, news }, chain)
  Move { citizen, people: was.size, from: was.place, to: place, at: now }
}

fn Schedule.replace(edit self, citizen: Str, take booked: Appointment, chain: Chain) {
  proved require @has_place(booked.place) and not booked.is_closed
  proved require every quarter: Quarter {
    if covers(booked, booked.place.counter, quarter) {
      @slots.row((booked.place.counter, quarter)) is some(slot)
        and slot.is_free_for(citizen, :by_request)
    }
  }

  claim if (old self).is_valid() { @is_valid() }

  @cancel(citizen, chain)
  @set_use(booked, :booked(citizen))
  @appointments.put(citizen, booked)
}

pub fn Schedule.cancel(edit self, citizen: Str, chain: Chain) {
  claim if (old self).is_valid() { @is_valid() }
  claim @has_same_hours(old self)

  current = @appointments.get(citizen) else return
  @set_use(current, :held(chain))
  @appointments.remove(citizen)
}

pub fn Schedule.set_request(edit self, citizen: Str, take request: StandingRequest?) {
  claim if (old self).is_valid() { @is_valid() }

  var current = @appointments.get(citizen) else panic("only an appointment has a request")
  current.request = request
  @appointments.put(citizen, current)
}

// Clears the citizen's news, and returns their appointment. `keep` also pauses any request. Returns
// none, and changes nothing, unless that's the id of the news that they have now.
pub fn Schedule.acknowledge(edit self, citizen: Str, news_id: Str, keep: Bool) -> Appointment? {
  claim if (old self).is_valid() { @is_valid() }
  claim (result is not none) == ((old @appointments).row(citizen)?.news?.id == news_id)
  claim if result is none { identical(self, old self) }
  claim @appointments.differs_only_at(old @appointments, citizen)

  // It stays where the news showed it, and a paused request wants no other time.
  claim if result is some(seen) {
    (old @appointments).row(citizen) is some(shown)
      and @appointments.row(citizen) == seen
      and seen == Appointment { ..shown, news: none, request: seen.request }
      and match shown.request {
        some(request) => seen.request
          == StandingRequest { ..request, is_paused: keep or request.is_paused }
        none => seen.request is none
      }
  }

  var current = try @appointments.get(citizen)
  if current.news?.id != news_id { return none }
  current.news = none
  if keep and edit current.request is some(request) { request.is_paused = true }
  @appointments.put(citizen, current)
  current
}

// Does nothing if the citizen has no request.
pub fn Schedule.set_untried(
  edit self,
  citizen: Str,
  take untried: Chain?,
  tried_until: Quarter = 0,
) {
  claim if (old self).is_valid() { @is_valid() }

  request = @appointments.get(citizen)?.request else return
  @set_request(citizen, StandingRequest { ..request, untried, tried_until })
}

// A slot that has been removed has no further use, so it goes.
fn Schedule.set_use(edit self, booked: Appointment, use: Use) {
  claim identical(@appointments, old @appointments)
  claim every counter: Text {
    every quarter: Quarter {
      if covers(booked, counter, quarter) {
        (old @slots).row((counter, quarter)) is some(slot)
          and @slots.row((counter, quarter))
            == if slot.is_removed { none } else { Slot { ..slot, use } }
      } else {
        @slots.row((counter, quarter)) == (old @slots).row((counter, quarter))
      }
    }
  }

  for quarter in booked.place.start..booked.end() {
    invariant every counter: Text {
      every other: Quarter {
        if covers(booked, counter, other) and other < quarter {
          (old @slots).row((counter, other)) is some(was)
            and @slots.row((counter, other))
              == if was.is_removed { none } else { Slot { ..was, use } }
        } else {
          @slots.row((counter, other)) == (old @slots).row((counter, other))
        }
      }
    }

    key = (booked.place.counter, quarter)
    slot = @slots.get(key) else panic("an appointment has its slots")
    if slot.is_removed { @slots.remove(key) } else { @slots.put(key, Slot { ..slot, use }) }
  }
}

pub fn Schedule.is_vacant(self, counter: Str, quarter: Quarter, way: Way) -> Bool {
  @slots.get((counter, quarter)) is some(slot) and slot.is_vacant(way)
}

pub fn Schedule.earliest_held(self) -> (Place, Chain)? {
  (key, slot) = try @slots.all_by(it => it.held).limit(1).to_list().first()
  :held(chain) = slot.use else panic("that index has only held slots")
  (slot.place(key), chain)
}

// The chain of the first held time from `start` up to `end`.
pub fn Schedule.chain_in(self, counter: Str, start: Quarter, end: Quarter) -> Chain? {
  for quarter in start..end {
    if @slots.get((counter, quarter))?.use is some(:held(chain)) { return chain }
  }

  none
}

// The citizen who has waited longest of those whose request is untried.
pub fn Schedule.first_untried(self) -> (Text, Appointment)? {
  @appointments.all_by(it => it.untried).limit(1).to_list().first()
}

// The deadlines that the requests in an office's line have, from `first` on.
pub fn Schedule.deadlines_from(self, office: Str, first: Week) -> List<Week> {
  var deadlines = List<Week>(), next = first
  loop {
    rest = @appointments.all_by(it => it.line).under(office).from((office, next))
    deadline = rest.limit(1).map(row => row.walk_key().1).first() else return deadlines
    deadlines.push(deadline)
    next = deadline + 1
  }
}

pub fn Schedule.is_behind_everyone(self, ticket: Str) -> Bool {
  @appointments.all_by(it => it.ticket).from(ticket).limit(1).keys().is_empty()
}

pub fn Schedule.needs_matching(self) -> Bool {
  @earliest_held() is not none or @first_untried() is not none
}

// Makes the held time from `start` up to `end` public.
pub fn Schedule.publish(edit self, counter: Str, start: Quarter, end: Quarter) {
  claim if (old self).is_valid() { @is_valid() }

  for quarter in start..end {
    if @slots.get((counter, quarter)) is some(slot) and slot.use is :held(_) {
      @slots.put((counter, quarter), Slot { ..slot, use: :public })
    }
  }
}

// Closes or reopens a slot. Whoever has booked it keeps it, and their request is tried again. They
// get news if that closes or reopens their appointment as a whole.
pub fn Schedule.set_closed(
  edit self,
  key: SlotKey,
  is_closed: Bool,
  chain: Chain,
  news_id: Str,
  reason: Text? = none,
) {
  claim if (old self).is_valid() { @is_valid() }
  claim @has_same_hours(old self)

  slot = @slots.get(key) else panic("only a slot can be closed")
  if slot.is_closed == is_closed { return }
  :booked(citizen) = slot.use else {
    @slots.put(key, Slot { ..slot, is_closed, use: :held(chain) })
    return
  }

  @slots.put(key, Slot { ..slot, is_closed })
  current = @appointments.get(citizen) else panic("a booked slot has its appointment")
  var marked = Appointment { ..current, is_closed: @has_closed_slot(current) }
  if marked.is_closed != current.is_closed {
    kind: NewsKind = if marked.is_closed { :closed } else { :reopened }
    marked.news = News { id: news_id, kind, was: current.known_place(), reason }
  }

  @appointments.put(citizen, marked)
  @set_untried(citizen, chain)
}

fn Schedule.has_closed_slot(self, booked: Appointment) -> Bool {
  any quarter in booked.place.start..booked.end() {
    @slots.get((booked.place.counter, quarter)) is some(slot) and slot.is_closed
  }
}

// Removes a slot, unless it's part of an appointment that's still to be kept. One that has expired
// goes too, with all of its slots, and its citizen is returned.
pub fn Schedule.forget(edit self, key: SlotKey, now: Moment) -> Text? {
  claim if (old self).is_valid() { @is_valid() }
  claim @has_only_lost_the_past(old self, now)

  // Whatever has become of an appointment, it isn't kept for longer.
  claim if (old @slots).row(key)?.use is some(:booked(holder))
      and (old @appointments).row(holder) is some(was)
      and was_kept_long_enough(was, now) {
    result == holder and @appointments.row(holder) is none
  }

  :booked(citizen) = (try @slots.get(key)).use else {
    @slots.remove(key)
    return none
  }

  current = @appointments.get(citizen) else panic("a booked slot has its appointment")
  if not current.has_expired(now) { return none }
  for quarter in current.place.start..current.end() {
    invariant every counter: Text {
      every other: Quarter {
        @slots.row((counter, other))
          == if covers(current, counter, other) and other < quarter {
            none
          } else {
            (old @slots).row((counter, other))
          }
      }
    }

    @slots.remove((current.place.counter, quarter))
  }

  @appointments.remove(citizen)
  citizen
}
