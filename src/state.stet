// The stored data. rules.stet has the rules that every change to it has to follow.
part rules

import server/private_rows { Private }
import server/saved_state { Tx }
import server/store
import ./appointment { Appointment, HouseholdSize, max_household, NewsKind, Place, StandingRequest }
import ./audit
import ./calendar { Quarter }
import ./contact_table { Directory }
import ./history { Cause, Chain, History, Origin }
import ./marks
import ./notices
import ./roles { admin_role, clerk_role, has_admin_besides }
import ./schedule { Schedule, Slot, SlotChange, SlotKey }
import ./work

// Other writers wait for a change, so one that would open, remove or close more than this is
// refused.
pub const max_slots_per_change = 10_000

pub type Name = Text where not it.is_blank() and it.size <= 200, "must have 1 to 200 bytes"

pub data Office { name: Name }

// A counter's slots follow the closures from `marked_from` on (marks.stet). If it was saved without
// that field, any of them may not.
pub data Counter { office: Text, name: Name, marked_from: Quarter = Int.max_value() }

// A new counter has no slots, so none of its time can have the wrong mark, however early.
pub fn Counter.new(office: Str, name: Name) -> Counter {
  Counter { office, name, marked_from: Int.min_value() }
}

pub data CounterIndexes { office: store.Index<Text>, marked_from: store.Index<Quarter> }

pub CounterIndexes is store.Indexes<Text, Counter> {
  fn add_keys(edit self, _id: Text, counter: Counter) {
    @office.add(counter.office)
    @marked_from.add(counter.marked_from)
  }
}

// One counter, or else the whole office, is shut from `start` up to `end`.
pub data Closure { office: Text, counter: Text?, start: Quarter, end: Quarter, reason: Name }
pub data ClosureIndexes { office: store.Index<Text> }

pub ClosureIndexes is store.Indexes<Text, Closure> {
  fn add_keys(edit self, _id: Text, closure: Closure) { @office.add(closure.office) }
}

// `counter` has to be in the closure's office.
pub fn Closure.covers(self, counter: Str, quarter: Quarter) -> Bool {
  @start <= quarter < @end and (@counter is none or @counter == counter)
}

// Whether it covers any of the time of `size` people from `place`, which has to be in its office.
fn Closure.shuts(self, place: Place, size: Int) -> Bool {
  @start < place.start + size and @covers(place.counter, max(@start, place.start))
}

pub type Names = List<Name> where 1 <= it.size <= max_household

// The people who come to an appointment, in the order that they're seen.
pub data Household { names: Names }

// This lets a rule count a household's names without reading them.
pub data HouseholdIndexes { size: store.Index<(Text, Int)> }

pub HouseholdIndexes is store.Indexes<Text, Private<Household>> {
  fn add_keys(edit self, citizen: Text, stored: Private<Household>) {
    @size.add((citizen, stored.read_for_index(@size).names.size))
  }
}

pub data WakeUpIndexes { due: store.Due }

pub WakeUpIndexes is store.Indexes<Int, Moment> {
  fn add_keys(edit self, _key: Int, due: Moment) { @due.add(due) }
}

pub type State {
  pub offices: store.Table<Text, Office> = store.Table(),
  pub counters: store.Table<Text, Counter, store.InMemory, CounterIndexes> = store.Table(),
  pub closures: store.Table<Text, Closure, store.InMemory, ClosureIndexes> = store.Table(),
  pub schedule: Schedule = Schedule(),
  pub history: History = History(),
  // The key is the citizen.
  pub households: store.Table<Text, Private<Household>, store.InMemory, HouseholdIndexes> =
    store.Table(),
  pub directory: Directory = Directory(),
  // This has rows while there's work to do, which start the job in work.stet.
  pub wake_up: store.Table<Int, Moment, store.InMemory, WakeUpIndexes> = store.Table(),
}

pub State is store.Tables

pub const database = saved_state.Database<State>.new()

pub fn new_chain(edit tx: Tx, cause: Cause) -> Chain {
  Chain { id: tx.new_id(), origin: Origin { cause, at: tx.now } }
}

pub fn State.closures_at(self, office: Str) -> List<Closure> {
  @closures.all_with_key(it => it.office, office).values()
}

// Reads an office's closures when they're first needed, and only then, since there may be 1,000.
pub data ClosureCache { by_office: Map<Text, List<Closure>> = Map() }

pub fn ClosureCache.at(edit self, state: State, office: Str) -> edit List<Closure> {
  @by_office.get_or_insert_by(office, () => state.closures_at(office))
}

// Whether `size` people could book `place` by hand, if it hasn't begun. The closures count as well
// as the marks, which are a moment behind a clock that has just been set back.
pub fn State.can_book(
  self,
  citizen: Str?,
  place: Place,
  size: HouseholdSize,
  edit closures: ClosureCache,
) -> Bool {
  @schedule.has_room(citizen, place.counter, place.start, size, :by_hand)
    and not closures.at(self, place.office).any(closure => closure.shuts(place, size))
}

// Cancels any appointment of the citizen whom the change is for.
pub fn State.cancel_appointment(edit self, edit tx: Tx) {
  chain = new_chain(edit tx, :cancellation)
  @schedule.cancel(tx.user_id, chain)
  @households.remove(tx.user_id)
}

// The library calls this as a member who has deleted their account.
pub fn State.remove_member(edit self, edit tx: Tx, _member_id: Str) { @cancel_appointment(edit tx) }
