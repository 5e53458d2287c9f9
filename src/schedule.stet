// Each counter's time, and who has it. Only this module can edit that.
import time { Date }
import server/store
import ./calendar { Quarter }

// Where and when something starts. `day` is the local date of `start`.
pub data Place { office: Text, counter: Text, day: Date, start: Quarter }

// A quarter hour in which a counter is staffed. Its key is the counter and the quarter.
pub data Slot { office: Text, day: Date }
pub type SlotKey = (Text, Quarter)

pub fn Slot.place(self, key: SlotKey) -> Place {
  Place { office: @office, counter: key.0, day: @day, start: key.1 }
}

pub data SlotIndexes { public: store.Index<(Text, Quarter)> }

pub SlotIndexes is store.Indexes<SlotKey, Slot> {
  fn add_keys(edit self, key: SlotKey, slot: Slot) { @public.add((slot.office, key.1)) }
}

pub type Schedule {
  pub readonly slots: store.Table<SlotKey, Slot, store.InMemory, SlotIndexes> = store.Table(),
}

pub Schedule is store.Tables

pub fn Schedule.new() -> Schedule { Schedule {} }

// Adds a slot, and returns false if there's one already.
pub fn Schedule.open(edit self, place: Place) -> Bool {
  if @slots.has((place.counter, place.start)) { return false }
  @slots.insert((place.counter, place.start), Slot { office: place.office, day: place.day })
  true
}
