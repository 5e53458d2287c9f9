// Each counter's time, and who has it. Only this module can edit that.
import time { Date }
import server/store
import ./appointment { Appointment, HouseholdSize, Place, StandingRequest }
import ./calendar { Quarter }

pub type Use = public | booked(citizen: Text)

// A quarter hour in which a counter is staffed. Its key is the counter and the quarter.
pub data Slot { office: Text, day: Date, use: Use }
pub type SlotKey = (Text, Quarter)

pub fn Slot.place(self, key: SlotKey) -> Place {
  Place { office: @office, counter: key.0, day: @day, start: key.1 }
}

pub data SlotIndexes { public: store.Index<(Text, Quarter)> }

pub SlotIndexes is store.Indexes<SlotKey, Slot> {
  fn add_keys(edit self, key: SlotKey, slot: Slot) {
    if slot.use is :public { @public.add((slot.office, key.1)) }
  }
}

pub type Schedule {
  pub readonly slots: store.Table<SlotKey, Slot, store.InMemory, SlotIndexes> = store.Table(),
  pub readonly appointments: store.Table<Text, Appointment> = store.Table(),  // by citizen
}

pub Schedule is store.Tables

pub fn Schedule.new() -> Schedule { Schedule {} }

// Adds a slot, and returns false if there's one already.
pub fn Schedule.open(edit self, place: Place) -> Bool {
  if @slots.has((place.counter, place.start)) { return false }
  @slots.insert((place.counter, place.start), Slot {
    office: place.office,
    day: place.day,
    use: :public,
  })

  true
}

// Whether a household could start at `start`, once it had left any time that it has now.
pub fn Schedule.has_room(
  self,
  citizen: Str,
  counter: Str,
  start: Quarter,
  size: HouseholdSize,
) -> Bool {
  every quarter in start..start + size {
    @slots.get((counter, quarter)) is some(slot) and slot.is_free_for(citizen)
  }
}

fn Slot.is_free_for(self, citizen: Str) -> Bool {
  match @use {
    :public => true
    :booked(holder) => holder == citizen
  }
}

// Gives the citizen this appointment, in place of any that they had.
pub fn Schedule.book(edit self, citizen: Str, take booked: Appointment) {
  require @has_room(citizen, booked.place.counter, booked.place.start, booked.size)

  @cancel(citizen)
  @set_use(booked, :booked(citizen))
  @appointments.put(citizen, booked)
}

pub fn Schedule.cancel(edit self, citizen: Str) {
  current = @appointments.get(citizen) else return
  @set_use(current, :public)
  @appointments.remove(citizen)
}

pub fn Schedule.set_request(edit self, citizen: Str, take request: StandingRequest?) {
  var current = @appointments.get(citizen) else panic("only an appointment has a request")
  current.request = request
  @appointments.put(citizen, current)
}

fn Schedule.set_use(edit self, booked: Appointment, use: Use) {
  for quarter in booked.place.start..booked.end() {
    var slot =
      @slots.get((booked.place.counter, quarter)) else panic("an appointment has its slots")
    slot.use = use
    @slots.put((booked.place.counter, quarter), slot)
  }
}
