// An appointment, as a plain value.
import time { Date }
import ./calendar { Quarter }

// Where and when something starts. `day` is the local date of `start`.
pub data Place { office: Text, counter: Text, day: Date, start: Quarter }

pub const max_household = 16
pub type HouseholdSize = Int where 1 <= it <= max_household

// A household is seen at one counter, for one quarter after another. A person who comes alone is a
// household of one.
pub data Appointment { place: Place, size: HouseholdSize }

pub fn Appointment.end(self) -> Quarter { @place.start + @size }

pub type Status = booked | past

pub fn Appointment.status(self, now: Moment) -> Status {
  if calendar.quarter_at(now) >= @end() { :past } else { :booked }
}
