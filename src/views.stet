// The parts of requests and replies that several routes share.
import json { Json }
import ./appointment { Appointment, Place, Status }
import ./calendar

pub type PageSize = Int where 1 <= it <= 500

pub data PlaceView is Json { office: Text, counter: Text, start: Text }

pub fn of_place(place: Place) -> PlaceView {
  PlaceView { office: place.office, counter: place.counter, start: calendar.text_of(place.start) }
}

pub data PersonView { name: Text, start: Text }

pub data AppointmentView is Json {
  status: Status,
  office: Text,
  counter: Text,
  start: Text,
  end: Text,
  people: List<PersonView>,
}

pub fn of_appointment(booked: Appointment, names: [Text], now: Moment) -> AppointmentView {
  Place { office, counter, start, .. } = booked.place
  AppointmentView {
    status: booked.status(now),
    office,
    counter,
    start: calendar.text_of(start),
    end: calendar.text_of(booked.end()),
    people: List.filled_by(booked.size, i => PersonView {
      name: names[i],
      start: calendar.text_of(start + i),
    }),
  }
}
