// The parts of requests and replies that several routes share.
import json { Json }
import ./calendar
import ./schedule { Place }

pub type PageSize = Int where 1 <= it <= 500

pub data PlaceView is Json { office: Text, counter: Text, start: Text }

pub fn of_place(place: Place) -> PlaceView {
  PlaceView { office: place.office, counter: place.counter, start: calendar.text_of(place.start) }
}
