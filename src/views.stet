// The parts of requests and replies that several routes share.
import error
import json { Json }
import server/http
import ./appointment { Appointment, News, NewsKind, Place, Preferences, StandingRequest, Status }
import ./calendar { Quarter }
import ./contact_details { Contact, MailStatus }
import ./contact_table { Directory }

pub type PageSize = Int where 1 <= it <= 500
pub data Paging is http.Query { cursor: Text = "", limit: PageSize = 100 }

// Fails with a 400 that names the field, unless its time is on a quarter hour.
pub fn quarter_in(field: Str, moment: Moment) -> Quarter {
  error.check_field(field, calendar.quarter_starting(moment), "must be on a quarter hour")
}

pub data PlaceView is Json { office: Text, counter: Text, start: Text }

pub fn of_place(place: Place) -> PlaceView {
  PlaceView { office: place.office, counter: place.counter, start: calendar.text_of(place.start) }
}

pub data RequestView is Json { waiting_since: Moment, paused: Bool, preferences: Preferences }

pub fn of_request(request: StandingRequest) -> RequestView {
  RequestView {
    waiting_since: request.since,
    paused: request.is_paused,
    preferences: request.wants,
  }
}

pub data ContactView is Json { email: Text?, phone: Text?, confirmed: Bool }

pub fn of_contact(contact: Contact) -> ContactView {
  confirmed = contact.confirmed_address() is not none
  ContactView { email: contact.address(), phone: contact.phone, confirmed }
}

pub data NewsView { id: Text, kind: NewsKind, was: PlaceView, reason: Text?, mail: MailStatus }

// A notice that's waiting fails as soon as it's too late, though its job only finds that out later.
fn of_news(news: News, saved: MailStatus, is_too_late: Bool) -> NewsView {
  mail = if saved == :waiting and is_too_late { :failed } else { saved }
  NewsView { id: news.id, kind: news.kind, was: of_place(news.was), reason: news.reason, mail }
}

pub data PersonView { name: Text, start: Text }

pub data AppointmentView is Json {
  status: Status,
  office: Text,
  counter: Text,
  start: Text,
  end: Text,
  people: List<PersonView>,
  request: RequestView?,
  news: NewsView?,
}

pub fn of_appointment(
  citizen: Str,
  booked: Appointment,
  names: [Text],
  directory: Directory,
  now: Moment,
) -> AppointmentView {
  Place { office, counter, start, .. } = booked.place
  AppointmentView {
    status: booked.status(now),
    office,
    counter,
    start: calendar.text_of(start),
    end: calendar.text_of(booked.end()),
    request: booked.request.map(of_request),
    news: booked.news.map(
      news => of_news(news, directory.mail_for(citizen, news), booked.is_too_late_to_tell(now))
    ),
    people: List.filled_by(booked.size, i => PersonView {
      name: names[i],
      start: calendar.text_of(start + i),
    }),
  }
}
