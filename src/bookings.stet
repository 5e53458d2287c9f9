// The routes for a citizen's own appointment. None of them takes an id, since each citizen has one
// appointment at most.
import error
import json { Json }
import server/http { Request, Response, SignedIn }
import server/private_rows { Private }
import server/saved_state { Tx }
import server/verbs { Verbs }
import ./access
import ./appointment { Appointment }
import ./calendar
import ./requests
import ./state { ClosureCache, database, Household, Names, new_chain, State }
import ./views { AppointmentView }

pub fn add_routes(edit router: http.Router<Text>) {
  router.read("GET /appointment", show)
  router.write("POST /appointment", book)
  router.write("PUT /appointment", rebook)
  router.write("DELETE /appointment", cancel)
}

fn show(citizen: SignedIn<Text>, request: Request) -> AppointmentView {
  now = Clock.now()
  database.read(request, state => error.found(own_appointment(state, citizen, now)))
}

fn own_appointment(state: State, citizen: SignedIn<Text>, now: Moment) -> AppointmentView? {
  current = try state.schedule.appointments.get(citizen.id)
  views.of_appointment(citizen.id, current, access.own_names(state, citizen), state.directory, now)
}

// What a citizen is shown of their appointment depends on nothing that's saved about anyone else.
pub proof fn only_own_rows_are_shown(
  one: State,
  other: State,
  citizen: SignedIn<Text>,
  now: Moment,
) {
  require identical(
    one.schedule.appointments.row(citizen.id),
    other.schedule.appointments.row(citizen.id),
  )
  require identical(one.households.row(citizen.id), other.households.row(citizen.id))
  require one.directory.has_same_row(other.directory, citizen.id)
  claim own_appointment(one, citizen, now) == own_appointment(other, citizen, now)
}

data Booking is Json { counter: Text, start: Moment, people: Names }

fn book(citizen: SignedIn<Text>, request: Request, booking: Booking) -> Response {
  requests.limit_changes(citizen)
  database.write(request, citizen, (state, tx) => {
    if state.schedule.appointments.get(tx.user_id) is some(current)
        and current.status(tx.now) != :past {
      fail error.conflict("You already have an appointment.", code: "already_booked")
    }

    http.json_of(201, save_booking(edit state, edit tx, booking))
  })
}

// The citizen keeps their old time unless they get the new one.
fn rebook(citizen: SignedIn<Text>, request: Request, booking: Booking) -> Response {
  requests.limit_changes(citizen)
  database.write(request, citizen, (state, tx) => {
    if not state.schedule.appointments.has(tx.user_id) { fail error.not_found() }
    http.json_of(200, save_booking(edit state, edit tx, booking))
  })
}

fn save_booking(edit state: State, edit tx: Tx, booking: Booking) -> AppointmentView {
  start = views.quarter_in("start", booking.start)
  slot = state.schedule.slots.get((booking.counter, start)) else fail unavailable()
  request = state.schedule.appointments.get(tx.user_id)?.request_after_choosing(start)
  place = slot.place((booking.counter, start))
  booked = Appointment { place, size: booking.people.size, request }
  var closures = ClosureCache {}
  if start <= calendar.quarter_at(tx.now)
      or not state.can_book(tx.user_id, place, booked.size, edit closures) {
    fail unavailable()
  }

  chain = new_chain(edit tx, :rebooking)
  state.schedule.book(tx.user_id, booked, chain)
  state.households.put(tx.user_id, Private(tx.user_id, Household { names: booking.people }))
  views.of_appointment(tx.user_id, booked, booking.people, state.directory, tx.now)
}

fn unavailable() -> error.Error {
  error.conflict("That time isn't available.", code: "unavailable")
}

fn cancel(citizen: SignedIn<Text>, request: Request) -> Response {
  database.write(request, citizen, (state, tx) => {
    if not state.schedule.appointments.has(tx.user_id) { fail error.not_found() }
    state.cancel_appointment(edit tx)
    http.empty(204)
  })
}
