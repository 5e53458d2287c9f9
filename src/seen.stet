// The routes that acknowledge an appointment's news.
import error
import json { Json }
import server/http { Request, Response, SignedIn, Staff }
import server/verbs { Verbs }
import ./access
import ./appointment { Appointment }
import ./state { database, State }
import ./views

pub fn add_routes(edit router: http.Router<Text>) {
  router.write("POST /appointment/seen", by_citizen)
  router.write("POST /citizens/:citizen/seen", by_clerk)
}

data Seen is Json { id: Text, keep: Bool = false }

fn by_citizen(citizen: SignedIn<Text>, request: Request, seen: Seen) -> Response {
  database.write(request, citizen, (state, tx) => {
    current = clear_news(edit state, tx.user_id, seen.id, seen.keep)
    names = access.own_names(state, citizen)
    http.json_of(200, views.of_appointment(tx.user_id, current, names, state.directory, tx.now))
  })
}

// It has no `keep`, since only its citizen can pause a request.
data Told is Json { id: Text }

fn by_clerk(clerk: Staff<Text>, request: Request, citizen: Str, told: Told) -> Response {
  database.write(request, clerk, (state, tx) => {
    current = clear_news(edit state, citizen, told.id, keep: false)
    names = access.names_for_clerk(state, clerk, citizen)
    http.json_of(200, views.of_appointment(citizen, current, names, state.directory, tx.now))
  })
}

fn clear_news(edit state: State, citizen: Str, news_id: Str, keep: Bool) -> Appointment {
  if not state.schedule.appointments.has(citizen) { fail error.not_found() }
  state.schedule.acknowledge(citizen, news_id, keep)
    else fail error.conflict("That isn't the appointment's current news.", code: "outdated")
}
