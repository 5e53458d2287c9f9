// The routes for a citizen's standing request.
import error
import server/http { Request, Response, SignedIn }
import server/rate
import server/verbs { Verbs }
import ./appointment { Preferences, StandingRequest }
import ./state { database, new_chain }
import ./views

pub fn add_routes(edit router: http.Router<Text>) {
  router.write("PUT /appointment/request", leave_request)
  router.write("DELETE /appointment/request", withdraw)
}

// Each booking or request can set off a search or a chain of moves, which other writers wait for.
pub fn limit_changes(citizen: SignedIn<Text>) {
  rate.enforce(rate.Rate { name: "appointment_changes", n: 60, per: 1h }, citizen.id)
}

// Editing a request keeps its place in the line, and resumes it if it's paused.
fn leave_request(citizen: SignedIn<Text>, request: Request, wants: Preferences) -> Response {
  limit_changes(citizen)
  if (wants.first_day, wants.last_day) is (some(first), some(last)) {
    error.check(first <= last, "The last day is before the first.")
  }

  database.write(request, citizen, (state, tx) => {
    current = error.found(state.schedule.appointments.get(tx.user_id))
    error.check(
      wants.offices.all(id => state.offices.has(id)),
      "There's no such office.",
      "unknown_office",
    )
    if current.status(tx.now) == :past {
      fail error.conflict("Your appointment has passed.", code: "past")
    }

    standing = match current.request {
      some(earlier) => StandingRequest { ..earlier, wants, is_paused: false }
      none => StandingRequest { ticket: tx.new_id(), since: tx.now, wants }
    }

    state.schedule.set_request(tx.user_id, standing)
    chain = new_chain(edit tx, :request)
    state.schedule.set_untried(tx.user_id, chain)
    http.json_of(200, views.of_request(standing))
  })
}

fn withdraw(citizen: SignedIn<Text>, request: Request) -> Response {
  database.write(request, citizen, (state, tx) => {
    current = error.found(state.schedule.appointments.get(tx.user_id))
    if current.request is none { fail error.not_found() }
    state.schedule.set_request(tx.user_id, none)
    http.empty(204)
  })
}
