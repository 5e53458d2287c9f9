// The route that shows clerks who is coming to an office, whom a closure has hit, and who
// hasn't seen their news.
import error
import json { Json }
import time { Date }
import server/http { Request, Staff }
import server/verbs { Verbs }
import ./access
import ./appointment { Status }
import ./state { database }
import ./views { AppointmentView, ContactView, PageSize }

pub fn add_routes(edit router: http.Router<Text>) {
  router.read("GET /offices/:office/appointments", list)
}

data Search is http.Query {
  day: Date?,
  status: Status?,
  unseen: Bool = false,
  cursor: Text = "",
  limit: PageSize = 100,
}

data Entry { citizen: Text, contact: ContactView, appointment: AppointmentView }
data Agenda is Json { appointments: List<Entry>, next: Text? }

fn list(clerk: Staff<Text>, request: Request, office: Str, search: Search) -> Agenda {
  now = Clock.now()
  database.read(request, state => {
    if not state.offices.has(office) { fail error.not_found() }
    rows = state.schedule.appointments.all_by(it => it.agenda)
    wanted = if search.day is some(day) { rows.under((office, day)) } else { rows.under(office) }
    page = wanted.page(search.cursor, search.limit, (citizen, current) => {
      if search.status is some(status) and current.status(now) != status { return none }
      if search.unseen and current.news is none { return none }
      names = access.names_for_clerk(state, clerk, citizen)
      contact = views.of_contact(state.directory.for_clerk(clerk, citizen))
      appointment = views.of_appointment(citizen, current, names, state.directory, now)
      Entry { citizen, contact, appointment }
    })

    Agenda { appointments: page.items, next: page.next }
  })
}
