// The routes for offices and their counters.
import error
import json { Json }
import server/http { Anyone, Created, Reply, Request, Response, Staff }
import server/verbs { Verbs }
import ./state { Counter, database, Name, Office }

const max_offices = 200
const max_counters_per_office = 100

pub fn add_routes(edit router: http.Router<Text>) {
  router.read("GET /offices", list_offices)
  router.write("POST /offices", add_office)
  router.write("PUT /offices/:office", rename_office)
  router.write("POST /offices/:office/counters", add_counter)
  router.write("PUT /counters/:counter", rename_counter)
}

data Naming is Json { name: Name }
data Named is Json { id: Text, name: Text }
data OfficeView { id: Text, name: Text, counters: List<Named> }
data Offices is Json { offices: List<OfficeView> }

fn list_offices(_: Anyone, request: Request) -> Offices {
  database.read(request, state => {
    offices = state.offices.all().to_list().map(((id, office)) => {
      rows = state.counters.all_with_key(it => it.office, id)
      counters = rows.map(row => Named { id: row.key(), name: row.value().name })
      OfficeView { id, name: office.name, counters }
    })

    Offices { offices }
  })
}

fn add_office(clerk: Staff<Text>, request: Request, body: Naming) -> Response {
  database.write(request, clerk, (state, tx) => {
    if state.offices.size() >= max_offices { fail error.conflict(code: "too_many_offices") }
    id = tx.new_id()
    state.offices.insert(id, Office { name: body.name })
    Created(Named { id, name: body.name }).respond()
  })
}

fn rename_office(clerk: Staff<Text>, request: Request, office: Str, body: Naming) -> Response {
  database.write(request, clerk, (state, _) => {
    if not state.offices.update(office, row => { row.name = body.name }) { fail error.not_found() }
    http.empty(204)
  })
}

fn add_counter(clerk: Staff<Text>, request: Request, office: Str, body: Naming) -> Response {
  database.write(request, clerk, (state, tx) => {
    if not state.offices.has(office) { fail error.not_found() }
    if state.counters.count_by(it => it.office, office) >= max_counters_per_office {
      fail error.conflict(code: "too_many_counters")
    }

    id = tx.new_id()
    state.counters.insert(id, Counter(office, body.name))
    Created(Named { id, name: body.name }).respond()
  })
}

fn rename_counter(clerk: Staff<Text>, request: Request, counter: Str, body: Naming) -> Response {
  database.write(request, clerk, (state, _) => {
    if not state.counters.update(counter, row => { row.name = body.name }) {
      fail error.not_found()
    }

    http.empty(204)
  })
}
