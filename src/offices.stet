// The routes for offices and their counters.
import json { Json }
import server/http { Created, Reply, Request, Response, Staff }
import server/verbs { Verbs }
import ./state { database, Name, Office }

pub fn add_routes(edit router: http.Router<Text>) { router.write("POST /offices", add_office) }

data Naming is Json { name: Name }
data Named is Json { id: Text, name: Text }

fn add_office(clerk: Staff<Text>, request: Request, body: Naming) -> Response {
  database.write(request, clerk, (state, tx) => {
    id = tx.new_id()
    state.offices.insert(id, Office { name: body.name })
    Created(Named { id, name: body.name }).respond()
  })
}
