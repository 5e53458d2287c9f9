// The routes for a citizen's own contact details.
import error
import json { Json }
import server/http { Request, Response, SignedIn }
import server/verbs { Verbs }
import ./contact { Phone }
import ./state { database }
import ./views { ContactView }

pub fn add_routes(edit router: http.Router<Text>) {
  router.read("GET /me/contact", show)
  router.write("PUT /me/contact", replace_details)
}

fn show(citizen: SignedIn<Text>, request: Request) -> ContactView {
  database.read(request, state => views.of_contact(state.directory.own(citizen)))
}

data Details is Json { email: Text?, phone: Phone? }

fn replace_details(citizen: SignedIn<Text>, request: Request, details: Details) -> Response {
  if details.email is not none {
    fail error.conflict("This service doesn't send mail.", code: "no_mail")
  }

  database.write(request, citizen, (state, tx) => {
    var own = state.directory.own(citizen)
    own.phone = details.phone
    state.directory.put(tx.user_id, own)
    http.json_of(200, views.of_contact(own))
  })
}
