// The routes for a citizen's own contact details.
import clock
import error
import json { Json }
import smtp
import server/account
import server/http { Request, Response, SignedIn }
import server/jobs { Queue }
import server/verbs { Verbs }
import ./codes { Codes }
import ./contact_details { Phone, TooManyCodes }
import ./mailer
import ./state { database }
import ./views { ContactView }

pub fn add_routes(edit router: http.Router<Text>) {
  router.read("GET /me/contact", show)
  router.write("PUT /me/contact", replace_details)
  router.write("POST /me/contact/confirm", confirm)
}

fn show(citizen: SignedIn<Text>, request: Request) -> ContactView {
  database.read(request, state => views.of_contact(state.directory.own(citizen)))
}

type Address = Text
  where account.is_email(it) and smtp.Address.parse_international(it) is not none,
    "must be an email address"

data Details is Json { email: Address?, phone: Phone? }

fn replace_details(citizen: SignedIn<Text>, request: Request, details: Details) -> Response {
  if details.email is not none and not mailer.is_set_up() {
    fail error.conflict("This service doesn't send mail.", code: "no_mail")
  }

  digits = clock.random_id(1_000_000).zero_pad(6)
  database.write(request, citizen, (state, tx) => {
    var own = state.directory.own(citizen)
    own.phone = details.phone
    Codes {}.remove_for(edit tx, citizen.id)
    if details.email is none { own.email = none }
    if details.email is some(address) and own.confirmed_address() != address {
      own.ask_for_code(address, digits, tx.now) catch TooManyCodes { wait } {
        fail error.with_retry_after(error.new(429, "Ask for a code later.", code: "too_many"), wait)
      }

      Codes {}.add(edit tx, citizen.id, citizen.id)
    }

    state.directory.put(tx.user_id, own)
    http.json_of(200, views.of_contact(own))
  })
}

data Confirmation is Json { code: Text }

// A write that's refused saves nothing, so this is a change, which saves a wrong try too.
fn confirm(citizen: SignedIn<Text>, confirmation: Confirmation) -> ContactView {
  confirmed: ContactView? = database.change(citizen, (state, tx) => {
    tx.allow_when_full()
    var own = state.directory.own(citizen)
    is_right = own.confirm(confirmation.code.trim(), tx.now)
    state.directory.put(tx.user_id, own)
    if is_right { views.of_contact(own) } else { none }
  })

  confirmed else fail error.bad_request("That code is wrong, or has expired.", code: "bad_code")
}
