// Tests of the server as a whole, which find each route by themselves.
import json
import server/access_test { Customer }
import server/request_search
import server/scenarios { anonymous, day, wait }
import ./scenes {
  acknowledge, at, confirm_address, Desk, log_in, new_desk, news_for, settle, sign_up, texts,
  with_mail, with_server,
}

with scenarios

// The offices are nobody's own, so they're there before any citizen is.
fn with_office(scene: fn()) {
  with_mail(() => {
    desk = new_desk()
    _ = desk.open(2, "09:00", "12:00")
    _ = desk.close(at(2, "09:00"), at(2, "09:15"))
    _ = new_desk()
    scene()
  })
}

fn set_up_customer(name: Str) -> Customer {
  (citizen, spare, listed) = (sign_up(name), log_in(name), anonymous().get("/offices"))
  (office, counter) = (listed.text_at("offices.0.id"), listed.text_at("offices.0.counters.0.id"))
  desk = Desk { clerk: log_in("admin"), office, counter }
  confirm_address(citizen, "{name}@example.com")
  details = json.object().put("email", "{name}@example.com").put("phone", "{name} at home")
  _ = citizen.put("/me/contact", details.finish())
  times = desk.times()
  _ = desk.book(citizen, times[times.size - 3], [name, "{name} senior"])
  _ = desk.rebook(citizen, times[times.size - 2], [name, "{name} junior"])
  wants = json.object().put("offices", texts(listed, "offices", "id")).put("notice_hours", 0)
  _ = citizen.put("/appointment/request", wants.finish())
  settle()
  _ = acknowledge(citizen, news_for(citizen, "id"))

  shown = citizen.get("/appointment")
  closure = desk.close(shown.text_at("start"), shown.text_at("end"))
  id = citizen.get("/appointment/moves").text_at("moves.0.citizen")
  _ = desk.acknowledge_for(id, news_for(citizen, "id"))
  desk.lift(closure)  // This leaves the customer with news.
  Customer {
    people: [citizen, sign_up("{name}-partner")],
    leavers: [(spare, spare.new_request("POST", "/logout", ""))],
    staff: [desk.clerk],
    staff_only: [
      "POST PUT /offices/*",
      "/counters/*",
      "/clerks/*",
      "/chains/*",
      "/closures/*",
      "/citizens/*",
      "/offices/:office/closures",
      "/offices/:office/appointments",
    ],
  }
}

test "each route keeps citizens apart" {
  set_time_limit(5m)
  access_test.run(with_office, set_up_customer, [
    :shared("GET /offices"),
    :shared("GET /offices/:office/times"),
  ])
}

test "no sequence of requests breaks a rule" (seed: request_search.Seed) {
  set_time_limit(5m)
  request_search.run(with_office, seed, set_up_customer)
}

test "an old session needs the password to delete the account" {
  with_server(() => {
    ann = sign_up("ann")
    wait(day)
    expect ann.delete("/me").status() == 403
    expect ann.call("DELETE", "/me", `{"password":"ann pass phrase"}`).status() == 204
  })
}
