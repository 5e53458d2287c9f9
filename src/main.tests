// Tests of the server as a whole, which find each route by themselves.
import server/access_test { Customer }
import server/request_search
import server/scenarios { day, wait }
import ./scenes { at, log_in, new_desk, sign_up, with_server }

with scenarios

fn set_up_customer(name: Str) -> Customer {
  (citizen, spare, desk) = (sign_up(name), log_in(name), new_desk())
  _ = desk.open(2, "09:00", "10:30")
  _ = desk.book(citizen, at(2, "10:15"), [name])
  _ = desk.rebook(citizen, at(2, "10:00"), [name, "{name} junior"])
  Customer {
    people: [citizen],
    leavers: [(spare, spare.new_request("POST", "/logout", ""))],
    staff: [desk.clerk],
    staff_only: ["POST PUT /offices/*", "/counters/*", "/clerks/*"],
  }
}

test "each route keeps citizens apart" {
  set_time_limit(5m)
  access_test.run(with_server, set_up_customer, [
    :shared("GET /offices"),
    :shared("GET /offices/:office/times"),
  ])
}

test "no sequence of requests breaks a rule" (seed: request_search.Seed) {
  request_search.run(with_server, seed, set_up_customer)
}

test "an old session needs the password to delete the account" {
  with_server(() => {
    ann = sign_up("ann")
    wait(day)
    expect ann.delete("/me").status() == 403
    expect ann.call("DELETE", "/me", `{"password":"ann pass phrase"}`).status() == 204
  })
}
