import server/scenarios { day, move_clock, wait }
import ./scenes {
  after_noon, at, Desk, log_in, new_desk, settle, sign_up, start_for, status_for, texts,
  with_server,
}

test "what has been over for a day is forgotten, apart from a closed appointment" with scenarios {
  with_server(() => {
    (desk, ann, bo) = (new_desk(), sign_up("ann"), sign_up("bo"))
    _ = desk.open(1, "12:00", "13:00")
    _ = desk.book(ann, at(1, "12:00"), ["Ann", "Jaan"])
    _ = desk.book(bo, at(1, "12:45"))
    _ = desk.close(at(1, "12:45"), at(1, "13:00"))
    wait(25h)
    expect status_for(ann) == "past"

    wait(2h)
    expect ann.get("/appointment").status() == 404
    expect status_for(bo) == "closed"
    expect desk.clerk.get("/offices/{desk.office}/closures").int_at("closures.size") == 0
    expect bo.delete("/appointment").status() == 204
  })
}

test "a closed appointment is forgotten 90 days after its end, and its moves stay" with scenarios {
  with_server(() => {
    (desk, kai) = (new_desk(), sign_up("kai"))
    _ = desk.open(1, "12:00", "12:30")
    _ = desk.book(kai, at(1, "12:15"), ["Kai"])
    _ = desk.ask(kai)
    settle()
    expect start_for(kai) == at(1, "12:00")
    _ = desk.close(at(1, "12:00"), at(1, "12:15"))

    // It ends at 12:15, and this leads to 11:15 on the 90th day. Sessions don't last that long.
    move_clock(day * 90 - 2h)
    wait(2h + 15m)
    (clerk, returning) = (log_in("admin"), log_in("kai"))
    (agenda, shown) = ("/offices/{desk.office}/appointments", returning.get("/appointment"))
    expect shown.text_at("status") == "closed" and texts(shown, "people", "name") == ["Kai"]
    expect clerk.get(agenda).json_at("appointments.0.appointment") == shown.body

    wait(3h)
    expect returning.get("/appointment").status() == 404
    expect clerk.get(agenda).int_at("appointments.size") == 0
    chain = clerk.get("/chains").text_at("chains.0.id")
    expect texts(clerk.get("/chains/{chain}"), "moves", "to.start") == [at(1, "12:00")]

    _ = Desk { ..desk, clerk }.open_days("2027-06-01", "2027-06-01", "09:00", "09:15")
    expect desk.book(returning, "2027-06-01T09:00:00+03:00").status() == 201
  })
}

type Quarters = Int where 0 <= it <= 3

// What becomes of a closure of one quarter, which may or may not be in the appointment.
type Fate = stands | is_lifted_in_time | is_lifted_too_late

// `State.rules` has the names go with the appointment.
test "any appointment is kept for its time, and is gone an hour later" (
  first: Quarters,
  companions: Quarters,
  shut: Quarters,
  fate: Fate,
  has_request: Bool,
) with scenarios {
  set_time_limit(120s)
  with_server(() => {
    (desk, kai, end) = (new_desk(), sign_up("kai"), first + companions + 1)
    _ = desk.open(1, "12:00", "14:00")
    _ = desk.book(kai, after_noon(first), List<Text>.filled(companions + 1, "Little Mari"))
    if has_request { _ = desk.ask(kai, notice_hours: 24) }
    closure = desk.close(after_noon(shut), after_noon(shut + 1))
    if fate == :is_lifted_in_time { desk.lift(closure) }
    move_clock(3h)
    if fate == :is_lifted_too_late { desk.lift(closure) }

    // It's 14:00. The clearing at the last whole hour before the time is up leaves everything.
    is_closed = first <= shut < end and fate != :is_lifted_in_time
    time_left = 15m * end - 2h + if is_closed { day * 90 } else { day }
    move_clock(time_left - 61m)
    wait(1h, jumps: 10)
    (clerk, agenda) = (log_in("admin"), "/offices/{desk.office}/appointments")
    kept = clerk.get(agenda)
    expect kept.contains("Little Mari") and kept.contains("waiting_since") == has_request

    wait(62m, jumps: 10)
    expect clerk.get(agenda).int_at("appointments.size") == 0
  })
}
