import json
import server/scenarios { wait }
import ./scenes { at, new_desk, settle, sign_up, with_server }

with scenarios

test "an edit keeps a request's waiting time, and withdrawing it doesn't" {
  with_server(() => {
    (desk, ann) = (new_desk(), sign_up("ann"))
    desk.seat(ann, 5)
    since = desk.ask(ann).text_at("waiting_since")
    wait(1h)
    expect desk.ask(ann, notice_hours: 48).text_at("waiting_since") == since
    expect ann.get("/appointment").int_at("request.preferences.notice_hours") == 48
    expect ann.delete("/appointment/request").status() == 204
    expect ann.delete("/appointment/request").status() == 404
    expect desk.ask(ann).text_at("waiting_since") > since
  })
}

test "a request needs an appointment to come, real offices and a notice" {
  with_server(() => {
    (desk, ann, path) = (new_desk(), sign_up("ann"), "/appointment/request")
    expect desk.ask(ann).status() == 404
    desk.seat(ann, 2)
    expect ann.put(path, `{"offices":["x"],"notice_hours":1}`).text_at("error") == "unknown_office"
    expect ann.put(path, `{"offices":[],"notice_hours":1}`).status() == 400
    expect desk.ask(ann, notice_hours: -1).status() == 400

    here = json.object().put("offices", [desk.office])
    backward =
      here.put("notice_hours", 1).put("first_day", "2027-03-02").put("last_day", "2027-03-01")
    expect ann.put(path, here.finish()).status() == 400
    expect ann.put(path, backward.finish()).status() == 400

    wait(23h)
    expect desk.ask(ann).text_at("error") == "past"
  })
}

test "choosing a later time ends the request, and choosing an earlier one doesn't" {
  with_server(() => {
    (desk, ann) = (new_desk(), sign_up("ann"))
    _ = desk.open(2, "09:00", "09:15")
    desk.seat(ann, 5)
    _ = desk.ask(ann, notice_hours: 48)
    expect desk.rebook(ann, at(2, "09:00")).int_at("request.preferences.notice_hours") == 48
    settle()  // The time that she left is held until then.
    expect desk.rebook(ann, at(5, "09:00")).status() == 200
    expect not ann.get("/appointment").contains("waiting_since")
  })
}

test "a citizen may book or ask 60 times an hour, and can always cancel" {
  with_server(() => {
    (desk, ann) = (new_desk(), sign_up("ann"))
    desk.seat(ann, 5)
    for _ in 0..59 { expect desk.ask(ann).status() == 200 }
    expect desk.ask(ann).status() == 429
    expect ann.delete("/appointment").status() == 204
  })
}
