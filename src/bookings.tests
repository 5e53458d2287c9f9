import tasks
import server/scenarios { anonymous, kill, start, wait }
import ./scenes { at, new_desk, settle, sign_up, start_for, status_for, texts, with_server }

with scenarios

test "a household takes consecutive quarters, and keeps them through a crash" {
  with_server(() => {
    (desk, ann, bo) = (new_desk(), sign_up("ann"), sign_up("bo"))
    _ = desk.open(2, "09:00", "10:15")
    expect desk.book(ann, at(2, "09:15"), ["Ann", "Jaan"]).status() == 201

    kill()
    start([])
    shown = ann.get("/appointment")
    expect texts(shown, "people", "name") == ["Ann", "Jaan"]
    expect texts(shown, "people", "start") == [at(2, "09:15"), at(2, "09:30")]
    expect desk.times() == [at(2, "09:00"), at(2, "09:45"), at(2, "10:00")]
    for_two = anonymous().get("/offices/{desk.office}/times?people=2")
    expect texts(for_two, "times", "start") == [at(2, "09:45")]

    expect desk.book(bo, at(2, "09:00"), ["Bo", "Mari"]).text_at("error") == "unavailable"
    expect desk.book(bo, at(2, "10:00"), ["Bo", "Mari"]).text_at("error") == "unavailable"
    expect desk.book(bo, at(2, "09:05")).status() == 400
    expect desk.book(bo, at(2, "09:00"), []).status() == 400
    expect bo.get("/appointment").status() == 404
  })
}

test "a citizen has one appointment until it has passed" {
  with_server(() => {
    (desk, ann) = (new_desk(), sign_up("ann"))
    _ = desk.open(1, "11:15", "12:00")
    _ = desk.book(ann, at(1, "11:15"))
    expect desk.book(ann, at(1, "11:45")).text_at("error") == "already_booked"

    wait(30m)
    expect status_for(ann) == "past"
    expect desk.book(ann, at(1, "11:30")).text_at("error") == "unavailable"
    expect desk.book(ann, at(1, "11:45")).status() == 201
  })
}

test "a booking that's sent again with its key gets the first reply, and books nothing" {
  with_server(() => {
    (desk, ann) = (new_desk(), sign_up("ann"))
    desk.open_morning(19)
    (one, two) =
      (ann.with_header("idempotency-key", "one"), ann.with_header("idempotency-key", "two"))
    first = desk.book(one, at(19, "09:00"))
    repeated = desk.book(one, at(19, "09:00"))
    expect first.status() == 201 and repeated.status() == 201 and repeated.body == first.body
    refused = desk.book(two, at(19, "09:00"))
    expect refused.status() == 409 and refused.text_at("error") == "already_booked"

    expect ann.delete("/appointment").status() == 204
    settle()  // The time is then free to be booked again.
    late = desk.book(one, at(19, "09:00"))
    expect late.status() == 201 and late.body == first.body
    expect ann.get("/appointment").status() == 404
  })
}

test "rebooking may reuse the citizen's own time, and keeps it if it fails" {
  with_server(() => {
    (desk, ann) = (new_desk(), sign_up("ann"))
    _ = desk.open(2, "09:00", "09:45")
    _ = desk.book(ann, at(2, "09:00"), ["Ann", "Jaan"])
    expect desk.rebook(ann, at(2, "09:15"), ["Ann", "Jaan"]).status() == 200
    expect desk.rebook(ann, at(2, "09:30"), ["Ann", "Jaan"]).status() == 409
    expect start_for(ann) == at(2, "09:15") and desk.times() == [at(2, "09:00")]
  })
}

test "canceling or deleting the account frees the time" {
  with_server(() => {
    (desk, ann) = (new_desk(), sign_up("ann"))
    _ = desk.open(2, "09:00", "09:15")
    _ = desk.book(ann, at(2, "09:00"))
    expect ann.delete(each("/appointment", "/me")).status() == 204
    wait(1m)
    expect desk.times() == [at(2, "09:00")]
  })
}

test "of two households who book overlapping times at once, one succeeds" {
  with_server(() => {
    (desk, citizens) = (new_desk(), [sign_up("ann"), sign_up("bo")])
    _ = desk.open(2, "09:00", "09:45")
    starts = [at(2, "09:00"), at(2, "09:15")]
    statuses = simulate(only: [], () => {
      tasks.map_index(2, i => desk.book(citizens[i], starts[i], ["A", "B"]).status())
    })

    expect statuses.has(201) and statuses.has(409)
  })
}
