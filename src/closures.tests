import server/scenarios { anonymous, wait }
import ./scenes {
  at, Desk, has_news, new_desk, settle, sign_up, start_for, status_for, texts, with_server,
}

with scenarios

test "a closure takes its time off the list until every closure of it is lifted" {
  with_server(() => {
    (desk, ann) = (new_desk(), sign_up("ann"))
    _ = desk.open(2, "09:00", "10:00")
    first = desk.close(at(2, "09:00"), at(2, "09:30"))
    _ = desk.close(at(2, "09:15"), at(2, "09:45"))
    expect desk.times() == [at(2, "09:45")]
    expect desk.book(ann, at(2, "09:00")).status() == 409

    desk.lift(first)
    expect desk.times() == [at(2, "09:00"), at(2, "09:45")]
    listed = desk.clerk.get("/offices/{desk.office}/closures")
    expect texts(listed, "closures", "start") == [at(2, "09:15")]
  })
}

test "a counter's closure leaves the others open, and keeps new hours out" {
  with_server(() => {
    desk = new_desk()
    other = desk.add_second_counter()
    for one in [desk, other] { _ = one.open(2, "09:00", "09:15") }
    expect desk.close(at(2, "00:00"), at(3, "00:00"), other.counter).status() == 201
    expect other.open(2, "09:00", "10:00").int_at("slots_added") == 0
    expect desk.times() == [at(2, "09:00")]

    expect new_desk().close(at(2, "00:00"), at(3, "00:00"), other.counter).status() == 400
    expect desk.close(at(2, "09:00"), at(2, "09:00")).status() == 400
    expect desk.close(at(1, "09:00"), at(1, "10:00")).status() == 400
  })
}

test "a closed appointment is kept, even past its time, until its holder picks another" {
  with_server(() => {
    (desk, ann) = (new_desk(), sign_up("ann"))
    desk.seat(ann, 2)
    _ = desk.ask(ann)
    _ = desk.open(5, "09:00", "09:15")
    closure = desk.close(at(2, "00:00"), at(4, "00:00"))
    wait(48h)
    desk.lift(closure)
    expect start_for(ann) == at(2, "09:00") and status_for(ann) == "closed"

    rebooked = desk.rebook(ann, at(5, "09:00"))
    expect rebooked.text_at("status") == "booked" and rebooked.contains("waiting_since")
  })
}

test "a closure moves someone to a later time if they've said that it may" {
  with_server(() => {
    (desk, ann) = (new_desk(), sign_up("ann"))
    _ = desk.open(2, "09:00", "10:00")
    _ = desk.book(ann, at(2, "09:00"), ["Ann", "Jaan"])
    _ = desk.ask(ann, notice_hours: 1, later_if_closed: true)
    _ = desk.close(at(2, "09:00"), at(2, "09:15"))
    expect start_for(ann) == at(2, "09:15") and status_for(ann) == "booked"
    expect texts(desk.clerk.get("/chains"), "chains", "cause") == ["closure"]
  })
}

test "reopened time goes back to its holder, or else to the standing requests" {
  with_server(() => {
    (desk, ann, bo) = (new_desk(), sign_up("ann"), sign_up("bo"))
    desk.seat(ann, 2)
    desk.seat(bo, 5)
    _ = desk.open(2, "09:15", "09:30")
    closure = desk.close(at(2, "00:00"), at(3, "00:00"))
    _ = desk.ask(bo)
    settle()
    expect start_for(bo) == at(5, "09:00")

    desk.lift(closure)
    expect status_for(ann) == "booked"
    expect start_for(bo) == at(2, "09:15") and desk.times() == [at(5, "09:00")]
  })
}

test "a closure of too many slots is refused whole" {
  set_time_limit(120s)
  with_server(() => {
    desk = new_desk()
    _ = desk.open_days("2027-03-02", "2027-06-30", "00:00", "23:00")
    _ = desk.open_days("2027-07-01", "2027-08-02", "00:00", "23:00")
    wait(1s)
    expect desk.close(at(2, "00:00"), "2028-01-01T00:00:00Z").text_at("error") == "too_many_slots"
    expect desk.times()[0] == at(2, "00:00")
  })
}

test "an office may have 1,000 closures, and one more closes nothing" {
  set_time_limit(120s)
  with_server(() => {
    (desk, ann) = (new_desk(), sign_up("ann"))
    desk.seat(ann, 19)
    closures = List.filled_by(1_000, _ => desk.close(at(5, "00:00"), at(6, "00:00")))
    expect closures.all(closure => closure.status() == 201)
    refused = desk.close(at(19, "00:00"), at(20, "00:00"))
    expect refused.status() == 409 and refused.text_at("error") == "too_many_closures"
    expect status_for(ann) == "booked" and not has_news(ann)

    desk.lift(closures[0])
    expect desk.close(at(19, "00:00"), at(20, "00:00")).status() == 201
    expect status_for(ann) == "closed"
  })
}

test "a closure can't name another office's counter, and an office's covers one that's added later" {
  with_server(() => {
    desk = new_desk()
    desk.seat(sign_up("ann"), 19)
    refused = desk.close(at(19, "09:00"), at(19, "09:15"), new_desk().counter)
    expect refused.status() == 400 and refused.text_at("error") == "unknown_counter"

    closure = desk.close(at(19, "09:00"), at(19, "09:15"))
    second = desk.add_second_counter()
    expect second.open(19, "09:00", "09:30").int_at("slots_added") == 1
    desk.lift(closure)
    expect desk.times() == [at(19, "09:15")]

    expect second.open(19, "09:00", "09:30").int_at("slots_added") == 1
    listed = anonymous().get("/offices/{desk.office}/times")
    expect texts(listed, "times", "start") == [at(19, "09:00"), at(19, "09:15")]
    expect texts(listed, "times", "counter") == [second.counter, second.counter]
  })
}
