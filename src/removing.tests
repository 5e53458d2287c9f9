// A clerk takes hours back.
import tasks
import server/scenarios { anonymous, kill, start }
import ./scenes {
  at, Desk, go_back_to_january, has_news, hours, new_desk, news_for, settle, sign_up, start_for,
  status_for, texts, wall_time_of, with_server,
}

with scenarios

// It's January. Tartu's two counters are open from 09:00 to 13:00, Monday 15 to Friday 19 March.
fn with_tartu(scene: fn(Desk, Desk)) {
  with_server(() => {
    go_back_to_january()
    one = new_desk()
    two = one.add_second_counter()
    for desk in [one, two] {
      _ = desk.open_days("2027-03-15", "2027-03-19", "09:00", "13:00")
    }

    expect one.times_at_office() == 160
    scene(one, two)
  })
}

fn Desk.times_at_office(self) -> Int {
  anonymous().get("/offices/{@office}/times?limit=500").int_at("times.size")
}

// The wall times at which this counter is listed on a day of March.
fn Desk.starts(self, day: Int, people: Int = 1) -> List<Text> {
  listed = anonymous().get("/offices/{@office}/times?limit=500&people={people}")
  var found = List<Text>()
  for i, time in texts(listed, "times", "start") {
    if listed.text_at("times.{i}.counter") == @counter and time.starts_with("2027-03-{day}") {
      found.push(time[11..16])
    }
  }

  found
}

// The wall time of each quarter from `first` through `last`.
fn span(first: Str, last: Str) -> List<Text> {
  List.filled_by(96, wall_time_of).filter(time => first <= time <= last)
}

fn Desk.closure_count(self) -> Int {
  @clerk.get("/offices/{@office}/closures").int_at("closures.size")
}

fn lunch_breaks() -> Text { hours("2027-03-15", "2027-03-19", "11:00", "11:30") }

test "removed hours are gone from that counter alone, and aren't a closure" {
  with_tartu((one, two) => {
    removed = one.remove_hours(lunch_breaks())
    expect removed.status() == 200 and removed.body == `{"slots_removed":10}`
    expect one.times_at_office() == 150 and one.closure_count() == 0
    for day in 15..=19 {
      expect one.starts(day) == span("09:00", "10:45") + span("11:30", "12:45")
    }

    expect one.remove_hours(lunch_breaks()).int_at("slots_removed") == 0

    ann = sign_up("ann")
    refused = one.book(ann, at(15, "11:00"))
    expect refused.status() == 409 and refused.text_at("error") == "unavailable"
    expect two.book(ann, at(15, "11:00")).status() == 201
  })
}

test "only opened time on the given weekdays is removed, and that outlasts a kill" {
  with_tartu((one, _) => {
    afternoons = hours("2027-03-15", "2027-03-21", "12:00", "17:00", ["fri", "sat"])
    expect one.remove_hours(afternoons).int_at("slots_removed") == 4
    if each(false, true) {
      kill()
      start([])
    }

    expect one.starts(19) == span("09:00", "11:45") and one.starts(18) == span("09:00", "12:45")
  })
}

test "a household can't reach into removed hours" {
  with_tartu((one, _) => {
    _ = one.remove(15, "11:00", "11:30")
    expect one.starts(15, people: 3) == span("09:00", "10:15") + span("11:30", "12:15")
    refused = one.book(sign_up("ann"), at(15, "10:45"), ["Ann", "Jaan"])
    expect refused.status() == 409 and refused.text_at("error") == "unavailable"
  })
}

test "nobody is moved into removed hours until they're opened again" {
  with_tartu((one, two) => {
    for desk in [one, two] {
      expect desk.remove(15, "09:00", "13:00").int_at("slots_removed") == 16
    }

    ann = sign_up("ann")
    _ = one.book(ann, at(16, "09:00"))
    _ = one.ask(ann, notice_hours: 24)
    settle()
    expect start_for(ann) == at(16, "09:00")

    expect two.open(15, "10:00", "10:15").int_at("slots_added") == 1
    expect start_for(ann) == at(15, "10:00")
    expect ann.get("/appointment").text_at("counter") == two.counter
  })
}

test "lifting a closure doesn't bring back the hours that were removed inside it" {
  with_tartu((one, _) => {
    closure = one.close(at(15, "09:00"), at(15, "13:00"), one.counter)
    expect one.remove(15, "12:00", "13:00").int_at("slots_removed") == 4
    expect one.closure_count() == 1
    one.lift(closure)
    expect one.starts(15) == span("09:00", "11:45")
  })
}

test "hours are removed by the wall clock, on both sides of its change" {
  with_tartu((one, _) => {
    _ = one.open_days("2027-03-26", "2027-03-29", "09:00", "10:00")
    removed = one.remove_hours(hours("2027-03-26", "2027-03-29", "09:00", "09:30"))
    expect removed.int_at("slots_removed") == 4
    listed = anonymous().get("/offices/{one.office}/times?first_day=2027-03-26")
    expect texts(listed, "times", "start") == [
      at(26, "09:30"),
      at(26, "09:45"),
      "2027-03-29T09:30:00+03:00",
      "2027-03-29T09:45:00+03:00",
    ]
  })
}

test "a removal that's refused changes nothing" {
  with_tartu((one, _) => {
    expect Desk { ..one, clerk: anonymous() }.remove_hours(lunch_breaks()).status() == 401
    expect Desk { ..one, clerk: sign_up("ann") }.remove_hours(lunch_breaks()).status() == 403
    expect Desk { ..one, counter: "unknown" }.remove_hours(lunch_breaks()).status() == 404
    for body in [
      hours("2027-03-15", "2027-03-19", "11:10", "11:30"),
      hours("2027-03-15", "2027-03-19", "11:00", "10:00"),
      hours("2027-03-19", "2027-03-15", "11:00", "11:30"),
      hours("2027-03-15", "2029-03-15", "11:00", "11:30"),
    ] {
      expect one.remove_hours(body).status() == 400
    }

    week: List<Text> = ["mon", "tue", "wed", "thu", "fri", "sat", "sun"]
    refused = one.remove_hours(hours("2027-03-15", "2027-09-15", "00:00", "23:45", week))
    expect refused.status() == 400 and refused.text_at("error") == "too_many_slots"
    expect one.times_at_office() == 160
  })
}

test "time that has begun isn't removed or counted" {
  with_server(() => {
    desk = new_desk()
    _ = desk.open(1, "11:15", "12:15")
    scenarios.wait(30m)
    expect desk.remove(1, "09:00", "12:00").int_at("slots_removed") == 1
    expect desk.times() == [at(1, "12:00")]
  })
}

test "an appointment in removed hours stands, and nobody gets that time once it has left" {
  with_tartu((one, two) => {
    (ann, bo) = (sign_up("ann"), sign_up("bo"))
    for desk in [one, two] { _ = desk.remove(15, "09:00", "10:45") }
    booked = one.book(ann, at(15, "10:45"), ["Ann", "Jaan", "Mari"])
    expect one.remove_hours(lunch_breaks()).body == `{"slots_removed":10,"appointments_kept":1}`
    expect one.remove_hours(lunch_breaks()).body == `{"slots_removed":0,"appointments_kept":1}`
    expect ann.get("/appointment").body == booked.body
    expect one.rebook(ann, at(15, "11:00")).text_at("error") == "unavailable"

    match each(0, 1, 2, 3) {
      0 => expect ann.delete("/appointment").status() == 204
      1 => expect ann.delete("/me").status() == 204
      2 => expect two.rebook(ann, at(16, "09:00")).status() == 200
      else => {
        _ = one.ask(ann)
        _ = two.open(12, "09:00", "09:45")
        expect start_for(ann) == at(12, "09:00")
      }
    }

    settle()
    expect one.starts(15) == span("10:45", "10:45") + span("11:30", "12:45")
    expect one.book(bo, at(15, "11:00")).text_at("error") == "unavailable"
    expect one.remove_hours(lunch_breaks()).body == `{"slots_removed":0}`
    expect one.open(15, "09:00", "13:00").int_at("slots_added") == 9
  })
}

test "a household can't slide within its removed time until that's opened again" {
  with_server(() => {
    (desk, ann) = (new_desk(), sign_up("ann"))
    _ = desk.open(2, "09:00", "09:45")
    _ = desk.book(ann, at(2, "09:15"), ["Ann", "Jaan"])
    _ = desk.remove(2, "09:15", "09:45")
    _ = desk.ask(ann)
    settle()
    expect start_for(ann) == at(2, "09:15") and desk.times() == [at(2, "09:00")]

    expect desk.open(2, "09:00", "09:45").int_at("slots_added") == 2
    expect start_for(ann) == at(2, "09:00") and desk.times() == [at(2, "09:30")]
  })
}

test "nobody is told to come back to removed hours until they're opened again" {
  with_server(() => {
    (desk, ann) = (new_desk(), sign_up("ann"))
    desk.seat(ann, 2)
    is_removed_first = each(true, false)
    if is_removed_first { _ = desk.remove(2, "09:00", "09:15") }
    closure = desk.close(at(2, "09:00"), at(2, "09:15"))
    closed = ann.get("/appointment")
    expect closed.text_at("status") == "closed" and news_for(ann, "kind") == "closed"

    expect desk.remove(2, "09:00", "09:15").int_at("appointments_kept") == 1
    expect desk.open(2, "09:00", "09:15").int_at("slots_added") == 0
    desk.lift(closure)
    expect ann.get("/appointment").body == closed.body

    expect desk.open(2, "09:00", "09:15").int_at("slots_added") == 1
    expect status_for(ann) == "booked"
    expect news_for(ann, "kind") == "reopened"
  })
}

test "a removal that races a booking and a chain leaves its time to nobody new" {
  set_time_limit(120s)
  with_server(() => {
    (desk, ann, bo, kai) = (new_desk(), sign_up("ann"), sign_up("bo"), sign_up("kai"))
    desk.seat(ann, 2)
    desk.seat(bo, 3)
    _ = desk.ask(bo)
    _ = desk.open(4, "09:00", "09:15")
    body = hours("2027-03-02", "2027-03-04", "09:00", "09:15")
    replies = simulate(only: [], () => tasks.map_index(3, i => match i {
      0 => ann.delete("/appointment")
      1 => desk.book(kai, at(4, "09:00"))
      else => desk.remove_hours(body)
    }))

    scenarios.wait(1s)
    expect replies[0].status() == 204 and replies[2].int_at("slots_removed") == 3
    expect desk.times().is_empty() and status_for(bo) == "booked"
    expect has_news(bo) == (start_for(bo) == at(2, "09:00"))
    expect desk.remove_hours(body).int_at("appointments_kept")
      == if replies[1].status() == 201 { 2 } else { 1 }

    for citizen in [bo, kai] { _ = citizen.delete("/appointment") }
    settle()
    expect desk.times().is_empty()
  })
}
