// Each scene is played twice, with a secret of Ann's and without it, and no route may answer Bo or
// a guest differently. Everyone may know which times are taken, but not by whom, or why.
import server/scenarios { TestClient, anonymous }
import server/two_worlds
import ./scenes {
  acknowledge, at, confirm_address, Desk, give_address, new_desk, news_for, settle, sign_up,
  with_mail,
}

with scenarios

// Bo has an appointment and a request of his own, so each of a citizen's routes works for him.
fn new_outsider(desk: Desk) -> TestClient {
  bo = sign_up("bo")
  _ = desk.open(2, "09:00", "09:30")
  _ = desk.open(4, "09:00", "10:00")
  expect desk.book(bo, at(4, "09:30")).status() == 201
  expect desk.ask(bo, notice_hours: 100).status() == 200
  bo
}

// The writes that two_worlds makes up seldom name a real time, so Bo also tries each by hand.
fn pry(desk: Desk, bo: TestClient) {
  settle()
  desk.lift(desk.close(at(4, "09:30"), at(4, "09:45")))
  _ = acknowledge(bo, news_for(bo, "id"))
  confirm_address(bo, "bo@example.com")
  for start in [at(2, "09:00"), at(2, "09:15"), at(4, "09:00"), at(4, "09:15"), at(4, "09:45")] {
    _ = desk.rebook(bo, start)
    _ = desk.ask(bo, notice_hours: 100)
    settle()
  }

  _ = bo.delete("/appointment/request")
  _ = bo.delete("/appointment")
  settle()
  for start in [at(2, "09:00"), at(4, "09:00"), at(4, "09:30")] { _ = desk.book(bo, start) }
}

test "nobody else can tell that Ann has a request, or what it asks for" {
  set_time_limit(5m)
  two_worlds.run(with_mail, worlds => {
    (desk, ann) = (new_desk(), sign_up("ann"))
    bo = new_outsider(desk)
    _ = desk.book(ann, at(2, "09:00"))
    _ = worlds.secretly(
      owner: ann,
      outsiders: [bo, anonymous()],
      () => desk.ask(ann, notice_hours: 7),
    )

    pry(desk, bo)
  })
}

test "nobody else can tell which time is Ann's, or who comes with her" {
  set_time_limit(5m)
  two_worlds.run(with_mail, worlds => {
    (desk, ann, kai) = (new_desk(), sign_up("ann"), sign_up("kai"))
    bo = new_outsider(desk)
    _ = worlds.secretly_either(
      owner: ann,
      outsiders: [bo, anonymous()],
      () => {
        _ = desk.book(kai, at(2, "09:00"), ["Kai"])
        desk.book(ann, at(4, "09:00"), ["Ann", "Jaan"])
      },
      () => {
        _ = desk.book(kai, at(4, "09:00"), ["Kai", "Liis"])
        desk.book(ann, at(2, "09:00"), ["Ann"])
      },
    )

    pry(desk, bo)
  })
}

test "nobody else can tell that Ann was moved" {
  set_time_limit(5m)
  two_worlds.run(with_mail, worlds => {
    (desk, ann) = (new_desk(), sign_up("ann"))
    bo = new_outsider(desk)
    _ = worlds.secretly_either(
      owner: ann,
      outsiders: [bo, anonymous()],
      () => {
        _ = desk.book(ann, at(4, "09:00"))
        reply = desk.ask(ann)
        settle()
        reply
      },
      () => desk.book(ann, at(2, "09:00")),
    )

    pry(desk, bo)
  })
}

test "nobody else can tell that Ann has an address, even by giving the same one" {
  set_time_limit(5m)
  two_worlds.run(with_mail, worlds => {
    (desk, ann) = (new_desk(), sign_up("ann"))
    bo = new_outsider(desk)
    _ = worlds.secretly(owner: ann, outsiders: [bo, anonymous()], () => {
      confirm_address(ann, "ann@example.com")
      ann.put("/me/contact", `{"email":"ann@example.com","phone":"5550 0101"}`)
    })

    _ = give_address(bo, "ann@example.com")
    pry(desk, bo)
  })
}
