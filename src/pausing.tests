// What becomes of a request when its citizen replaces a closed appointment by hand.
import tasks
import server/scenarios { day, move_clock, Reply, start, TestClient, wait }
import ./scenes {
  at, Desk, go_back_to_january, new_desk, settle, sign_up, start_for, status_for, with_server,
}

with scenarios

data Scene { desk: Desk, ann: TestClient, bo: TestClient, since: Text, closure: Reply }

// It's January. Ann has a request, and her 1 March is closed. Bo has the 26th, and the 5th and the
// 19th are free.
fn after_closure() -> Scene {
  go_back_to_january()
  (desk, ann, bo) = (new_desk(), sign_up("ann"), sign_up("bo"))
  for free in [5, 19] { _ = desk.open(free, "09:00", "09:15") }
  desk.seat(ann, 1)
  since = desk.ask(ann, notice_hours: 24).text_at("waiting_since")
  desk.seat(bo, 26)
  closure = desk.close(at(1, "00:00"), at(2, "00:00"))
  expect start_for(ann) == at(1, "09:00") and status_for(ann) == "closed"
  Scene { desk, ann, bo, since, closure }
}

fn Desk.choose(self, citizen: TestClient, day_of_march: Int) -> Reply {
  reply = @rebook(citizen, at(day_of_march, "09:00"))
  expect reply.status() == 200
  settle()
  reply
}

test "someone who replaces a closed time with a later one stays there until they ask again" {
  with_server(() => {
    Scene { desk, ann, since, .. } = after_closure()
    rebooked = desk.choose(ann, 19)
    expect start_for(ann) == at(19, "09:00")
    expect rebooked.json_at("request.paused") == "true"
    expect rebooked.text_at("request.waiting_since") == since

    start([])
    settle()
    expect start_for(ann) == at(19, "09:00") and desk.times() == [at(5, "09:00")]
    expect ann.get("/appointment/moves").int_at("moves.size") == 0

    resumed = desk.ask(ann, notice_hours: 24)
    expect resumed.json_at("paused") == "false" and resumed.text_at("waiting_since") == since
    settle()
    expect start_for(ann) == at(5, "09:00")
  })
}

// Ann's request is paused on the 19th, and Bo's has taken the 5th past her.
fn after_bo_passes_ann() -> Scene {
  scene = after_closure()
  _ = scene.desk.choose(scene.ann, 19)
  _ = scene.desk.ask(scene.bo, notice_hours: 24)
  settle()
  expect start_for(scene.bo) == at(5, "09:00")
  scene
}

test "time goes past a paused request, to the next in line or to the public" {
  with_server(() => {
    Scene { desk, ann, bo, .. } = after_bo_passes_ann()
    _ = desk.open(3, "09:00", "09:15")
    expect start_for(bo) == at(3, "09:00") and start_for(ann) == at(19, "09:00")
    expect desk.times() == [at(5, "09:00"), at(26, "09:00")]
  })
}

test "time that opens just as someone replaces their closed time doesn't move them" {
  with_server(() => {
    Scene { desk, ann, bo, .. } = after_closure()
    statuses = simulate(only: [], () => tasks.map_index(3, i => match i {
      0 => desk.rebook(ann, at(19, "09:00")).status()
      1 => desk.open(3, "09:00", "09:15").status()
      else => desk.ask(bo, notice_hours: 24).status()
    }))

    wait(1s)
    expect statuses == [200, 200, 200]
    expect start_for(ann) == at(19, "09:00") and start_for(bo) == at(3, "09:00")
  })
}

test "a request that's resumed has its old place in the line" {
  with_server(() => {
    Scene { desk, ann, bo, .. } = after_bo_passes_ann()
    _ = desk.ask(ann, notice_hours: 24)
    settle()
    expect start_for(ann) == at(19, "09:00")

    _ = desk.open(3, "09:00", "09:15")
    expect start_for(ann) == at(3, "09:00") and start_for(bo) == at(5, "09:00")
  })
}

test "choosing the same or an earlier time leaves a request paused, and a later one ends it" {
  with_server(() => {
    Scene { desk, ann, .. } = after_closure()
    for chosen in [19, 19, 5] {
      expect desk.choose(ann, chosen).json_at("request.paused") == "true"
    }

    expect not desk.choose(ann, 19).contains("waiting_since")
    expect ann.delete("/appointment/request").status() == 404
  })
}

fn Desk.ask_even_for_later(self, citizen: TestClient, notice_hours: Int = 24) {
  expect @ask(citizen, notice_hours, later_if_closed: true).status() == 200
  settle()
}

test "an automatic move to a later time doesn't pause the request" {
  with_server(() => {
    Scene { desk, ann, closure, .. } = after_closure()
    desk.ask_even_for_later(ann)
    expect start_for(ann) == at(5, "09:00")
    expect ann.get("/appointment").json_at("request.paused") == "false"

    desk.lift(closure)
    expect start_for(ann) == at(1, "09:00")
  })
}

test "a paused request wants no time even if the appointment is closed again" {
  with_server(() => {
    (desk, ann) = (new_desk(), sign_up("ann"))
    desk.seat(ann, 5)
    _ = desk.close(at(5, "00:00"), at(6, "00:00"))

    // The 19th is too soon for her request, so she can choose it by hand. The 26th isn't.
    _ = desk.open(19, "09:00", "09:15")
    desk.ask_even_for_later(ann, notice_hours: 24 * 20)
    _ = desk.choose(ann, 19)
    _ = desk.close(at(19, "00:00"), at(20, "00:00"))
    _ = desk.open(26, "09:00", "09:15")
    expect start_for(ann) == at(19, "09:00") and desk.times() == [at(26, "09:00")]
    listed = desk.clerk.get("/offices/{desk.office}/appointments")
    expect listed.json_at("appointments.0.appointment.request.paused") == "true"

    desk.ask_even_for_later(ann, notice_hours: 24 * 20)
    expect start_for(ann) == at(26, "09:00")
  })
}
