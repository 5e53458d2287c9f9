// What becomes of a request when its citizen replaces a closed appointment by hand.
import server/scenarios { day, move_clock, Reply, start, TestClient, wait }
import ./scenes { at, Desk, new_desk, settle, sign_up, start_for, with_server }

with scenarios

data Scene { desk: Desk, ann: TestClient, bo: TestClient, since: Text, closure: Reply }

// It's January. Ann has a request, and her 1 March is closed. Bo has the 26th, and the 5th and the
// 19th are free.
fn after_closure() -> Scene {
  move_clock(day * -50)
  wait(2s)  // Jobs take this long to notice.
  (desk, ann, bo) = (new_desk(), sign_up("ann"), sign_up("bo"))
  for free in [5, 19] { _ = desk.open(free, "09:00", "09:15") }
  desk.seat(ann, 1)
  since = desk.ask(ann, notice_hours: 24).text_at("waiting_since")
  desk.seat(bo, 26)
  closure = desk.close(at(1, "00:00"), at(2, "00:00"))
  expect start_for(ann) == at(1, "09:00") and ann.get("/appointment").text_at("status") == "closed"
  Scene { desk, ann, bo, since, closure }
}

fn Desk.choose(self, citizen: TestClient, day_of_march: Int) -> Reply {
  reply = @rebook(citizen, at(day_of_march, "09:00"))
  expect reply.status() == 200
  settle()
  reply
}

test "someone who replaces a closed time with a later one stays there until they ask again" {
  with_server(() => {
    Scene { desk, ann, since, .. } = after_closure()
    rebooked = desk.choose(ann, 19)
    expect start_for(ann) == at(19, "09:00")
    expect rebooked.json_at("request.paused") == "true"
    expect rebooked.text_at("request.waiting_since") == since

    start([])
    settle()
    expect start_for(ann) == at(19, "09:00") and desk.times() == [at(5, "09:00")]
    expect ann.get("/appointment/moves").int_at("moves.size") == 0

    resumed = desk.ask(ann, notice_hours: 24)
    expect resumed.json_at("paused") == "false" and resumed.text_at("waiting_since") == since
    settle()
    expect start_for(ann) == at(5, "09:00")
  })
}
