// Someone is moved to an earlier time, which passes before they've heard of it.
import json
import server/scenarios { Reply, set_peer, TestClient, wait }
import ./scenes {
  acknowledge, ann_alone, anns_address, at, Desk, news_for, notices_to, skip_to, start_for, texts,
  with_relay,
}

with scenarios

// Ann is moved from 19 March to 12:15 on the 1st, while the relay is down.
fn with_unheard_move(scene: fn(Desk, TestClient)) {
  with_relay([], () => {
    (desk, ann) = ann_alone()
    set_peer("smtp", :down)
    _ = desk.open(1, "12:15", "12:30")
    expect start_for(ann) == at(1, "12:15")
    scene(desk, ann)
  })
}

fn Desk.unseen(self) -> Reply { @clerk.get("/offices/{@office}/appointments?unseen=true") }

test "a missed move is still mailed, and its notice doesn't ask anyone to come" {
  with_unheard_move((_, ann) => {
    skip_to(1, "12:45")
    expect news_for(ann, "mail") == "waiting"
    skip_to(1, "13:00")
    set_peer("smtp", :ok)
    wait(5m)
    expect news_for(ann, "mail") == "sent"
    expect notices_to(anns_address).map(text => text.lines().join("\n")) == [
      """
        Your appointment has been moved.

        When: Monday 1 March 2027 at 12:15, Estonian time
        Office: Tartu
        Counter: 1

        This time has passed. Please book another if you weren't seen.

        It used to be:
        When: Friday 19 March 2027 at 09:00, Estonian time
        Office: Tartu
        Counter: 1
        """,
    ]
  })
}

test "a missed move is shown until a day after the time that its citizen knew" {
  with_unheard_move((desk, ann) => {
    if each(true, false) { set_peer("smtp", :ok) }
    skip_to(1, "13:00")
    skip_to(20, "08:15")
    shown = ann.get("/appointment")
    expect shown.status() == 200 and shown.text_at("status") == "past"
    expect texts(shown, "people", "name") == ["Mari"]
    expect shown.text_at("news.was.start") == at(19, "09:00")
    expect desk.unseen().json_at("appointments.0.appointment") == shown.body

    skip_to(20, "11:15")
    expect ann.get("/appointment").status() == 404
    expect desk.unseen().int_at("appointments.size") == 0
    chain = desk.clerk.get("/chains").text_at("chains.0.id")
    expect texts(desk.clerk.get("/chains/{chain}"), "moves", "to.start") == [at(1, "12:15")]
  })
}

test "a missed move that has been acknowledged is forgotten as usual" {
  with_unheard_move((desk, ann) => {
    id = news_for(ann, "id")
    if each(true, false) {
      expect acknowledge(ann, id).status() == 200
      skip_to(2, "14:30")
    } else {
      skip_to(5, "10:10")
      citizen = desk.unseen().text_at("appointments.0.citizen")
      told = desk.clerk.post("/citizens/{citizen}/seen", json.object().put("id", id).finish())
      expect told.status() == 200
      skip_to(5, "12:10")
    }

    expect ann.get("/appointment").status() == 404
  })
}

test "after a missed move, its citizen can book another" {
  with_unheard_move((desk, ann) => {
    skip_to(5, "10:00")
    booked = desk.book(ann, at(19, "09:00"))
    expect booked.status() == 201 and not booked.contains("news")
  })
}

test "the notice of a missed move waits until the time that its citizen knew has ended" {
  with_unheard_move((_, ann) => {
    skip_to(19, "09:00")
    expect news_for(ann, "mail") == "waiting"
    skip_to(19, "09:15")
    expect news_for(ann, "mail") == "failed"
    set_peer("smtp", :ok)
    wait(5m)
    expect notices_to(anns_address).is_empty()
  })
}
