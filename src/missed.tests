// Someone is moved to an earlier time, which passes before they've heard of it.
import server/scenarios { move_clock, Reply, set_peer, TestClient, wait }
import ./scenes {
  acknowledge, ann_alone, anns_address, at, confirm_address, Desk, has_news, new_desk, news_for,
  notices_to, sign_up, skip_to, start_for, status_for, texts, time_until, with_relay,
}

with scenarios

// Ann is moved from 19 March to 12:15 on the 1st, while the relay is down.
fn with_unheard_move(scene: fn(Desk, TestClient)) {
  with_relay([], () => {
    (desk, ann) = ann_alone()
    set_peer("smtp", :down)
    _ = desk.open(1, "12:15", "12:30")
    expect start_for(ann) == at(1, "12:15")
    scene(desk, ann)
  })
}

test "a missed move is still mailed, and its notice doesn't ask anyone to come" {
  with_unheard_move((_, ann) => {
    skip_to(1, "12:45")
    expect news_for(ann, "mail") == "waiting"
    skip_to(1, "13:00")
    set_peer("smtp", :ok)
    wait(5m)
    expect news_for(ann, "mail") == "sent"
    expect notices_to(anns_address).map(text => text.lines().join("\n")) == [
      """
        Your appointment has been moved.

        When: Monday 1 March 2027 at 12:15, Estonian time
        Office: Tartu
        Counter: 1

        This time has passed. Please book another if you weren't seen.

        It used to be:
        When: Friday 19 March 2027 at 09:00, Estonian time
        Office: Tartu
        Counter: 1
        """,
    ]
  })
}

test "a missed move is shown until a day after the time that its citizen knew" {
  with_unheard_move((desk, ann) => {
    if each(true, false) { set_peer("smtp", :ok) }
    skip_to(1, "13:00")
    skip_to(20, "08:15")
    shown = ann.get("/appointment")
    expect shown.status() == 200 and shown.text_at("status") == "past"
    expect texts(shown, "people", "name") == ["Mari"]
    expect shown.text_at("news.was.start") == at(19, "09:00")
    expect desk.unseen().json_at("appointments.0.appointment") == shown.body

    skip_to(20, "11:15")
    expect ann.get("/appointment").status() == 404
    expect desk.unseen().int_at("appointments.size") == 0
    chain = desk.clerk.get("/chains").text_at("chains.0.id")
    expect texts(desk.clerk.get("/chains/{chain}"), "moves", "to.start") == [at(1, "12:15")]
  })
}

test "a missed move is listed as past, under its real day, and takes no new request" {
  with_unheard_move((desk, ann) => {
    skip_to(5, "13:00")
    for (query, count) in [
      ("day=2027-03-01", 1),
      ("status=past", 1),
      ("day=2027-03-19", 0),
      ("status=booked", 0),
    ] {
      listed = desk.clerk.get("/offices/{desk.office}/appointments?{query}")
      expect listed.int_at("appointments.size") == count
    }

    refused = desk.ask(ann, notice_hours: 1)
    expect refused.status() == 409 and refused.text_at("error") == "past"
  })
}

test "a missed move that has been acknowledged is forgotten as usual" {
  with_unheard_move((desk, ann) => {
    id = news_for(ann, "id")
    if each(true, false) {
      expect acknowledge(ann, id).status() == 200
      skip_to(2, "14:30")
    } else {
      skip_to(5, "10:10")
      citizen = desk.unseen().text_at("appointments.0.citizen")
      expect desk.acknowledge_for(citizen, id).status() == 200
      skip_to(5, "12:10")
    }

    expect ann.get("/appointment").status() == 404
  })
}

test "after a missed move, its citizen can book another" {
  with_unheard_move((desk, ann) => {
    skip_to(5, "10:00")
    booked = desk.book(ann, at(19, "09:00"))
    expect booked.status() == 201 and not booked.contains("news")
  })
}

test "the notice of a missed move waits until the time that its citizen knew has ended" {
  with_unheard_move((_, ann) => {
    skip_to(19, "09:00")
    expect news_for(ann, "mail") == "waiting"
    skip_to(19, "09:15")
    expect news_for(ann, "mail") == "failed"
    set_peer("smtp", :ok)
    wait(5m)
    expect notices_to(anns_address).is_empty()
  })
}

type Companions = Int where 0 <= it <= 3
type Event = move | close | lift | acknowledge

test "whatever its citizen has missed, it's mailed and shown until they'd have come" (
  companions: Companions,
  events: [Event; 4],
) {
  set_time_limit(120s)
  with_relay([], () => {
    (desk, ann) = (new_desk(), sign_up("ann"))
    end = ["09:15", "09:30", "09:45", "10:00"][companions]
    _ = desk.open(19, "09:00", end)
    _ = desk.book(ann, at(19, "09:00"), List<Text>.filled(companions + 1, "Mari"))
    confirm_address(ann, anns_address)
    _ = desk.ask(ann)
    set_peer("smtp", :down, optional: true)

    var day = 19, known_day = 19, closures = List<Reply>()
    for i, event in events {
      match event {
        :move => {
          day = [15, 11, 8, 4][i]
          _ = desk.open(day, "09:00", end)
        }
        :close => closures.push(desk.close(at(day, "09:00"), at(day, "09:15")))
        :lift => if closures.pop() is some(closure) { desk.lift(closure) }
        :acknowledge => if has_news(ann) {
          expect acknowledge(ann, news_for(ann, "id")).status() == 200
          known_day = day
        }
      }
    }

    expect start_for(ann) == at(day, "09:00")
    (is_unaware, is_closed) = (has_news(ann), status_for(ann) == "closed")
    move_clock(time_until(known_day, end) - 3m)
    wait(3s)
    set_peer("smtp", :ok, optional: true)
    wait(2m)
    notices = notices_to(anns_address)
    expect notices.size == if is_unaware { 1 } else { 0 }
    for text in notices {
      expect text.contains("has passed") == (day < known_day)
      expect day == known_day or not (text.contains("come") or text.contains("go ahead"))
    }

    move_clock(time_until(known_day + 1, end) - 1m)
    wait(3s)
    expect ann.get("/appointment").status() == 200
    expect desk.unseen().int_at("appointments.size") == notices.size
    skip_to(known_day + 1, "11:00")
    expect ann.get("/appointment").status() == if is_closed { 200 } else { 404 }
  })
}
