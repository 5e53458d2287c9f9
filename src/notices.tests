// What's mailed when the relay works.
import server/scenarios { checkpoint, move_clock, start, wait }
import ./scenes {
  acknowledge, ann_and_bo, ann_and_bo_with_contacts, anns_address, at, confirm_address, Desk,
  give_address, has_news, last_code_to, Line, mails_to, news_for, notices_to, send_code, start_for,
  texts, with_mail, with_relay, with_server,
}

with scenarios

fn Desk.open_and_mail(self, day: Int) {
  @open_morning(day)
  wait(1s)
}

test "a move is mailed to a confirmed address, and clerks have the phone number of someone without" {
  with_mail(() => {
    (Line { desk, ann, bo, .. }, since) = (ann_and_bo_with_contacts(), checkpoint())
    desk.open_and_mail(12)
    expect start_for(ann) == at(12, "09:00") and news_for(ann, "mail") == "sent"
    expect start_for(bo) == at(19, "09:00") and news_for(bo, "mail") == "none"
    expect notices_to(anns_address).map(text => text.lines().join("\n")) == [
      """
        Your appointment has been moved.

        When: Friday 12 March 2027 at 09:00, Estonian time
        Office: Tartu
        Counter: 1

        Please come at the new time.

        It used to be:
        When: Friday 19 March 2027 at 09:00, Estonian time
        Office: Tartu
        Counter: 1
        """,
    ]

    unseen = desk.unseen()
    expect texts(unseen, "appointments", "appointment.news.mail") == ["sent", "none"]
    expect unseen.text_at("appointments.0.contact.email") == anns_address
    expect unseen.text_at("appointments.1.contact.phone") == "5550 0102"

    _ = ann.put("/me/contact", `{"email":"ann@example.com","phone":"1"}`)
    wait(1h)
    expect since.outgoing_calls("MAIL").size == 1 and news_for(ann, "mail") == "sent"
    expect since.places_reached("Little Mari").is_empty()
    expect since.places_reached(anns_address) == [:mail(anns_address)]
  })
}

test "a closing and a reopening are each mailed once" {
  with_mail(() => {
    Line { desk, ann, bo, .. } = ann_and_bo_with_contacts()
    first = desk.close(at(19, "00:00"), at(20, "00:00"), reason: "Burst pipe")
    wait(1s)
    closed = ann.get("/appointment")
    expect closed.text_at("news.kind") == "closed" and closed.text_at("news.reason") == "Burst pipe"
    expect notices_to(anns_address) is [text]
      and text.contains("is closed")
      and text.contains("Burst pipe")
      and text.contains("19 March")
      and not text.contains("used to be")

    second = desk.close(at(19, "00:00"), at(20, "00:00"))
    desk.lift(first)
    wait(1m)
    expect ann.get("/appointment").body == closed.body and notices_to(anns_address).size == 1
    expect not has_news(bo)

    desk.lift(second)
    wait(1s)
    expect news_for(ann, "kind") == "reopened" and not has_news(bo)
    expect notices_to(anns_address) is [_, text]
      and text.contains("reopened")
      and not text.contains("Reason")
  })
}

test "news is mailed once its address is confirmed, and a replaced address gets nothing more" {
  with_mail(() => {
    Line { desk, bo, .. } = ann_and_bo_with_contacts()
    (first, second) = ("bo@example.com", "bo2@example.com")
    desk.open_and_mail(12)
    _ = give_address(bo, first)
    expect send_code(bo, "0").status() == 400
    wait(1m)
    expect mails_to(first).size == 1 and notices_to(first).is_empty()
    expect send_code(bo, last_code_to(first)).json_at("confirmed") == "true"
    wait(1s)
    expect notices_to(first) is [text] and text.contains("19 March")

    _ = give_address(bo, second)
    desk.open_and_mail(5)
    wait(1m)
    expect start_for(bo) == at(12, "09:00") and news_for(bo, "mail") == "none"
    expect mails_to(first).size == 2
      and mails_to(second).size == 1
      and notices_to(second).is_empty()
  })
}

test "news that still stands is mailed again to a new address, unless it has been acknowledged" {
  with_mail(() => {
    Line { desk, ann, .. } = ann_and_bo_with_contacts()
    desk.open_and_mail(12)
    is_seen = each(true, false)
    if is_seen { _ = acknowledge(ann, news_for(ann, "id")) }
    confirm_address(ann, "new@example.com")
    wait(1s)
    expect notices_to("new@example.com").size == if is_seen { 0 } else { 1 }
    expect notices_to(anns_address).size == 1
  })
}

test "without a relay there's still news" {
  with_server(() => {
    Line { desk, ann, .. } = ann_and_bo()
    desk.open_and_mail(12)
    expect news_for(ann, "mail") == "none"
    expect desk.rebook(ann, at(26, "09:00")).status() == 200 and not has_news(ann)
  })
}

// Ann has had a notice for 12 March, and two minutes later she has been moved twice more.
fn after_a_run_of_moves() -> Line {
  line = ann_and_bo_with_contacts()
  for day in [12, 5, 1] {
    line.desk.open_and_mail(day)
    if day != 1 { wait(1m) }
  }

  expect notices_to(anns_address).size == 1 and news_for(line.ann, "mail") == "waiting"
  line
}

test "a run of moves makes one more notice, ten minutes after the first" {
  with_relay([], () => {
    since = checkpoint()
    Line { ann, .. } = after_a_run_of_moves()
    if each(true, false) { start([]) }
    wait(30m, jumps: 400)
    [_code, first, second] = since.outgoing_calls("MAIL") else panic("there should be two notices")
    expect 600_000 <= second.at - first.at <= 660_000
    expect second.body.contains(" 1 March") and not second.body.contains("5 March")
    expect news_for(ann, "mail") == "sent"
  })
}

test "news that's cleared while it waits isn't mailed" {
  with_relay([], () => {
    Line { desk, ann, .. } = after_a_run_of_moves()
    reply = match each("acknowledge", "cancel", "rebook", "leave", "remove the address") {
      "acknowledge" => acknowledge(ann, news_for(ann, "id"))
      "cancel" => ann.delete("/appointment")
      "rebook" => desk.rebook(ann, at(26, "09:00"))
      "leave" => ann.delete("/me")
      else => ann.put("/me/contact", `{}`)
    }

    wait(30m)
    expect reply.status() < 300 and notices_to(anns_address).size == 1
  })
}

test "the gap is a citizen's own, whatever their address" {
  with_relay([], () => {
    Line { ann, bo, .. } = after_a_run_of_moves()
    _ = ann.put("/me/contact", `{}`)
    confirm_address(ann, "new@example.com")
    confirm_address(bo, "bo@example.com")
    wait(7m)
    expect notices_to("new@example.com").is_empty() and notices_to("bo@example.com").size == 1
    wait(2m)
    expect notices_to("new@example.com").size == 1
  })
}

test "a notice doesn't wait for a clock that was set back to catch up" {
  with_relay(["MAIL_GAP=30"], () => {
    Line { desk, .. } = ann_and_bo_with_contacts()
    desk.open_and_mail(12)
    move_clock(-1h)
    wait(3s)
    desk.open_and_mail(5)
    expect notices_to(anns_address).size == 1
    wait(1m)
    expect notices_to(anns_address).size == 2
  })
}
