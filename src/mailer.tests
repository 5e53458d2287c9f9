// What becomes of notices when the relay or the server fails.
import server/scenarios {
  becomes_true, Behavior, checkpoint, kill, move_clock, set_peer, set_peer_behavior, start, wait,
}
import ./scenes {
  ann_and_bo_with_contacts, anns_address, at, confirm_address, give_address, has_news, Line,
  new_desk, news_for, notices_to, relay_setting, sign_up, start_for, with_mail, with_relay,
}

with scenarios

// The day of March in each notice that has reached the relay for Ann.
fn anns_days() -> List<Int> {
  notices_to(anns_address).map(text => text.words().filter_map(word => word.to_int())[0])
}

fn answer_for_ann(status: Int) {
  set_peer_behavior("smtp", Behavior { response: :status(status), path: anns_address })
}

test "a notice outlasts a dead relay and a crash, and the matching doesn't wait for it" {
  with_mail(() => {
    Line { desk, ann, bo, .. } = ann_and_bo_with_contacts()
    set_peer("smtp", each(:down, :stall, :drop, :status(451)))
    desk.open_morning(12)
    expect start_for(ann) == at(12, "09:00") and start_for(bo) == at(19, "09:00")
    wait(each(1s, 96h), jumps: 20)
    expect news_for(ann, "mail") == "waiting"

    kill()
    since = checkpoint()
    start([])
    set_peer("smtp", :ok)
    expect becomes_true(5m, () => news_for(ann, "mail") == "sent")
    expect since.outgoing_calls("MAIL {anns_address}").any(call => call.contains("12 March"))
  })
}

test "a notice waits while the server has no relay, and goes once it has one again" {
  with_relay([], () => {
    (desk, ann) = (new_desk(), sign_up("ann"))
    desk.seat(ann, 19)
    confirm_address(ann, anns_address)
    start(["SMTP="])
    expect give_address(ann, "new@example.com").text_at("error") == "no_mail"
    _ = desk.close(at(19, "00:00"), at(20, "00:00"))
    wait(1h)
    expect ann.get("/me/contact").body == `{"email":"ann@example.com","confirmed":true}`
    expect news_for(ann, "mail") == "waiting" and anns_days().is_empty()

    start([relay_setting()])
    wait(1h)
    expect news_for(ann, "mail") == "sent" and anns_days() == [19]
  })
}

test "a relay that hangs or hangs up is tried again at least every five minutes" {
  with_mail(() => {
    (Line { desk, .. }, since) = (ann_and_bo_with_contacts(), checkpoint())
    set_peer("smtp", each(:stall, :drop))
    desk.open_morning(12)
    for _ in 0..6 { wait(10m) }
    tries = since.outgoing_calls("MAIL").map(call => call.at)
    expect tries.size > 12 and every i in 1..tries.size { tries[i] - tries[i - 1] <= 300_000 }
  })
}

test "one bad address holds up nobody else" {
  with_mail(() => {
    Line { desk, bo, .. } = ann_and_bo_with_contacts()
    confirm_address(bo, "bo@example.com")
    answer_for_ann(each(421, 451, 550))
    for i, day in [12, 5, 1] {
      desk.open_morning(day)
      wait(1s)
      expect notices_to("bo@example.com").size == i + 1 and anns_days().is_empty()
      wait(3m)
    }
  })
}

test "new news or a new address doesn't wait for the next try of a notice that failed" {
  with_mail(() => {
    Line { desk, ann, .. } = ann_and_bo_with_contacts()
    set_peer("smtp", :status(451))
    desk.open_morning(12)
    wait(130s)
    set_peer("smtp", :ok)
    is_moved = each(true, false)
    if is_moved { desk.open_morning(5) } else { confirm_address(ann, "new@example.com") }
    wait(1s)
    expect news_for(ann, "mail") == "sent"
    wait(5m)
    expect anns_days() == if is_moved { [5] } else { [] }
  })
}

test "a notice that's refused for good has failed, and later news is still mailed" {
  with_mail(() => {
    Line { desk, ann, .. } = ann_and_bo_with_contacts()
    set_peer("smtp", :status(each(550, 554)))
    desk.open_morning(12)
    wait(1s)
    set_peer("smtp", :ok)
    wait(10m)
    expect desk.unseen().text_at("appointments.0.appointment.news.mail") == "failed"

    desk.open_morning(5)
    wait(1s)
    expect news_for(ann, "mail") == "sent" and anns_days() == [5]
  })
}

test "a notice has failed once its appointment ends, even a closed one" {
  with_mail(() => {
    (desk, ann) = (new_desk(), sign_up("ann"))
    confirm_address(ann, anns_address)
    _ = desk.open(1, "11:15", "11:30")
    _ = desk.book(ann, at(1, "11:15"))
    set_peer("smtp", :down)
    _ = desk.close(at(1, "11:15"), at(1, "11:30"))
    wait(29m)
    expect news_for(ann, "mail") == "waiting"

    move_clock(1m)
    expect news_for(ann, "mail") == "failed"
    set_peer("smtp", :ok)
    wait(10m)
    expect news_for(ann, "mail") == "failed" and anns_days().is_empty()
  })
}

test "while a slow relay confirms one notice, the next waits, and the first isn't repeated" {
  with_mail(() => {
    Line { desk, ann, .. } = ann_and_bo_with_contacts()
    is_second_try = each(true, false)
    set_peer("smtp", if is_second_try { :status(451) } else { :slow(2m) })
    desk.open_morning(12)
    wait(100ms)
    if is_second_try { set_peer("smtp", :slow(2m)) }
    wait(5s)
    set_peer("smtp", :ok)
    for day in [5, 1] { desk.open_morning(day) }
    wait(1m)
    expect anns_days() == [12] and news_for(ann, "mail") == "waiting"
    wait(1m)
    expect anns_days() == [12, 1] and news_for(ann, "mail") == "sent"
  })
}

test "a notice to an address that has been replaced meanwhile doesn't count for the new one" {
  with_mail(() => {
    Line { desk, ann, .. } = ann_and_bo_with_contacts()
    set_peer("smtp", :slow(30s))
    desk.open_morning(12)
    wait(1s)
    set_peer("smtp", :ok)
    confirm_address(ann, "new@example.com")
    wait(1m)
    expect notices_to("new@example.com").size == 1 and news_for(ann, "mail") == "sent"
  })
}

test "whatever fails, the latest news is mailed, and nothing older after it" {
  set_time_limit(5m)
  with_mail(() => {
    Line { desk, ann, .. } = ann_and_bo_with_contacts()
    simulate(() => {
      for day in [12, 5] {
        _ = desk.open(day, "09:00", "09:15")
        wait(1s)
      }
    })

    wait(6m, jumps: 20)
    days = anns_days()
    expect days.reversed().is_sorted()  // She's only moved to earlier days.
    expect at(days.last() else 19, "09:00") == start_for(ann)
    if has_news(ann) { expect news_for(ann, "mail") == "sent" }
  })
}
