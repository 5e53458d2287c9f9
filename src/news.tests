// What an appointment shows once it has been moved, closed or reopened.
import server/scenarios { start }
import ./scenes {
  ann_and_bo, at, has_news, Line, log_in, new_desk, news_for, sign_up, start_for, with_server,
}

with scenarios

test "each move is news, which says where its citizen last knew the appointment to be" {
  with_server(() => {
    Line { desk, ann, bo, .. } = ann_and_bo()
    expect not has_news(ann) and not has_news(bo)

    desk.open_morning(12)
    first = news_for(ann, "id")
    expect news_for(ann, "kind") == "moved" and news_for(ann, "was.start") == at(19, "09:00")
    expect news_for(ann, "was.office") == desk.office
      and news_for(ann, "was.counter") == desk.counter
    expect news_for(bo, "was.start") == at(26, "09:00") and news_for(bo, "id") != first

    start([])
    expect news_for(ann, "id") == first
    desk.open_morning(5)
    expect start_for(ann) == at(5, "09:00")
    expect news_for(ann, "id") != first and news_for(ann, "was.start") == at(19, "09:00")
    listed = desk.clerk.get("/offices/{desk.office}/appointments")
    expect listed.json_at("appointments.0.appointment") == ann.get("/appointment").body
  })
}

test "a closure is only news if it closes or reopens the appointment as a whole" {
  with_server(() => {
    (desk, citizen) = (new_desk(), if each(true, false) { sign_up("ann") } else { log_in("admin") })
    _ = desk.open(2, "09:00", "09:30")
    _ = desk.book(citizen, at(2, "09:00"), ["Ann", "Jaan"])
    first = desk.close(at(2, "09:00"), at(2, "09:15"), reason: "Burst pipe")
    closed = citizen.get("/appointment")
    expect closed.text_at("news.kind") == "closed" and closed.text_at("news.reason") == "Burst pipe"

    second = desk.close(at(2, "09:15"), at(2, "09:30"))
    desk.lift(first)
    expect citizen.get("/appointment").body == closed.body

    desk.lift(second)
    reopened = citizen.get("/appointment")
    expect reopened.text_at("news.kind") == "reopened" and not reopened.contains("reason")
    expect reopened.text_at("news.id") != closed.text_at("news.id")
    expect reopened.text_at("news.was.start") == at(2, "09:00")
  })
}

test "rebooking or canceling clears the news, and editing the request doesn't" {
  with_server(() => {
    Line { desk, ann, .. } = ann_and_bo()
    desk.open_morning(12)
    _ = desk.ask(ann)
    _ = ann.delete("/appointment/request")
    expect has_news(ann) and desk.rebook(ann, at(19, "09:00")).status() == 409 and has_news(ann)

    reply = match each(0, 1, 2) {
      0 => desk.rebook(ann, at(12, "09:00"))
      1 => desk.rebook(ann, at(26, "09:00"))
      else => {
        _ = ann.delete("/appointment")
        desk.book(ann, at(26, "09:00"))
      }
    }

    expect reply.text_at("status") == "booked" and not reply.contains("news") and not has_news(ann)
  })
}
