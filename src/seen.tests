import json
import tasks
import server/scenarios { Reply, TestClient, wait }
import ./scenes {
  acknowledge, ann_and_bo, at, Desk, has_news, Line, news_for, sign_up, start_for, texts,
  with_server,
}

with scenarios

fn is_paused(citizen: TestClient) -> Bool {
  citizen.get("/appointment").json_at("request.paused") == "true"
}

const first_name = "appointment.people.0.name"

test "a clerk lists those who have news, and acknowledges it for someone they've phoned" {
  with_server(() => {
    Line { desk, ann, bo, .. } = ann_and_bo()
    expect desk.unseen().int_at("appointments.size") == 0
    desk.open_morning(12)
    expect texts(desk.unseen(), "appointments", first_name) == ["Little Mari", "Bo"]

    (bos_id, bos_news) = (desk.unseen().text_at("appointments.1.citizen"), news_for(bo, "id"))
    for citizen in [ann, bo] {
      expect Desk { ..desk, clerk: citizen }.acknowledge_for(bos_id, bos_news).status() == 403
    }

    with_keep = json.object().put("id", bos_news).put("keep", each(true, false)).finish()
    expect desk.clerk.post("/citizens/{bos_id}/seen", with_keep).status() == 400
    expect desk.acknowledge_for("nobody", bos_news).status() == 404
    expect desk.acknowledge_for(bos_id, news_for(ann, "id")).text_at("error") == "outdated"

    reply = desk.acknowledge_for(bos_id, bos_news)
    expect reply.status() == 200 and reply.body == bo.get("/appointment").body
    expect texts(desk.unseen(), "appointments", first_name) == ["Little Mari"] and not is_paused(bo)
    everyone = desk.clerk.get("/offices/{desk.office}/appointments?unseen=false")
    expect everyone.int_at("appointments.size") == 2
  })
}

test "only the current news can be acknowledged, and later news starts from there" {
  with_server(() => {
    Line { desk, ann, .. } = ann_and_bo()
    desk.open_morning(12)
    first = news_for(ann, "id")
    desk.open_morning(5)
    second = news_for(ann, "id")
    refused = acknowledge(ann, first, keep: true)
    expect refused.status() == 409 and refused.text_at("error") == "outdated"
    expect not is_paused(ann) and news_for(ann, "id") == second

    expect acknowledge(ann, second).status() == 200 and not has_news(ann) and not is_paused(ann)
    expect acknowledge(ann, second, keep: true).status() == 409 and not is_paused(ann)
    expect acknowledge(sign_up("kai"), second).status() == 404

    desk.open_morning(1)
    expect start_for(ann) == at(1, "09:00") and news_for(ann, "was.start") == at(5, "09:00")
  })
}

test "keeping a time pauses the request, which is resumed in its old place" {
  with_server(() => {
    Line { desk, ann, bo, anns_since } = ann_and_bo()
    desk.open_morning(12)
    kept = acknowledge(ann, news_for(ann, "id"), keep: true)
    expect not kept.contains("news") and kept.json_at("request.paused") == "true"
    expect kept.text_at("request.waiting_since") == anns_since

    desk.open_morning(5)
    expect start_for(bo) == at(5, "09:00")
      and start_for(ann) == at(12, "09:00")
      and not has_news(ann)

    _ = desk.ask(ann, notice_hours: 24)
    desk.open_morning(1)
    expect start_for(ann) == at(1, "09:00") and start_for(bo) == at(5, "09:00")
  })
}

test "someone who keeps a time just as another opens has the time that they were shown, or news" {
  with_server(() => {
    Line { desk, ann, .. } = ann_and_bo()
    desk.open_morning(12)
    (id, delay) = (news_for(ann, "id"), each(0ms, 1ms, 20ms))
    statuses = simulate(only: [], () => tasks.map_index(2, i => {
      if i == 0 { return desk.open(5, "09:00", "09:15").status() }
      wait(delay)
      acknowledge(ann, id, keep: true).status()
    }))

    wait(1s)
    is_kept = statuses == [200, 200]
    expect is_kept or statuses == [200, 409]
    expect start_for(ann) == at(if is_kept { 12 } else { 5 }, "09:00")
    expect is_paused(ann) == is_kept and has_news(ann) != is_kept
  })
}
