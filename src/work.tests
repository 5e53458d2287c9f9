import json
import tasks
import server/scenarios
import ./scenes { at, new_desk, settle, sign_up, start_for, with_server }

with scenarios

test "a cancellation is passed down the line, and only the last vacancy becomes public" {
  with_server(() => {
    (desk, ann, bo, kai) = (new_desk(), sign_up("ann"), sign_up("bo"), sign_up("kai"))
    for i, citizen in [ann, bo, kai] { desk.seat(citizen, 2 + i) }
    for citizen in [bo, kai] { _ = desk.ask(citizen) }
    _ = ann.delete("/appointment")
    settle()
    expect start_for(bo) == at(2, "09:00") and start_for(kai) == at(3, "09:00")
    expect desk.times() == [at(4, "09:00")]
  })
}

test "the longest-waiting request goes first, unless it needs more notice" {
  with_server(() => {
    (desk, ann, bo, kai) = (new_desk(), sign_up("ann"), sign_up("bo"), sign_up("kai"))
    for i, citizen in [ann, bo, kai] { desk.seat(citizen, 2 + i) }
    for citizen in [kai, bo] { _ = desk.ask(citizen) }
    (notice_hours, kai_day, bo_day) = each((21, 2, 3), (22, 3, 2))
    _ = desk.ask(kai, notice_hours)
    _ = ann.delete("/appointment")
    settle()
    expect start_for(kai) == at(kai_day, "09:00") and start_for(bo) == at(bo_day, "09:00")
  })
}

test "a household waits until there's room for all of it" {
  with_server(() => {
    (desk, ann) = (new_desk(), sign_up("ann"))
    _ = desk.open(5, "09:00", "09:30")
    _ = desk.book(ann, at(5, "09:00"), ["Ann", "Jaan"])
    _ = desk.ask(ann)
    _ = desk.open(2, "09:15", "09:30")
    expect start_for(ann) == at(5, "09:00") and desk.times() == [at(2, "09:15")]

    _ = desk.open(2, "09:30", "09:45")
    expect start_for(ann) == at(2, "09:15")

    // One more quarter is enough if it's just before the time that they have.
    _ = desk.open(2, "09:00", "09:15")
    expect start_for(ann) == at(2, "09:00")
    expect desk.times() == [at(2, "09:30"), at(5, "09:00"), at(5, "09:15")]
  })
}

test "someone who keeps trying to book can't get ahead of a standing request" {
  with_server(() => {
    (desk, ann, bo, kai) = (new_desk(), sign_up("ann"), sign_up("bo"), sign_up("kai"))
    desk.seat(ann, 2)
    desk.seat(bo, 3)
    _ = desk.ask(bo)
    statuses = simulate(only: [], () => tasks.map_index(3, i => {
      if i == 0 {
        ann.delete("/appointment").status()
      } else {
        desk.book(kai, at(2, "09:00")).status()
      }
    }))

    settle()
    expect statuses == [204, 409, 409] and start_for(bo) == at(2, "09:00")
  })
}

test "a new request takes the earliest public time at any of its offices" {
  with_server(() => {
    (tartu, narva, parnu, ann) = (new_desk(), new_desk(), new_desk(), sign_up("ann"))
    for i, desk in [parnu, narva, tartu] { _ = desk.open(2 + i, "09:00", "09:30") }
    tartu.seat(ann, 5)
    wants = json.object().put("offices", [tartu.office, narva.office]).put("notice_hours", 1)
    _ = ann.put("/appointment/request", wants.finish())
    settle()
    expect start_for(ann) == at(3, "09:00")
    expect ann.get("/appointment").text_at("office") == narva.office
  })
}

test "a request is tried again when its household gets smaller" {
  with_server(() => {
    (desk, ann) = (new_desk(), sign_up("ann"))
    _ = desk.open(2, "09:00", "09:15")
    _ = desk.open(5, "09:00", "09:30")
    _ = desk.book(ann, at(5, "09:00"), ["Ann", "Jaan"])
    _ = desk.ask(ann)
    settle()
    _ = desk.rebook(ann, at(5, "09:00"), ["Ann"])
    settle()
    expect start_for(ann) == at(2, "09:00")
  })
}

test "two cancellations at once leave the line in order" {
  with_server(() => {
    (desk, citizens) = (new_desk(), ["ann", "bo", "kai", "liis"].map(name => sign_up(name)))
    for i, citizen in citizens { desk.seat(citizen, 2 + i) }
    for citizen in [citizens[3], citizens[2]] { _ = desk.ask(citizen) }
    simulate(only: [], () => {
      expect tasks.map_index(2, i => citizens[i].delete("/appointment").status()) == [204, 204]
      settle()
    })

    scenarios.wait(1s)
    expect start_for(citizens[3]) == at(2, "09:00") and start_for(citizens[2]) == at(3, "09:00")
    expect desk.times() == [at(4, "09:00"), at(5, "09:00")]
  })
}

test "whatever fails, a chain runs to its end and is recorded once" {
  set_time_limit(5m)
  with_server(() => {
    (desk, ann, bo, kai) = (new_desk(), sign_up("ann"), sign_up("bo"), sign_up("kai"))
    for i, citizen in [ann, bo, kai] { desk.seat(citizen, 22 + i) }
    for citizen in [bo, kai] { _ = desk.ask(citizen) }
    settle()
    canceling = ann.with_header("idempotency-key", "cancel")
    reply = simulate(() => {
      sent = canceling.delete("/appointment")
      settle()
      sent
    })

    if reply.end is not :status(204) { expect canceling.delete("/appointment").status() == 204 }
    scenarios.wait(2m)  // A job that failed is tried again within a minute.
    expect start_for(bo) == at(22, "09:00") and start_for(kai) == at(23, "09:00")
    expect desk.times() == [at(24, "09:00")]
    for citizen in [bo, kai] {
      expect citizen.get("/appointment/moves").int_at("moves.size") == 1
    }
  })
}

test "a new request joins the back of the line, even after a restart with the clock set back" {
  with_server(() => {
    (desk, ann, bo, kai) = (new_desk(), sign_up("ann"), sign_up("bo"), sign_up("kai"))
    for i, citizen in [ann, bo, kai] { desk.seat(citizen, 2 + i) }
    _ = desk.ask(kai)
    scenarios.power_loss()
    scenarios.move_clock(-1h)
    scenarios.start([])
    expect desk.ask(bo).status() == 200
    _ = ann.delete("/appointment")
    scenarios.wait(3s)
    expect start_for(kai) == at(2, "09:00") and start_for(bo) == at(3, "09:00")
  })
}

test "a chain that's waiting when the clock is set back doesn't wait for it to catch up" {
  with_server(() => {
    (desk, ann, bo) = (new_desk(), sign_up("ann"), sign_up("bo"))
    for i, citizen in [ann, bo] { desk.seat(citizen, 2 + i) }
    _ = desk.ask(bo)
    settle()
    _ = ann.delete("/appointment")
    scenarios.power_loss()
    scenarios.move_clock(-1h)
    scenarios.start([])
    scenarios.wait(3s)
    expect start_for(bo) == at(2, "09:00")
  })
}
