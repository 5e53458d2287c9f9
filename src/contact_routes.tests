import json
import tasks
import server/scenarios { checkpoint, count_files_containing, move_clock, set_peer, start, wait }
import ./scenes {
  ann_and_bo, anns_address, confirm_address, give_address, last_code_to, Line, mails_to, send_code,
  sign_up, with_mail, with_server,
}

with scenarios

test "without a relay, a phone number is accepted and an address isn't" {
  with_server(() => {
    ann = sign_up("ann")
    expect ann.get("/me/contact").body == `{"confirmed":false}`
    saved = ann.put("/me/contact", `{"phone":"+372 5550 0101"}`)
    expect saved.body == `{"phone":"+372 5550 0101","confirmed":false}`

    refused = ann.put("/me/contact", `{"email":"ann@example.com","phone":"1"}`)
    expect refused.status() == 409 and refused.text_at("error") == "no_mail"
    expect ann.get("/me/contact").body == saved.body
    expect ann.put("/me/contact", `{}`).body == `{"confirmed":false}`
  })
}

test "a phone number may have 30 characters" {
  with_server(() => {
    (size, status) = each((30, 200), (31, 400))
    body = json.object().put("phone", "õ".repeat(size)).finish()
    expect sign_up("ann").put("/me/contact", body).status() == status
  })
}

test "clerks see the details, which outlast an appointment and go with the account" {
  with_server(() => {
    Line { desk, ann, bo, .. } = ann_and_bo()
    saved = bo.put("/me/contact", `{"phone":"5550 0102"}`)
    listed = desk.clerk.get("/offices/{desk.office}/appointments")
    expect listed.json_at("appointments.0.contact") == `{"confirmed":false}`
    expect listed.json_at("appointments.1.contact") == saved.body
    expect not ann.get("/me/contact").contains("5550")

    _ = bo.delete("/appointment")
    expect bo.get("/me/contact").body == saved.body

    // What's removed may stay in the store's files for a day.
    is_leaving = each(true, false)
    if is_leaving { expect bo.delete("/me").status() == 204 }
    wait(26h)
    expect (count_files_containing("5550 0102") == 0) == is_leaving
  })
}

test "an address is confirmed by the code that it's mailed, and stays so until it's replaced" {
  with_mail(() => {
    (ann, since) = (sign_up("ann"), checkpoint())
    expect give_address(ann, anns_address).body == `{"email":"ann@example.com","confirmed":false}`
    code = last_code_to(anns_address)
    expect send_code(ann, "wrong").status() == 400
    expect send_code(ann, code).body == `{"email":"ann@example.com","confirmed":true}`
    expect since.places_reached(code) == [:mail(anns_address)]

    with_phone = ann.put("/me/contact", `{"email":"ann@example.com","phone":"1"}`)
    expect with_phone.json_at("confirmed") == "true"
    expect ann.put("/me/contact", `{"phone":"1"}`).body == `{"phone":"1","confirmed":false}`
    expect send_code(ann, code).status() == 400 and mails_to(anns_address).size == 1
    expect give_address(ann, anns_address).json_at("confirmed") == "false"
      and mails_to(anns_address).size == 2
  })
}

test "what isn't one address is refused" {
  with_mail(() => {
    bad = each(
      "",
      "ann",
      "ann@",
      "a@example.com, b@example.com",
      "a@example.com\r\nBcc: b@example.com",
    )
    expect give_address(sign_up("ann"), bad).status() == 400
  })
}

test "a code confirms only its own address for its own account, though accounts may share one" {
  with_mail(() => {
    (ann, bo) = (sign_up("ann"), sign_up("bo"))
    _ = give_address(ann, anns_address)
    first = last_code_to(anns_address)
    _ = give_address(bo, anns_address)
    expect send_code(bo, first).status() == 400
    expect send_code(bo, last_code_to(anns_address)).status() == 200

    _ = give_address(ann, each(anns_address, "other@example.com"))
    expect send_code(ann, first).status() == 400
    confirm_address(ann, anns_address)
    expect bo.get("/me/contact").json_at("confirmed") == "true"
  })
}

test "a code lasts an hour" {
  with_mail(() => {
    ann = sign_up("ann")
    _ = give_address(ann, anns_address)
    (age, status) = each((59m, 200), (1h, 400))
    move_clock(age)
    expect send_code(ann, last_code_to(anns_address)).status() == status
  })
}

test "a code lasts five wrong tries, even if they come at once or before a restart" {
  with_mail(() => {
    ann = sign_up("ann")
    _ = give_address(ann, anns_address)
    (tries, status) = each((4, 200), (5, 400))
    expect tasks.map_index(tries, i => send_code(ann, "{i}").status()).all(one => one == 400)
    start([])
    expect send_code(ann, last_code_to(anns_address)).status() == status
    confirm_address(ann, "other@example.com")
  })
}

test "an account gets five codes in any hour, whatever else it does" {
  with_mail(() => {
    ann = sign_up("ann")
    confirm_address(ann, anns_address)
    move_clock(30m)

    // It's confirmed, so this needs no code.
    expect give_address(ann, anns_address).status() == 200
    statuses = tasks.map_index(6, i => give_address(ann, "ann{i}@example.com").status())
    expect statuses.sorted() == [200, 200, 200, 200, 429, 429]

    emptied = ann.put("/me/contact", `{}`)
    start([])
    expect ann.put("/me/contact", `{"email":"ann@example.com","phone":"1"}`).status() == 429
    expect ann.get("/me/contact").body == emptied.body and mails_to(anns_address).size == 1
    expect give_address(sign_up("bo"), anns_address).status() == 200

    move_clock(30m)
    expect give_address(ann, anns_address).status() == 200
      and give_address(ann, anns_address).status() == 429
  })
}

test "a code waits for the relay, unless its address is given up meanwhile" {
  with_mail(() => {
    ann = sign_up("ann")
    set_peer("smtp", :down)
    expect give_address(ann, anns_address).status() == 200
    then = each("nothing", "replace", "remove", "leave")
    if then == "replace" { _ = give_address(ann, "other@example.com") }
    if then == "remove" { _ = ann.put("/me/contact", `{}`) }
    if then == "leave" { _ = ann.delete("/me") }
    start([])
    set_peer("smtp", :ok)
    wait(2m)
    expect mails_to(anns_address).size == if then == "nothing" { 1 } else { 0 }
    expect mails_to("other@example.com").size == if then == "replace" { 1 } else { 0 }
  })
}
