import json
import server/scenarios { count_files_containing, wait }
import ./scenes { ann_and_bo, Line, sign_up, with_server }

with scenarios

test "without a relay, a phone number is accepted and an address isn't" {
  with_server(() => {
    ann = sign_up("ann")
    expect ann.get("/me/contact").body == `{"confirmed":false}`
    saved = ann.put("/me/contact", `{"phone":"+372 5550 0101"}`)
    expect saved.body == `{"phone":"+372 5550 0101","confirmed":false}`

    refused = ann.put("/me/contact", `{"email":"ann@example.com","phone":"1"}`)
    expect refused.status() == 409 and refused.text_at("error") == "no_mail"
    expect ann.get("/me/contact").body == saved.body
    expect ann.put("/me/contact", `{}`).body == `{"confirmed":false}`
  })
}

test "a phone number may have 30 characters" {
  with_server(() => {
    (size, status) = each((30, 200), (31, 400))
    body = json.object().put("phone", "õ".repeat(size)).finish()
    expect sign_up("ann").put("/me/contact", body).status() == status
  })
}

test "clerks see the details, which outlast an appointment and go with the account" {
  with_server(() => {
    Line { desk, ann, bo, .. } = ann_and_bo()
    saved = bo.put("/me/contact", `{"phone":"5550 0102"}`)
    listed = desk.clerk.get("/offices/{desk.office}/appointments")
    expect listed.json_at("appointments.0.contact") == `{"confirmed":false}`
    expect listed.json_at("appointments.1.contact") == saved.body
    expect not ann.get("/me/contact").contains("5550")

    _ = bo.delete("/appointment")
    expect bo.get("/me/contact").body == saved.body

    // What's removed may stay in the store's files for a day.
    is_leaving = each(true, false)
    if is_leaving { expect bo.delete("/me").status() == 204 }
    wait(26h)
    expect (count_files_containing("5550 0102") == 0) == is_leaving
  })
}
