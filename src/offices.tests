import server/scenarios { anonymous }
import ./scenes { Desk, log_in, new_desk, sign_up, with_server }

with scenarios

test "only a clerk can add an office" {
  with_server(() => {
    tartu = `{"name":"Tartu"}`
    expect anonymous().post("/offices", tartu).status() == 401
    expect sign_up("ann").post("/offices", tartu).status() == 403
    expect log_in("admin").post("/offices", `{"name":" "}`).status() == 400
    expect log_in("admin").post("/offices", tartu).text_at("name") == "Tartu"
  })
}

test "anyone sees the offices and counters under their latest names" {
  with_server(() => {
    admin = log_in("admin")
    office = admin.post("/offices", `{"name":"Dorpat"}`).text_at("id")
    counter = admin.post("/offices/{office}/counters", `{"name":"1"}`).text_at("id")
    expect admin.put("/offices/{office}", `{"name":"Tartu"}`).status() == 204
    expect admin.put("/counters/{counter}", `{"name":"A"}`).status() == 204
    expect admin.post("/offices/nowhere/counters", `{"name":"1"}`).status() == 404

    listed = anonymous().get("/offices")
    expect listed.text_at("offices.0.name") == "Tartu"
    expect listed.text_at("offices.0.counters.0.name") == "A"
  })
}

test "only the admin appoints and dismisses clerks" {
  with_server(() => {
    (admin, kai, _) = (log_in("admin"), sign_up("kai"), sign_up("ann"))
    expect admin.put("/clerks/kai", "").status() == 204
    expect kai.post("/offices", `{"name":"Tartu"}`).status() == 201
    expect kai.put("/clerks/ann", "").status() == 403
    expect admin.delete("/clerks/kai").status() == 204
    expect kai.post("/offices", `{"name":"Narva"}`).status() == 403
  })
}

test "there may be 200 offices, each with 100 counters" {
  with_server(() => {
    (Desk { clerk, office: tartu, .. }, named) = (new_desk(), `{"name":"Another"}`)
    others = List.filled_by(199, _ => clerk.post("/offices", named).text_at("id"))
    no_office = clerk.post("/offices", named)
    expect no_office.status() == 409 and no_office.text_at("error") == "too_many_offices"

    for _ in 0..99 {
      expect clerk.post("/offices/{tartu}/counters", named).status() == 201
    }

    no_counter = clerk.post("/offices/{tartu}/counters", named)
    expect no_counter.status() == 409 and no_counter.text_at("error") == "too_many_counters"
    expect clerk.post("/offices/{others[0]}/counters", named).status() == 201
  })
}
