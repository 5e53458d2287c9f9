import server/scenarios { wait }
import ./scenes { at, new_desk, sign_up, with_server }

test "what has been over for a day is forgotten, apart from a closed appointment" with scenarios {
  with_server(() => {
    (desk, ann, bo) = (new_desk(), sign_up("ann"), sign_up("bo"))
    _ = desk.open(1, "12:00", "13:00")
    _ = desk.book(ann, at(1, "12:00"), ["Ann", "Jaan"])
    _ = desk.book(bo, at(1, "12:45"))
    _ = desk.close(at(1, "12:45"), at(1, "13:00"))
    wait(25h)
    expect ann.get("/appointment").text_at("status") == "past"

    wait(2h)
    expect ann.get("/appointment").status() == 404
    expect bo.get("/appointment").text_at("status") == "closed"
    expect desk.clerk.get("/offices/{desk.office}/closures").int_at("closures.size") == 0
    expect bo.delete("/appointment").status() == 204
  })
}
