import server/scenarios
import ./scenes { at, new_desk, sign_up, texts, with_server }

test "a clerk lists an office's appointments in order, by day or by status" with scenarios {
  with_server(() => {
    (desk, ann, bo) = (new_desk(), sign_up("ann"), sign_up("bo"))
    _ = desk.open_days("2027-03-02", "2027-03-03", "09:00", "09:15")
    _ = desk.book(ann, at(3, "09:00"), ["Ann"])
    _ = desk.book(bo, at(2, "09:00"), ["Bo"])
    _ = desk.close(at(3, "00:00"), at(4, "00:00"))

    (path, name) = ("/offices/{desk.office}/appointments", "appointment.people.0.name")
    expect texts(desk.clerk.get(path), "appointments", name) == ["Bo", "Ann"]
    expect texts(desk.clerk.get("{path}?day=2027-03-02"), "appointments", name) == ["Bo"]
    expect texts(desk.clerk.get("{path}?status=closed"), "appointments", name) == ["Ann"]
    expect ann.get(path).status() == 403
  })
}
