import server/scenarios { anonymous }
import ./scenes { at, new_desk, with_server }

with scenarios

test "opened hours are listed in quarters, once each, until they begin" {
  with_server(() => {
    desk = new_desk()
    expect desk.open(1, "10:00", "11:30").int_at("slots_added") == 1
    expect desk.open(2, "09:00", "09:15").int_at("slots_added") == 1
    expect desk.open(2, "09:00", "09:30").int_at("slots_added") == 1
    expect desk.times() == [at(1, "11:15"), at(2, "09:00"), at(2, "09:15")]

    path = "/offices/{desk.office}/times?first_day=2027-03-02&limit=1"
    first = anonymous().get(path)
    second = anonymous().get("{path}&cursor={first.text_at("next")}")
    expect first.text_at("times.0.start") == at(2, "09:00")
    expect second.text_at("times.0.start") == at(2, "09:15")

    scenarios.wait(15m)
    expect desk.times() == [at(2, "09:00"), at(2, "09:15")]
  })
}

test "weekends stay shut, and hours that make no sense are refused" {
  with_server(() => {
    desk = new_desk()
    expect desk.open(6, "09:00", "10:00").int_at("slots_added") == 0
    expect desk.open_days("0000-01-01", "2027-02-28", "09:00", "10:00").int_at("slots_added") == 0
    expect desk.open(2, "09:05", "10:00").status() == 400
    expect desk.open(2, "23:00", "24:00").status() == 400
    expect desk.open(2, "10:00", "10:00").status() == 400
    expect desk.open_days("2027-03-03", "2027-03-02", "09:00", "10:00").status() == 400
    expect desk.open_days("2027-03-03", "9999-12-31", "09:00", "10:00").status() == 400
    expect desk.open_days("2027-03-03", "2029-01-01", "09:00", "17:00").text_at("error")
      == "too_many_slots"
    expect desk.times().is_empty()
  })
}
