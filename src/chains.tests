import server/scenarios { power_loss, start, TestClient }
import ./scenes { at, new_desk, settle, sign_up, texts, with_server }

with scenarios

test "each chain keeps its cause and its moves in order, and a citizen sees only their own" {
  with_server(() => {
    (desk, ann, bo, kai) = (new_desk(), sign_up("ann"), sign_up("bo"), sign_up("kai"))
    for i, citizen in [ann, bo, kai] { desk.seat(citizen, 3 + i) }
    for citizen in [bo, kai] { _ = desk.ask(citizen) }
    _ = ann.delete("/appointment")
    settle()
    _ = desk.open(2, "09:00", "09:15")
    power_loss()
    start([])

    chains = desk.clerk.get("/chains")
    expect texts(chains, "chains", "cause") == ["new_hours", "cancellation"]
    first = desk.clerk.get("/chains/{chains.text_at("chains.1.id")}")
    expect texts(first, "moves", "from.start") == [at(4, "09:00"), at(5, "09:00")]
    expect texts(first, "moves", "to.start") == [at(3, "09:00"), at(4, "09:00")]

    expect texts(bo.get("/appointment/moves"), "moves", "to.start")
      == [at(2, "09:00"), at(3, "09:00")]
    expect ann.get("/appointment/moves").int_at("moves.size") == 0
    expect bo.get("/chains").status() == 403
  })
}

// One field of each item in a list, which is read one item to a page.
fn one_by_one(client: TestClient, path: Str, list: Str, field: Str) -> List<Text> {
  first_page = if path.contains("?") { "{path}&limit=1" } else { "{path}?limit=1" }
  var found = List<Text>(), page = client.get(first_page)
  loop {
    expect page.int_at("{list}.size") <= 1
    found.append(texts(page, list, field))
    if not page.body.contains(`"next"`) { return found }
    page = client.get("{first_page}&cursor={page.text_at("next")}")
  }
}

test "moves, chains and those with news are each listed once and in order, a page at a time" {
  with_server(() => {
    (desk, ann, bo, kai) = (new_desk(), sign_up("ann"), sign_up("bo"), sign_up("kai"))
    for (citizen, name, day) in [(ann, "Ann", 19), (kai, "Kai", 2), (bo, "Bo", 26)] {
      desk.open_morning(day)
      expect desk.book(citizen, at(day, "09:00"), [name]).status() == 201
    }

    for citizen in [ann, bo] { _ = desk.ask(citizen, notice_hours: 1) }
    for day in [12, 5] { desk.open_morning(day) }
    expect one_by_one(ann, "/appointment/moves", "moves", "to.start")
      == [at(5, "09:00"), at(12, "09:00")]

    chains = one_by_one(desk.clerk, "/chains", "chains", "id")
    expect chains.map(id => one_by_one(desk.clerk, "/chains/{id}", "moves", "to.start"))
      == [[at(5, "09:00"), at(12, "09:00")], [at(12, "09:00"), at(19, "09:00")]]

    unseen = "/offices/{desk.office}/appointments?unseen=true"
    expect one_by_one(desk.clerk, unseen, "appointments", "appointment.people.0.name")
      == ["Ann", "Bo"]
  })
}
