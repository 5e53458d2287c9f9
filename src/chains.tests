import server/scenarios { power_loss, start }
import ./scenes { at, new_desk, settle, sign_up, texts, with_server }

with scenarios

test "each chain keeps its cause and its moves in order, and a citizen sees only their own" {
  with_server(() => {
    (desk, ann, bo, kai) = (new_desk(), sign_up("ann"), sign_up("bo"), sign_up("kai"))
    for i, citizen in [ann, bo, kai] { desk.seat(citizen, 3 + i) }
    for citizen in [bo, kai] { _ = desk.ask(citizen) }
    _ = ann.delete("/appointment")
    settle()
    _ = desk.open(2, "09:00", "09:15")
    power_loss()
    start([])

    chains = desk.clerk.get("/chains")
    expect texts(chains, "chains", "cause") == ["new_hours", "cancellation"]
    first = desk.clerk.get("/chains/{chains.text_at("chains.1.id")}")
    expect texts(first, "moves", "from.start") == [at(4, "09:00"), at(5, "09:00")]
    expect texts(first, "moves", "to.start") == [at(3, "09:00"), at(4, "09:00")]

    expect texts(bo.get("/appointment/moves"), "moves", "to.start")
      == [at(2, "09:00"), at(3, "09:00")]
    expect ann.get("/appointment/moves").int_at("moves.size") == 0
    expect bo.get("/chains").status() == 403
  })
}
