import server/scenarios { anonymous }
import ./scenes { log_in, sign_up, with_server }

with scenarios

test "only a clerk can add an office" {
  with_server(() => {
    tartu = `{"name":"Tartu"}`
    expect anonymous().post("/offices", tartu).status() == 401
    expect sign_up("ann").post("/offices", tartu).status() == 403
    expect log_in("admin").post("/offices", `{"name":" "}`).status() == 400
    expect log_in("admin").post("/offices", tartu).text_at("name") == "Tartu"
  })
}
