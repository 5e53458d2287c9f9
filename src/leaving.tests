// Who may delete their account.
import server/scenarios { start }
import ./scenes { log_in, sign_up, with_server }

with scenarios

fn restart_with_admin(name: Str) {
  start(["ADMIN_NAME={name}", "ADMIN_PASSWORD={name} pass phrase"])
}

test "an admin can only leave while another remains" {
  with_server(() => {
    (first, _) = (log_in("admin"), sign_up("kai"))
    refused = first.delete("/me")
    expect refused.status() == 409 and refused.text_at("error") == "last_admin"
    expect first.put("/clerks/kai", "").status() == 204

    restart_with_admin("second")
    expect first.delete("/me").status() == 204
    expect log_in("second").delete("/me").text_at("error") == "last_admin"
  })
}
