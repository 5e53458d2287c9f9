// Who may delete their account.
import tasks
import server/scenarios { start, TestClient }
import ./scenes { log_in, sign_up, with_server }

with scenarios

fn restart_with_admin(name: Str) {
  start(["ADMIN_NAME={name}", "ADMIN_PASSWORD={name} pass phrase"])
}

test "an admin can only leave while another remains" {
  with_server(() => {
    (first, _) = (log_in("admin"), sign_up("kai"))
    refused = first.delete("/me")
    expect refused.status() == 409 and refused.text_at("error") == "last_admin"
    expect first.put("/clerks/kai", "").status() == 204

    restart_with_admin("second")
    expect first.delete("/me").status() == 204
    expect log_in("second").delete("/me").text_at("error") == "last_admin"
  })
}

test "a clerk or a citizen may always leave" {
  with_server(() => {
    (admin, kai) = (log_in("admin"), sign_up("kai"))
    if each(true, false) { expect admin.put("/clerks/kai", "").status() == 204 }
    expect kai.delete("/me").status() == 204
    expect kai.get("/appointment").status() == 401
  })
}

const admin_names: List<Text> = ["admin", "second", "third"]

type Admin = Int where 0 <= it <= 2

// Each way to ask for an admin to lose their account or their role.
type Step = leave | appoint_as_clerk(Admin) | dismiss(Admin)

fn Step.send(self, admin: TestClient) -> Int {
  match self {
    :leave => admin.delete("/me").status()
    :appoint_as_clerk(other) => admin.put("/clerks/{admin_names[other]}", "").status()
    :dismiss(other) => admin.delete("/clerks/{admin_names[other]}").status()
  }
}

// Kai is a clerk, who doesn't count as an admin.
fn new_admins(count: Int) -> List<TestClient> {
  _ = sign_up("kai")
  expect log_in("admin").put("/clerks/kai", "").status() == 204
  for name in admin_names[1..count] { restart_with_admin(name) }
  admin_names[..count].map(name => log_in(name))
}

fn count_in_charge(admins: [TestClient]) -> Int {
  admins.count(admin => admin.put("/clerks/kai", "").status() == 204)
}

test "whatever the admins do at once, one of them can still appoint a clerk" (
  last: Admin,
  rounds: [[Step; 3]; 2],
) {
  set_time_limit(120s)
  with_server(() => {
    admins = new_admins(last + 1)
    for steps in rounds {
      _ = tasks.map_index(admins.size, i => steps[i].send(admins[i]))
      expect count_in_charge(admins) >= 1
    }
  })
}

test "if all the admins try to leave at once, just one is refused" {
  set_time_limit(120s)
  with_server(() => {
    admins = new_admins(each(2, 3))
    statuses =
      simulate(only: [], () => tasks.map_index(admins.size, i => Step.leave.send(admins[i])))
    expect statuses.count(status => status == 204) == admins.size - 1 and statuses.has(409)
    expect count_in_charge(admins) == 1
  })
}
