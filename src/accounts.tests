import json
import server/scenarios { anonymous, as_user, Reply, TestClient }
import ./scenes { with_server }

with scenarios

fn send_name(path: Str, name: Str) -> Reply {
  anonymous().post(path, json.object().put("name", name).put("password", "a long phrase").finish())
}

fn logged_in(name: Str) -> TestClient { as_user("mari").with_login(send_name("/login", name)) }

test "a clerk's name may be an email address, which isn't taken as a way to reach them" {
  with_server(() => {
    (admin, name) = (scenes.log_in("admin"), "mari@example.com")
    expect send_name("/join", name).status() == 200
    expect admin.put("/clerks/mari@example.com", "").status() == 204
    expect logged_in(name).get("/chains").status() == 200
    expect logged_in(name).get("/me/contact").body == `{"confirmed":false}`

    expect admin.delete("/clerks/mari%40example.com").status() == 204
    expect logged_in(name).get("/chains").status() == 403
    expect logged_in(name).get("/me/contact").body == `{"confirmed":false}`
    expect admin.put("/clerks/nobody@example.com", "").status() == 404
  })
}

test "any name that logs in will do as a clerk's name" {
  with_server(() => {
    admin = scenes.log_in("admin")
    var names: List<Text> = [
      ".",
      "..",
      "Jüri",
      "Ju\u{308}ri",
      "jüri@müller.de",
      "a/../b@example.com",
    ]
    for byte in 32..127 {
      odd = Char(u8(byte))
      if not u8(byte).is_letter() and not u8(byte).is_digit() {
        names.append(["a{odd}b", "a{odd}b@example.com", "{odd}c{odd}"])
      }
    }

    names.retain(name => send_name("/join", name).status() == 200)
    expect names.size > 80
    for joined in names {
      for name in [joined, joined.upper_ascii(), " {joined} "] {
        path = "/clerks/{name.percent_encode()}"
        expect admin.put(path, "").status() == 204
        expect logged_in(name).get("/chains").status() == 200
        expect admin.delete(path).status() == 204
        expect logged_in(name).get("/chains").status() == 403
      }
    }
  })
}
