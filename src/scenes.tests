// Helpers for the tests that run the real server on a simulated network, disk and clock. Each scene
// begins on Monday 2027-03-01, just after 11:00 in Tallinn.
import json
import time
import server/scenarios {
  Reply, TestClient, anonymous, as_user, Checkpoint, mail_relay_address, move_clock,
}
import ./main

pub fn with_server(scene: fn()) { with_settings([], scene) }

// The relay is the peer "smtp".
pub fn with_mail(scene: fn()) { with_relay(["MAIL_GAP=0"], scene) }

pub fn with_relay(more: List<Str>, scene: fn()) {
  with_settings(more + [relay_setting(), "MAIL_FROM=agency@example.com"], scene)
}

pub fn relay_setting() -> Text { "SMTP={mail_relay_address("smtp")}" }

fn with_settings(more: [Str], scene: fn()) {
  admin: List<Str> = ["ADMIN_NAME=admin", "ADMIN_PASSWORD=admin pass phrase"]
  scenarios.run(main.main, settings: admin + more, scene)
}

pub fn sign_up(name: Str) -> TestClient { enter("/join", name) }
pub fn log_in(name: Str) -> TestClient { enter("/login", name) }

fn enter(path: Str, name: Str) -> TestClient {
  as_user(name).with_login(anonymous().post(path, "name={name}&password={name}+pass+phrase", :form))
}

// Lets the server finish any matching.
pub fn settle() { scenarios.wait(50ms) }

fn march(day: Int) -> Text { "2027-03-{day.zero_pad(2)}" }

// A local time in March, before the clocks go forward.
pub fn at(day: Int, wall_time: Str) -> Text { "{march(day)}T{wall_time}:00+02:00" }

// Such as 09:15, for a number of quarters after midnight.
pub fn wall_time_of(quarters: Int) -> Text {
  "{(quarters / 4).zero_pad(2)}:{(quarters % 4 * 15).zero_pad(2)}"
}

// That many quarters after noon on 1 March.
pub fn after_noon(quarters: Int) -> Text { at(1, wall_time_of(12 * 4 + quarters)) }

// A counter, with a clerk to manage it.
pub data Desk { clerk: TestClient, office: Text, counter: Text }

// Adds an office with one counter.
pub fn new_desk() -> Desk {
  clerk = log_in("admin")
  office = clerk.post("/offices", `{"name":"Tartu"}`).text_at("id")
  counter = clerk.post("/offices/{office}/counters", `{"name":"1"}`).text_at("id")
  Desk { clerk, office, counter }
}

// Adds a counter to this desk's office.
pub fn Desk.add_second_counter(self) -> Desk {
  Desk { ..self, counter: @clerk.post("/offices/{@office}/counters", `{"name":"2"}`).text_at("id") }
}

pub fn Desk.open(self, day: Int, opens: Str, closes: Str) -> Reply {
  @open_days(march(day), march(day), opens, closes)
}

pub fn Desk.open_days(self, first_day: Str, last_day: Str, opens: Str, closes: Str) -> Reply {
  reply = @clerk.post("/counters/{@counter}/hours", hours(first_day, last_day, opens, closes))
  settle()
  reply
}

pub fn Desk.remove(self, day: Int, opens: Str, closes: Str) -> Reply {
  @remove_hours(hours(march(day), march(day), opens, closes))
}

pub fn Desk.remove_hours(self, body: Str) -> Reply {
  reply = @clerk.post("/counters/{@counter}/hours/remove", body)
  settle()
  reply
}

pub fn hours(
  first_day: Str,
  last_day: Str,
  opens: Str,
  closes: Str,
  weekdays: List<Text>? = none,
) -> Text {
  var days = json.object().put("first_day", first_day).put("last_day", last_day)
  if weekdays is some(listed) { days = days.put("weekdays", listed) }
  days.put("opens", opens).put("closes", closes).finish()
}

// The start of each time that the public is shown at this desk's office.
pub fn Desk.times(self) -> List<Text> {
  texts(anonymous().get("/offices/{@office}/times"), "times", "start")
}

// One field of each item in a reply's list.
pub fn texts(reply: Reply, list: Str, field: Str) -> List<Text> {
  List.filled_by(reply.int_at("{list}.size"), i => reply.text_at("{list}.{i}.{field}"))
}

pub fn Desk.book(self, citizen: TestClient, start: Str, people: List<Text> = ["Mari"]) -> Reply {
  citizen.post("/appointment", @booking(start, people))
}

pub fn Desk.rebook(self, citizen: TestClient, start: Str, people: List<Text> = ["Mari"]) -> Reply {
  citizen.put("/appointment", @booking(start, people))
}

fn Desk.booking(self, start: Str, people: List<Text>) -> Text {
  json.object().put("counter", @counter).put("start", start).put("people", people).finish()
}

pub fn start_for(citizen: TestClient) -> Text { citizen.get("/appointment").text_at("start") }

pub fn status_for(citizen: TestClient) -> Text { citizen.get("/appointment").text_at("status") }

// Opens 09:00 on this day of March, and books it for the citizen.
pub fn Desk.seat(self, citizen: TestClient, day: Int) {
  _ = @open(day, "09:00", "09:15")
  expect @book(citizen, at(day, "09:00")).status() == 201
}

// Leaves a standing request for any earlier time at this desk's office.
pub fn Desk.ask(
  self,
  citizen: TestClient,
  notice_hours: Int = 0,
  later_if_closed: Bool = false,
) -> Reply {
  var body = json.object().put("offices", [@office]).put("notice_hours", notice_hours)
  if later_if_closed { body = body.put("later_if_closed", true) }
  citizen.put("/appointment/request", body.finish())
}

// Closes this desk's office, or just one counter in it.
pub fn Desk.close(
  self,
  start: Str,
  end: Str,
  counter: Text? = none,
  reason: Str = "Training",
) -> Reply {
  var body = json.object().put("start", start).put("end", end).put("reason", reason)
  if counter is some(id) { body = body.put("counter", id) }
  reply = @clerk.post("/offices/{@office}/closures", body.finish())
  settle()
  reply
}

pub fn Desk.lift(self, closure: Reply) {
  expect @clerk.delete("/closures/{closure.text_at("id")}").status() == 204
  settle()
}

// Opens 09:00 on this day of March.
pub fn Desk.open_morning(self, day: Int) { expect @open(day, "09:00", "09:15").status() == 200 }

pub fn go_back_to_january() {
  move_clock(scenarios.day * -50)
  scenarios.wait(2s)  // Jobs take this long to notice.
}

pub data Line { desk: Desk, ann: TestClient, bo: TestClient, anns_since: Text }

// It's January. Ann has 19 March and Bo the 26th, and her request is ahead of his.
pub fn ann_and_bo() -> Line {
  go_back_to_january()
  (desk, ann, bo) = (new_desk(), sign_up("ann"), sign_up("bo"))
  for day in [19, 26] { desk.open_morning(day) }
  expect desk.book(ann, at(19, "09:00"), ["Little Mari"]).status() == 201
  expect desk.book(bo, at(26, "09:00"), ["Bo"]).status() == 201
  anns_since = desk.ask(ann, notice_hours: 24).text_at("waiting_since")
  _ = desk.ask(bo, notice_hours: 24)
  settle()
  Line { desk, ann, bo, anns_since }
}

pub fn news_for(citizen: TestClient, field: Str) -> Text {
  citizen.get("/appointment").text_at("news.{field}")
}

pub fn has_news(citizen: TestClient) -> Bool { citizen.get("/appointment").body.contains(`"news"`) }

pub fn acknowledge(citizen: TestClient, id: Str, keep: Bool = false) -> Reply {
  var body = json.object().put("id", id)
  if keep { body = body.put("keep", true) }
  citizen.post("/appointment/seen", body.finish())
}

// The clerk acknowledges the news of the citizen who has that account id.
pub fn Desk.acknowledge_for(self, citizen_id: Str, news_id: Str) -> Reply {
  @clerk.post("/citizens/{citizen_id}/seen", json.object().put("id", news_id).finish())
}

// The clerks' list of those who have news.
pub fn Desk.unseen(self) -> Reply { @clerk.get("/offices/{@office}/appointments?unseen=true") }

// The text of each mail that the relay has been sent for this address.
pub fn mails_to(address: Str) -> List<Text> {
  Checkpoint {}.outgoing_calls("MAIL {address}").map(call => call.body)
}

pub fn give_address(citizen: TestClient, address: Str) -> Reply {
  reply = citizen.put("/me/contact", json.object().put("email", address).finish())
  scenarios.wait(1s)
  reply
}

pub fn last_code_to(address: Str) -> Text {
  text = copy mails_to(address).last() else panic("it has had no mail")
  text.words().first_where(word => word.to_int() is not none) else panic("that has no code")
}

pub fn send_code(citizen: TestClient, code: Str) -> Reply {
  citizen.post("/me/contact/confirm", json.object().put("code", code).finish())
}

pub fn confirm_address(citizen: TestClient, address: Str) {
  _ = give_address(citizen, address)
  expect send_code(citizen, last_code_to(address)).json_at("confirmed") == "true"
}

pub const anns_address = "ann@example.com"

// Ann has confirmed her address, and Bo has only given a phone number.
pub fn ann_and_bo_with_contacts() -> Line {
  line = ann_and_bo()
  confirm_address(line.ann, anns_address)
  _ = line.bo.put("/me/contact", `{"phone":"5550 0102"}`)
  line
}

pub fn notices_to(address: Str) -> List<Text> {
  mails_to(address).filter(text => text.starts_with("Your appointment"))
}

// Ann has 19 March, a confirmed address, and a request with an hour's notice.
pub fn ann_alone() -> (Desk, TestClient) {
  (desk, ann) = (new_desk(), sign_up("ann"))
  desk.seat(ann, 19)
  confirm_address(ann, anns_address)
  _ = desk.ask(ann, notice_hours: 1)
  settle()
  (desk, ann)
}

// How long it is by the server's clock until that time in March, which may have passed.
pub fn time_until(day: Int, wall_time: Str) -> Duration {
  moment = time.parse(at(day, wall_time)) else panic("that's a time in March")
  moment - Moment.from_ms(scenarios.checkpoint().at)
}

// Sets the clock, and gives the jobs time to notice.
pub fn skip_to(day: Int, wall_time: Str) {
  move_clock(time_until(day, wall_time))
  scenarios.wait(3s)
}
