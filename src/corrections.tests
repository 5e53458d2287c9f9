// The clock is set back, as when one that ran fast is corrected.
import random
import server/scenarios { checkpoint, kill, move_clock, Reply, set_peer, start, TestClient, wait }
import ./scenes {
  after_noon, ann_alone, anns_address, at, Desk, give_address, has_news, log_in, mails_to, new_desk,
  news_for, notices_to, sign_up, skip_to, start_for, status_for, texts, time_until, with_relay,
  with_server,
}

with scenarios

fn correct_clock(by: Duration, is_stopped: Bool) {
  if is_stopped { kill() }
  move_clock(by)
  if is_stopped { start([]) }
}

test "a notice that waits for the gap as the clock is set back goes one gap later" {
  with_relay([], () => {
    (desk, ann) = ann_alone()
    for day in [12, 5] {
      desk.open_morning(day)
      wait(1m)
    }

    expect notices_to(anns_address).size == 1 and news_for(ann, "mail") == "waiting"
    correct_clock(time_until(1, "09:02"), is_stopped: each(false, true))
    is_moved_again = each(true, false)
    if is_moved_again { _ = desk.open(1, "10:15", "10:30") }
    wait(time_until(1, "09:10"))
    expect start_for(ann) == if is_moved_again { at(1, "10:15") } else { at(5, "09:00") }
    expect notices_to(anns_address).size == 1

    wait(4m)
    expect notices_to(anns_address) is [_, text]
      and text.contains(" 1 March 2027 at 10:15") == is_moved_again
      and text.contains(" 5 March") != is_moved_again
    wait(3h, jumps: 10)
    expect notices_to(anns_address).size == 2 and news_for(ann, "mail") == "sent"
  })
}

type Count = Int where 1 <= it <= 200

table Unit | size: Duration {
  second   | 1s
  minute   | 1m
  day      | 24h
}

table Gap | seconds: Int {
  zero    | 0
  short   | 45
  usual   | 600
}

// Ann has had one notice, and has been moved again. If the relay fails, Bo waits for a code too.
fn check_mail_goes_on(
  gap: Gap,
  relay_fails: Bool,
  after: Duration,
  back: Duration,
  is_stopped: Bool,
) {
  with_relay(["MAIL_GAP={gap.seconds}"], () => {
    (desk, _) = ann_alone()
    desk.open_morning(12)
    wait(1s)
    if relay_fails { set_peer("smtp", :down) }
    desk.open_morning(5)
    _ = give_address(sign_up("bo"), "bo@example.com")
    wait(after)

    set_peer("smtp", :ok, optional: true)
    correct_clock(-back, is_stopped)
    wait(2m)
    expect mails_to("bo@example.com").size == 1
    wait(1s * gap.seconds)
    expect notices_to(anns_address).size == 2 and news_for(log_in("ann"), "mail") == "sent"
  })
}

test "whenever and however far the clock is set back, no mail waits for it" (
  gap: Gap,
  relay_fails: Bool,
  after: Count,
  back: Count,
  unit: Unit,
  is_stopped: Bool,
) {
  set_time_limit(120s)
  check_mail_goes_on(gap, relay_fails, 1s * after, unit.size * back, is_stopped)
}

// The queues would take such a short step for part of an ordinary wait.
test "no mail waits for a clock that's set back a little as the longest wait begins" {
  check_mail_goes_on(
    :zero,
    relay_fails: true,
    after: 127s,
    back: each(40s, 59s, 62s),
    is_stopped: each(false, true),
  )
}

// The counter is open from 12:00 to 15:00 on 1 March, and Ann has 12:30.
fn with_afternoon(scene: fn(Desk, TestClient)) {
  with_server(() => {
    (desk, ann) = (new_desk(), sign_up("ann"))
    _ = desk.open(1, "12:00", "15:00")
    expect desk.book(ann, at(1, "12:30")).status() == 201
    scene(desk, ann)
  })
}

fn Desk.close_afternoon(self) -> Reply { @close(at(1, "12:00"), at(1, "15:00")) }

fn expect_reopened(desk: Desk, ann: TestClient) {
  expect status_for(ann) == "booked" and news_for(ann, "kind") == "reopened"
  expect desk.times() == [1, 3, 4, 5, 6, 7, 8, 9, 10, 11].map(after_noon)
}

test "a closure shuts the time that a corrected clock brings back" {
  with_afternoon((desk, ann) => {
    bo = sign_up("bo")
    skip_to(1, "13:02")
    closures = [desk.close_afternoon(), desk.close_afternoon()]
    expect status_for(ann) == "past" and not has_news(ann)

    correct_clock(-1h, is_stopped: each(false, true))
    expect desk.times().is_empty()
    refused = desk.book(bo, at(1, "12:45"))
    expect refused.status() == 409 and refused.text_at("error") == "unavailable"
    wait(time_until(1, "12:03"))
    expect status_for(ann) == "closed" and news_for(ann, "reason") == "Training"

    for closure in closures { desk.lift(closure) }
    expect_reopened(desk, ann)
  })
}

test "closures can be lifted just after a corrected clock" {
  with_afternoon((desk, ann) => {
    skip_to(1, "13:02")
    closures = [desk.close_afternoon(), desk.close_afternoon()]
    move_clock(-1h)
    for closure in closures { desk.lift(closure) }
    wait(2s)  // The time is held until the matching's job has noticed the clock.
    expect_reopened(desk, ann)
  })
}

test "a corrected clock reopens the time whose closure was lifted too late, or forgotten" {
  with_afternoon((desk, ann) => {
    (closure, is_lifted) = (desk.close_afternoon(), each(true, false))
    skip_to(if is_lifted { 1 } else { 3 }, "13:02")
    if is_lifted { desk.lift(closure) }
    expect status_for(ann) == "closed"

    correct_clock(time_until(1, "12:02"), is_stopped: each(false, true))
    wait(time_until(1, "12:03"))
    expect status_for(ann) == "booked"

    // The free time was forgotten with the closure.
    if not is_lifted {
      expect desk.open(1, "12:00", "15:00").int_at("slots_added") == 10
    }

    expect_reopened(desk, ann)
  })
}

test "nobody is moved inside a closure just after a corrected clock" {
  with_afternoon((desk, ann) => {
    bo = sign_up("bo")
    desk.seat(bo, 2)
    skip_to(1, "13:02")
    closure = desk.close_afternoon()
    _ = desk.ask(bo)
    move_clock(-1h)
    expect ann.delete("/appointment").status() == 204
    wait(1m)
    expect start_for(bo) == at(2, "09:00")

    desk.lift(closure)
    expect start_for(bo) == at(1, "12:15")
  })
}

test "the largest closure can be lifted, though a corrected clock has made it larger" {
  set_time_limit(120s)
  with_server(() => {
    desk = new_desk()
    _ = desk.open_days("2027-03-02", "2027-06-30", "00:00", "23:00")
    _ = desk.open_days("2027-07-01", "2027-07-30", "00:00", "23:00")
    (first, end) = (at(2, "00:00"), "2028-01-01T00:00:00Z")
    expect desk.close(first, end).text_at("error") == "too_many_slots"
    skip_to(2, "12:00")
    closure = desk.close(first, end)
    skip_to(1, "23:00")
    desk.lift(closure)
    wait(1s)
    expect desk.times()[0] == first
  })
}

// The times of the closures that are listed.
fn Desk.shut_spans(self) -> List<(Text, Text)> {
  listed = @clerk.get("/offices/{@office}/closures")
  (starts, ends) = (texts(listed, "closures", "start"), texts(listed, "closures", "end"))
  List.filled_by(starts.size, i => (starts[i], ends[i]))
}

fn has_shut_time(spans: [(Text, Text)], times: [Text]) -> Bool {
  spans.any(((first, end)) => times.any(time => first <= time < end))
}

// Each request comes straight after the clock is set, before any job can have noticed.
test "wherever the clock goes, nobody is shown or given time inside a closure" (seed: u32) {
  set_time_limit(5m)
  with_afternoon((desk, ann) => {
    (citizens, since) = ([ann, sign_up("bo"), sign_up("kai")], checkpoint())
    var rng = random.new(seed), closures = List<Reply>()
    for _ in 0..80 {
      (citizen, present, first) = (citizens[rng.below(3)], rng.below(8), rng.below(12))
      correct_clock(time_until(1, "12:02") + 15m * present, is_stopped: rng.below(20) == 0)
      match rng.below(8) {
        0 | 1 => {
          end = max(first, present) + 1
          closures.push(desk.close(after_noon(first), after_noon(end)))
        }
        2 | 3 | 4 => if not closures.is_empty() {
          desk.lift(closures.remove(rng.below(closures.size)))
        }
        5 => expect not has_shut_time(desk.shut_spans(), desk.times())
        else => {
          _ = citizen.delete("/appointment")
          booked =
            desk.book(citizen, after_noon(first), List<Text>.filled(1 + rng.below(2), "Mari"))
          if booked.status() != 409 {
            expect not has_shut_time(desk.shut_spans(), texts(booked, "people", "start"))
            _ = desk.ask(citizen, later_if_closed: rng.below(2) == 0)
          }
        }
      }

      wait(2s)
      for other in citizens {
        shown = other.get("/appointment")
        if shown.status() == 404 or shown.text_at("start") < after_noon(present) { continue }
        expect (shown.text_at("status") == "closed")
          == has_shut_time(desk.shut_spans(), texts(shown, "people", "start"))
      }
    }

    // A move into a closure would have been refused, and logged.
    expect not since.was_logged("State.rules")
  })
}
