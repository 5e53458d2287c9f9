// The clock is set back, as when one that ran fast is corrected.
import server/scenarios { becomes_true, kill, move_clock, set_peer, start, wait }
import ./scenes {
  ann_alone, anns_address, at, give_address, log_in, mails_to, news_for, notices_to, sign_up,
  start_for, time_until, with_relay, with_mail,
}

with scenarios

fn correct_clock(by: Duration, is_stopped: Bool) {
  if is_stopped { kill() }
  move_clock(by)
  if is_stopped { start([]) }
}

test "a notice that waits for the gap as the clock is set back goes one gap later" {
  with_relay([], () => {
    (desk, ann) = ann_alone()
    for day in [12, 5] {
      desk.open_morning(day)
      wait(1m)
    }

    expect notices_to(anns_address).size == 1 and news_for(ann, "mail") == "waiting"
    correct_clock(time_until(1, "09:02"), is_stopped: each(false, true))
    is_moved_again = each(true, false)
    if is_moved_again { _ = desk.open(1, "10:15", "10:30") }
    wait(time_until(1, "09:10"))
    expect start_for(ann) == if is_moved_again { at(1, "10:15") } else { at(5, "09:00") }
    expect notices_to(anns_address).size == 1

    wait(4m)
    expect notices_to(anns_address) is [_, text]
      and text.contains(" 1 March 2027 at 10:15") == is_moved_again
      and text.contains(" 5 March") != is_moved_again
    wait(3h, jumps: 10)
    expect notices_to(anns_address).size == 2 and news_for(ann, "mail") == "sent"
  })
}

type Count = Int where 1 <= it <= 200

table Unit | size: Duration {
  second   | 1s
  minute   | 1m
  day      | 24h
}

table Gap | seconds: Int {
  zero    | 0
  short   | 45
  usual   | 600
}

// Ann has had one notice, and has been moved again. If the relay fails, Bo waits for a code too.
fn check_mail_goes_on(
  gap: Gap,
  relay_fails: Bool,
  after: Duration,
  back: Duration,
  is_stopped: Bool,
) {
  with_relay(["MAIL_GAP={gap.seconds}"], () => {
    (desk, _) = ann_alone()
    desk.open_morning(12)
    wait(1s)
    if relay_fails { set_peer("smtp", :down) }
    desk.open_morning(5)
    _ = give_address(sign_up("bo"), "bo@example.com")
    wait(after)

    set_peer("smtp", :ok, optional: true)
    correct_clock(-back, is_stopped)
    wait(2m)
    expect mails_to("bo@example.com").size == 1
    wait(1s * gap.seconds)
    expect notices_to(anns_address).size == 2 and news_for(log_in("ann"), "mail") == "sent"
  })
}

test "whenever and however far the clock is set back, no mail waits for it" (
  gap: Gap,
  relay_fails: Bool,
  after: Count,
  back: Count,
  unit: Unit,
  is_stopped: Bool,
) {
  set_time_limit(120s)
  check_mail_goes_on(gap, relay_fails, 1s * after, unit.size * back, is_stopped)
}

// The queues would take such a short step for part of an ordinary wait.
test "no mail waits for a clock that's set back a little as the longest wait begins" {
  check_mail_goes_on(
    :zero,
    relay_fails: true,
    after: 127s,
    back: each(40s, 59s, 62s),
    is_stopped: each(false, true),
  )
}
