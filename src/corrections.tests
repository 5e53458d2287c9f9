// The clock is set back, as when one that ran fast is corrected.
import server/scenarios { becomes_true, kill, move_clock, set_peer, start, wait }
import ./scenes {
  ann_alone, anns_address, at, news_for, notices_to, start_for, time_until, with_relay, with_mail,
}

with scenarios

fn correct_clock(by: Duration, is_stopped: Bool) {
  if is_stopped { kill() }
  move_clock(by)
  if is_stopped { start([]) }
}

test "a notice that waits for the gap as the clock is set back goes one gap later" {
  with_relay([], () => {
    (desk, ann) = ann_alone()
    for day in [12, 5] {
      desk.open_morning(day)
      wait(1m)
    }

    expect notices_to(anns_address).size == 1 and news_for(ann, "mail") == "waiting"
    correct_clock(time_until(1, "09:02"), is_stopped: each(false, true))
    is_moved_again = each(true, false)
    if is_moved_again { _ = desk.open(1, "10:15", "10:30") }
    wait(time_until(1, "09:10"))
    expect start_for(ann) == if is_moved_again { at(1, "10:15") } else { at(5, "09:00") }
    expect notices_to(anns_address).size == 1

    wait(4m)
    expect notices_to(anns_address) is [_, text]
      and text.contains(" 1 March 2027 at 10:15") == is_moved_again
      and text.contains(" 5 March") != is_moved_again
    wait(3h, jumps: 10)
    expect notices_to(anns_address).size == 2 and news_for(ann, "mail") == "sent"
  })
}
