// What happens when the clock is set back, as when one that ran fast is corrected. Nothing may wait
// for it to catch up, even if no request comes.
//
// - Waiting mail is tried again at once, by `retry_mail`. A notice would then still wait for a gap
//   that ends by the old clock. So if its job `is_from_the_future`, notices.stet replaces that with
//   a new one, and `gap_start` counts from there.
// - Time that comes back has to follow the closures. `watch_clock` wakes the job in work.stet for
//   that, which calls `marks.catch_up`.
// - That job has a row that's due at any time, so matching that's under way goes on.
import server/http
import server/jobs { Queue }
import server/rules
import ./codes
import ./notices
import ./state { database }
import ./work

pub fn add_jobs(edit router: http.Router<Text>) { router.background(() => watch_clock()) }

fn watch_clock() {
  var last = Clock.now()
  retry_mail()  // It may have been set back while the server was stopped.
  while Timer.sleep(1s) is :woke {
    now = Clock.now()
    if now < last { retry_mail() }
    last = now
    if work.needs_waking(database.state(), now) {
      database.change(rules.no_caller(), (state, tx) => work.wake_if_needed(edit state, tx.now))
    }
  }
}

// The queues notice a step of more than a few minutes by themselves, so a failure here costs no
// more than that.
fn retry_mail() {
  database.change(rules.no_caller(), (_, tx) => {
    notices.Notices {}.retry_all_now(edit tx)
    codes.Codes {}.retry_all_now(edit tx)
  }) catch e {
    Log.line("couldn't retry the mail that's waiting: {e}")
  }
}

// A job's time is the store's, which may stay this far ahead of a clock that has been set back.
const max_store_lead = 1m

// Whether the clock has been set back to well before this job was added.
pub fn is_from_the_future(job: jobs.Job<Text>, now: Moment) -> Bool {
  job.added_at > now + max_store_lead
}

// When the gap before this job's notice began. A job is added after the notice before it has gone,
// so it only seems older if the clock has been set back. It then waits one gap from its own time.
pub fn gap_start(job: jobs.Job<Text>, last_notice_at: Moment) -> Moment {
  min(last_notice_at, job.added_at)
}
