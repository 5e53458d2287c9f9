// Watches for the clock being set back, and starts the work that would otherwise wait for it to
// catch up.
import server/http
import server/jobs { Queue }
import server/rules
import ./contacts
import ./notices
import ./state { database }

pub fn add_jobs(edit router: http.Router<Text>) { router.background(() => watch_clock()) }

fn watch_clock() {
  var last = Clock.now()
  retry_mail()  // It may have been set back while the server was stopped.
  while Timer.sleep(1s) is :woke {
    now = Clock.now()
    if now < last { retry_mail() }
    last = now
  }
}

// The queues notice a step of more than a few minutes by themselves, so a failure here costs no
// more than that.
fn retry_mail() {
  database.change(rules.no_caller(), (_, tx) => {
    notices.Notices {}.retry_all_now(edit tx)
    contacts.Codes {}.retry_all_now(edit tx)
  }) catch e {
    Log.line("couldn't retry the mail that's waiting: {e}")
  }
}
