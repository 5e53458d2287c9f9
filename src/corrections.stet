// Watches for the clock being set back. The mail mustn't wait for it to catch up, and the time that
// it brings back has to follow the closures, even if no request comes.
import server/http
import server/jobs { Queue }
import server/rules
import ./contacts
import ./notices
import ./state { database }

pub fn add_jobs(edit router: http.Router<Text>) { router.background(() => watch_clock()) }

fn watch_clock() {
  var last = Clock.now()
  retry_mail()  // It may have been set back while the server was stopped.
  while Timer.sleep(1s) is :woke {
    now = Clock.now()
    if now < last { retry_mail() }
    last = now
    if database.state().has_unstarted_work(now) {
      database.change(rules.no_caller(), (state, tx) => state.start_any_work(tx.now))
    }
  }
}

// The queues notice a step of more than a few minutes by themselves, so a failure here costs no
// more than that.
fn retry_mail() {
  database.change(rules.no_caller(), (_, tx) => {
    notices.Notices {}.retry_all_now(edit tx)
    contacts.Codes {}.retry_all_now(edit tx)
  }) catch e {
    Log.line("couldn't retry the mail that's waiting: {e}")
  }
}
