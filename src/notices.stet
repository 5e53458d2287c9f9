// Mails each citizen their news. A citizen has one job at most, which looks up their news and their
// address at each try. So a run of moves makes one notice, and no notice can overtake another.
import server/http
import server/jobs
import server/saved_state { Tx }
import ./appointment { Appointment, News, Place }
import ./calendar
import ./contact_details { Delivery }
import ./corrections
import ./mailer { Letter }
import ./state { database, State }

// A job holds its citizen's id.
pub data Notices {}
pub Notices is jobs.Queue { name = "notices" }

pub fn add_jobs(edit router: http.Router<Text>) {
  options = jobs.Options { ..mailer.queue_options, max_concurrent_per_owner: 1 }
  router.background(() => {
    if mailer.is_set_up() { Notices {}.run(database, :exact, send, save, options) }
  })
}

// Every change ends with this, so news is saved together with the job that mails it.
pub fn queue_for_change(before: State, after: State, edit tx: Tx) {
  for citizen in after.schedule.given_news_since(before.schedule)
      + after.directory.given_address_since(before.directory) {
    if not is_owed(after, citizen) { continue }
    if Notices {}.count_for(tx, citizen) == 0 {
      Notices {}.add(edit tx, citizen, citizen)
    } else {
      Notices {}.retry_now_for(edit tx, citizen)
    }
  }
}

fn is_owed(state: State, citizen: Str) -> Bool {
  state.schedule.appointments.get(citizen)?.news is some(news)
    and state.directory.mail_for(citizen, news) == :waiting
}

data Notice { news_id: Text, letter: Letter, is_too_late: Bool }

fn notice_for(state: State, job: jobs.Job<Text>, now: Moment) -> Notice? {
  claim if result is some(notice) {
    state.directory.for_mailing(job).email is some(:confirmed(mailbox))
      and notice.letter.to == mailbox.address
      and notice.news_id == state.schedule.appointments.row(job.value)?.news?.id
  }

  if not is_owed(state, job.value) { return none }
  current = try state.schedule.appointments.get(job.value)
  (news, to) = (try current.news, try state.directory.for_mailing(job).confirmed_address())
  Notice {
    news_id: news.id,
    letter: letter_about(state, current, news, to, now),
    is_too_late: current.is_too_late_to_tell(now),
  }
}

// How a job ends.
type Ending =
  | settled(to: Text, delivery: Delivery)  // The notice was sent, or has failed for good.
  | nothing_owed
  | withdrawn       // It was out of date before the relay had it.
  | clock_set_back  // Its gap has to count from a new job (corrections.stet).

// Fails if this job is to be tried again.
fn send(job: jobs.Job<Text>) -> Ending {
  claim before mailer.send(_, letter, _) {
    any notice_for(_, asked, _) returned found {
      asked.value == job.value and found?.letter == letter
    }
  }

  notice = notice_for(database.state(), job, Clock.now()) else return :nothing_owed
  (news_id, to) = (notice.news_id, notice.letter.to)
  if notice.is_too_late { return :settled(to, Delivery { news_id, is_sent: false }) }
  if corrections.is_from_the_future(job, Clock.now()) { return :clock_set_back }

  wait = time_until_next(job, Clock.now())
  if wait > 0s { fail jobs.again_in(wait) }

  outcome = mailer.send(news_id, notice.letter, () => {
    notice_for(database.state(), job, Clock.now()) == notice
  })

  if outcome == :withdrawn { return :withdrawn }
  :settled(to, Delivery { news_id, is_sent: outcome == :sent })
}

fn time_until_next(job: jobs.Job<Text>, now: Moment) -> Duration {
  last = database.state().directory.for_mailing(job).last_notice_at else return 0s
  corrections.gap_start(job, last) + mailer.gap() - now
}

// This job is about to go, so whatever is still owed needs another.
fn save(edit state: State, edit tx: Tx, citizen: Text, ending: Ending) {
  if ending is :settled(to, delivery) { state.directory.record(citizen, to, delivery, tx.now) }
  if is_owed(state, citizen) { Notices {}.add(edit tx, citizen, citizen) }
}

fn letter_about(state: State, current: Appointment, news: News, to: Str, now: Moment) -> Letter {
  (what, in_time) = match news.kind {
    :moved => ("has been moved", "Please come at the new time.")
    :closed => ("is closed", "Please don't come at this time. You can book another.")
    :reopened => ("has been reopened", "It will go ahead at this time.")
  }

  advice = if current.has_ended(now) {
    "This time has passed. Please book another if you weren't seen."
  } else {
    in_time
  }

  var text = "Your appointment {what}.\n\n{describe(state, current.place)}\n"
  if news.reason is some(reason) { text.add("Reason: {reason}\n") }
  text.add("\n{advice}\n")
  if news.was != current.place { text.add("\nIt used to be:\n{describe(state, news.was)}\n") }
  Letter { to, subject: "Your appointment {what}", text }
}

fn describe(state: State, place: Place) -> Text {
  office = state.offices.get(place.office) else panic("offices are never deleted")
  counter = state.counters.get(place.counter) else panic("counters are never deleted")
  """
    When: {calendar.in_words(place.start)}, Estonian time
    Office: {office.name}
    Counter: {counter.name}
    """
}
