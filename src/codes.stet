// Mails the codes that confirm an address.
import server/http
import server/jobs
import ./contact_details { Code }
import ./mailer { Letter }
import ./state { database }

// A job holds only its citizen's id, and their code is looked up at each try.
pub data Codes {}
pub Codes is jobs.Queue { name = "codes" }

pub fn add_jobs(edit router: http.Router<Text>) {
  router.background(() => {
    if mailer.is_set_up() {
      Codes {}.run_calls(database, :exact, mail_code, mailer.queue_options)
    }
  })
}

fn mail_code(job: jobs.Job<Text>) {
  letter = code_letter(job) else return
  _ = mailer.send(job.idempotency_key, letter, () => code_letter(job) == letter)
}

fn code_letter(job: jobs.Job<Text>) -> Letter? {
  Code { address, digits, .. } =
    try database.state().directory.for_mailing(job).live_code(Clock.now())
  text = """
    Your code is {digits}

    Use it within an hour, to have news of your appointment sent to this address.
    If you didn't ask for it, you can ignore this message.
    """
  Letter { to: address, subject: "Confirm your email address", text }
}
