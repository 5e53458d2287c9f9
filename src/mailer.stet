// The mail relay, and one try at handing it a letter.
import settings
import smtp
import server/jobs
import server/mail

pub type Mailer { relay: mail.Relay, sender: smtp.Address, gap: Duration }

// Returns none if there's no relay.
pub fn from_settings() -> Mailer? {
  if not settings.has("SMTP") { return none }
  sender = settings.parsed("MAIL_FROM", smtp.Address.parse_international, "an email address")
    else fail settings.invalid("MAIL_FROM", "is needed with SMTP")

  gap = Duration.from_seconds(settings.int("MAIL_GAP", min: 0) else 600)

  // The library only gives a relay without TLS if it's on this machine.
  relay = mail.relay_plain("SMTP") catch _ { mail.relay("SMTP") }
  Mailer { relay, sender, gap }
}

pub fn is_set_up() -> Bool { settings.Given<Mailer?>.get() is not none }

// The least time between one citizen's notices.
pub fn gap() -> Duration {
  settings.Given<Mailer?>.get()?.gap else panic("no queue is run without a relay")
}

// A try and the wait after it come to less than five minutes. The pace of each queue is `:exact`,
// since any other would let the failures of one address slow the rest.
const try_options: mail.Options = mail.Options { command_timeout: 1m, timeout: 3m }

pub const queue_options: jobs.Options = jobs.Options {
  waits: jobs.doubling(1s, 90s),
  try_timeout: 200s,
  give_up: :not_ever,
  max_concurrent: 50,
}

pub data Letter { to: Text, subject: Text, text: Text }

pub type Outcome = sent | refused | withdrawn

// Fails if it's worth another try. A relay may be slow, so `is_wanted` is asked at the last moment
// at which the letter can be withdrawn. `key` lets a mailbox hide a repeat.
pub fn send(key: Str, letter: Letter, is_wanted: fn() -> Bool) -> Outcome {
  some(mailer) = settings.Given<Mailer?>.get() else panic("no queue is run without a relay")
  address = smtp.Address.parse_international(letter.to) else return :refused
  email = smtp.Mail {
    sender: smtp.Mailbox { name: "", address: mailer.sender },
    to: [smtp.Mailbox { name: "", address }],
    subject: letter.subject,
    text: letter.text,
  }

  var is_withdrawn = false
  verdict = mail.try_send_smtp_if(mailer.relay, key, email, try_options, confirm: () => {
    is_withdrawn = not is_wanted()
    not is_withdrawn
  })

  if is_withdrawn { return :withdrawn }
  if verdict is :give_up(_, _) { return :refused }
  jobs.require_sent(verdict)
  :sent
}
