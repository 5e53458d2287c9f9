// The mail relay, and one try at handing it a letter.
import codec
import error
import settings
import sha256
import smtp
import server/jobs
import server/mail

pub type Mailer { relay: mail.Relay, sender: smtp.Address, gap: Duration }

// Returns none if there's no relay.
pub fn from_settings() -> Mailer? {
  if not settings.has("SMTP") { return none }
  sender = settings.parsed("MAIL_FROM", smtp.Address.parse, "an email address")
    else fail settings.invalid("MAIL_FROM", "is needed with SMTP")

  gap = Duration.from_seconds(settings.int("MAIL_GAP", min: 0) else 600)

  // The library only gives a relay without TLS if it's on this machine.
  relay = mail.relay_plain("SMTP") catch _ { mail.relay("SMTP") }
  Mailer { relay, sender, gap }
}

pub fn is_set_up() -> Bool { settings.Given<Mailer?>.get() is not none }

// The least time between one citizen's notices.
pub fn gap() -> Duration {
  settings.Given<Mailer?>.get()?.gap else panic("no queue is run without a relay")
}

// A try and the wait after it come to less than five minutes. The pace of each queue is `:exact`,
// since any other would let the failures of one address slow the rest.
const try_options: mail.Options = mail.Options { command_timeout: 30s, timeout: 3m }

pub const queue_options: jobs.Options = jobs.Options {
  waits: jobs.doubling(1s, 90s),
  try_timeout: 200s,
  give_up: :not_ever,
  // Fewer would soon all be hanging, and many more overflow a relay's backlog of connections.
  max_concurrent: 100,
}

pub data Letter { to: Text, subject: Text, text: Text }

pub type Outcome = sent | refused | withdrawn

data Withdrawn {}

// Fails if it's worth another try. A relay may be slow, so `is_wanted` is asked at the last moment
// at which the letter can be withdrawn. `key` lets a mailbox hide a repeat.
//
// `mail.try_send_smtp_if` would either retry many of a letter's final refusals, or give up on every
// letter when the relay refuses the service itself. So this reads the receipt.
pub fn send(key: Str, letter: Letter, is_wanted: fn() -> Bool) -> Outcome {
  some(mailer) = settings.Given<Mailer?>.get() else panic("no queue is run without a relay")
  to = smtp.Address.parse_international(letter.to)?.with_ascii_domain() else return :refused
  message = write_message(mailer.sender, to, letter, key)
  var session = mail.new_session(mailer.relay, try_options)
  result = session.send_raw(
    mailer.sender,
    [to],
    mail.RawOptions { eight_bit: :allow },
    (edit body) => {
      body.write(message)
      if not is_wanted() { fail Withdrawn {} }
    },
  ) catch Withdrawn(_) {
    return :withdrawn
  }

  session.close()
  match result {
    :accepted(_) => :sent
    :rejected(receipt) if receipt.stage != :sender and not may_blame_setup(receipt.message) =>
      :refused
    :rejected(receipt)
        | :retry(receipt)
        | :outcome_unknown(receipt)
        | :partly_accepted(receipt) => {
      why = receipt.connect_error else "code {receipt.code} at {receipt.stage}"
      fail error.other("the relay didn't take the mail: {why}")
    }
  }
}

// Whether a reply's text begins with a status that refuses the sender, or that refuses by policy.
fn may_blame_setup(reply: Str) -> Bool {
  text = reply.trim_start()
  if text.strip_prefix("5.1.") is some(detail) { return leading_digits(detail) is "7" | "8" }
  text.strip_prefix("5.7.") is some(detail) and leading_digits(detail) != ""
}

const digits = ascii_set("0123456789")

fn leading_digits(text: Str) -> Str { text[..text.skip(0, digits)] }

fn write_message(sender: smtp.Address, to: smtp.Address, letter: Letter, key: Str) -> Text {
  email = smtp.Mail {
    sender: smtp.Mailbox { name: "", address: sender },
    to: [smtp.Mailbox { name: "", address: to }],
    subject: letter.subject,
    text: letter.text,
  }

  var message = ""
  id = codec.hex(sha256.sha256("{key} {letter.to}")[..16])
  email.write(Clock.now(), id, edit message) catch _ { panic("the headers are the program's own") }
  message
}
