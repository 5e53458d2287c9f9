// How to reach a citizen, how they show that an address is theirs, and what has been mailed there.
import json { Json }

pub type Phone = Text where it.char_count() <= 30, "must have at most 30 characters"

const code_lifetime = 1h
const max_wrong_tries = 5
const max_codes_per_hour = 5

// A code is kept with its address, so it can't confirm another.
pub data Code { address: Text, digits: Text, asked_at: Moment, wrong_tries: Int = 0 }

pub fn Code.is_live(self, now: Moment) -> Bool {
  now - @asked_at < code_lifetime and @wrong_tries < max_wrong_tries
}

// How the mailing of one piece of news ended.
pub data Delivery { news_id: Text, is_sent: Bool }

// The last delivery is kept with its address, so a new address starts with none.
pub data Mailbox { address: Text, last: Delivery? = none }

pub type Email = unconfirmed(Code) | confirmed(Mailbox)

pub data Contact {
  phone: Phone? = none,
  email: Email? = none,
  codes_asked_at: List<Moment> = [],  // those that count against the hourly limit
  last_notice_at: Moment? = none,
}

pub fn Contact.address(self) -> Text? {
  match try @email {
    :unconfirmed(code) => code.address
    :confirmed(mailbox) => mailbox.address
  }
}

pub fn Contact.confirmed_address(self) -> Text? {
  if @email is some(:confirmed(mailbox)) { mailbox.address } else { none }
}

pub fn Contact.live_code(self, now: Moment) -> Code? {
  if @email is some(:unconfirmed(code)) and code.is_live(now) { code } else { none }
}

pub data TooManyCodes { wait: Duration }

// Replaces any address with this one, which `digits` will confirm.
pub fn Contact.ask_for_code(edit self, address: Str, digits: Str, now: Moment) {
  recent = @codes_asked_at.filter(asked_at => now < asked_at + 1h)
  if recent.size >= max_codes_per_hour { fail TooManyCodes { wait: recent[0] + 1h - now } }
  @codes_asked_at = recent + [now]
  @email = :unconfirmed(Code { address, digits, asked_at: now })
}

// Returns false for a bad code, and counts the try.
pub fn Contact.confirm(edit self, digits: Str, now: Moment) -> Bool {
  claim result
    == ((old @email) is some(:unconfirmed(code))
      and digits == code.digits
      and now.micros() - code.asked_at.micros() < 3_600_000_000
      and code.wrong_tries < 5)
  claim @address() == (old self).address()
  claim @confirmed_address()
    == if result { (old self).address() } else { (old self).confirmed_address() }

  // A wrong try is never free.
  claim if not result and @live_code(now) is some(code) {
    (old self).live_code(now) == Code { ..code, wrong_tries: code.wrong_tries - 1 }
  }

  code = @live_code(now) else return false
  if digits != code.digits {
    @email = :unconfirmed(Code { ..code, wrong_tries: code.wrong_tries + 1 })
    return false
  }

  @email = :confirmed(Mailbox { address: code.address })
  true
}

pub type MailStatus = no_address | waiting | sent | failed
pub MailStatus is Json { no_address as "none" }

pub fn Contact.mail_for(self, news_id: Str) -> MailStatus {
  some(:confirmed(mailbox)) = @email else return :no_address
  match mailbox.last {
    some(last) if last.news_id == news_id => if last.is_sent { :sent } else { :failed }
    else => :waiting
  }
}

// The address may have been replaced while the relay was taking the notice.
pub fn Contact.record(edit self, to: Str, delivery: Delivery, now: Moment) {
  if delivery.is_sent { @last_notice_at = now }
  if @confirmed_address() == to { @email = :confirmed(Mailbox { address: to, last: delivery }) }
}

// What only its citizen can change.
pub fn Contact.without_deliveries(self) -> Contact {
  var own = Contact { ..self, last_notice_at: none }
  if @confirmed_address() is some(address) { own.email = :confirmed(Mailbox { address }) }
  own
}
