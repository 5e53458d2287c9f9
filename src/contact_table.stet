// The table of everyone's contact details. Only this module can read it, and it only gives a
// citizen's row to that citizen, to a clerk, or to a job that mails them.
import server/http { SignedIn, Staff }
import server/jobs
import server/store
import ./appointment { News }
import ./contact_details { Contact, Delivery, MailStatus }

// The key is the citizen.
pub type Directory { contacts: store.Table<Text, Contact> = store.Table() }

pub Directory is store.Tables

pub fn Directory.new() -> Directory { Directory {} }

fn Directory.of(self, citizen: Str) -> Contact { @contacts.get(citizen) else Contact {} }

pub fn Directory.own(self, citizen: SignedIn<Text>) -> Contact { @of(citizen.id) }

pub fn Directory.for_clerk(self, _clerk: Staff<Text>, citizen: Str) -> Contact { @of(citizen) }

pub fn Directory.for_mailing(self, job: jobs.Job<Text>) -> Contact { @of(job.value) }

pub fn Directory.mail_for(self, citizen: Str, news: News) -> MailStatus {
  @of(citizen).mail_for(news.id)
}

// Does nothing if the account has gone.
pub fn Directory.record(edit self, citizen: Str, to: Str, delivery: Delivery, now: Moment) {
  _ = @contacts.update(citizen, contact => contact.record(to, delivery, now))
}

pub fn Directory.put(edit self, citizen: Str, take contact: Contact) {
  @contacts.put(citizen, contact)
}

pub fn Directory.remove(edit self, citizen: Str) { @contacts.remove(citizen) }

// The citizens whose confirmed address has changed. `before` is the directory as this change began.
pub fn Directory.given_address_since(self, before: Directory) -> List<Text> {
  var citizens = List<Text>()
  _ = @contacts.all_changes(before.contacts, (citizen, was, saved) => {
    if saved?.confirmed_address() != was?.confirmed_address() { citizens.push(citizen) }
    true
  })

  citizens
}

pub fn Directory.has_only_changed_for(self, before: Directory, user: Str) -> Bool {
  @contacts.all_changes(before.contacts, (citizen, was, saved) => {
    citizen == user or was?.without_deliveries() == saved?.without_deliveries()
  })
}

pub spec fn Directory.has_same_row(self, other: Directory, citizen: Text) -> Bool {
  identical(@contacts.row(citizen), other.contacts.row(citizen))
}
