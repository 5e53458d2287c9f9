// Everyone's contact details. Only this module can read the table, and it only gives a citizen's
// row to that citizen, to a clerk, or to a job that mails them.
import server/http { SignedIn, Staff }
import server/jobs
import server/store
import ./contact { Contact }

// The key is the citizen.
pub type Directory { contacts: store.Table<Text, Contact> = store.Table() }

pub Directory is store.Tables

pub fn Directory.new() -> Directory { Directory {} }

fn Directory.of(self, citizen: Str) -> Contact { @contacts.get(citizen) else Contact {} }

pub fn Directory.own(self, citizen: SignedIn<Text>) -> Contact { @of(citizen.id) }

pub fn Directory.for_clerk(self, _clerk: Staff<Text>, citizen: Str) -> Contact { @of(citizen) }

pub fn Directory.for_mailing(self, job: jobs.Job<Text>) -> Contact { @of(job.value) }

pub fn Directory.put(edit self, citizen: Str, take contact: Contact) {
  @contacts.put(citizen, contact)
}

pub fn Directory.remove(edit self, citizen: Str) { @contacts.remove(citizen) }

// `before` is the directory as this change began.
pub fn Directory.has_only_changed_for(self, before: Directory, user: Str) -> Bool {
  @contacts.all_changes(before.contacts, (citizen, _, _) => citizen == user)
}
