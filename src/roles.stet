// What an account may do. A higher role includes the lower ones.
import server/members { Members }

pub const citizen_role = 0
pub const clerk_role = 1
pub const admin_role = 2

// Every citizen is a member, so they're read a page at a time.
pub fn has_admin_besides(accounts: Members, id: Str) -> Bool {
  var after = ""
  loop {
    page = accounts.list(after, 1_000)
    if page.items.any(member => member.role >= admin_role and member.id != id) { return true }
    after = page.next else return false
  }
}
