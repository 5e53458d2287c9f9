// Signing up, logging in, leaving, and appointing clerks.
import error
import server/account
import server/http { Anyone, NoLimit, Request, Response, SignedIn, Staff }
import server/members
import server/verbs { Verbs }
import ./roles { admin_role, citizen_role, clerk_role, has_admin_besides }
import ./state { database, State }

pub fn add_routes(edit router: http.Router<Text>) {
  router.write("POST /logout", log_out)
  router.write("PUT /clerks/:name", appoint_clerk)
  router.write("DELETE /clerks/:name", dismiss_clerk)

  // These hash a password, so they get a longer time limit.
  router.with(members.slow, group => {
    group.write("POST /join", join)
    group.write("POST /login", log_in)
    group.write("DELETE /me", leave)
  })

  members.on_removed(edit router, database, State.remove_member)
}

// server/members limits these two itself. Give any other route that lets anyone write a rate limit
// (`stet doc http.Limit`).
fn join(_: Anyone<NoLimit>, request: Request) -> Response {
  members.sign_up_by_name(request, database)
}

fn log_in(_: Anyone<NoLimit>, request: Request) -> Response {
  members.log_in_by_name(request, database)
}

fn log_out(caller: SignedIn<Text>, request: Request) -> Response {
  members.log_out(request, caller, database)
}

// Ten minutes after logging in, a member has to send their password to do this.
fn leave(caller: SignedIn<Text>, request: Request) -> Response {
  password = account.password_if_sent(request)
  members.confirm_caller(request, caller, password, database, grace: 600s)
  database.write(request, caller, (state, tx) => {
    if tx.role >= admin_role and not has_admin_besides(tx.members, tx.user_id) {
      fail error.conflict("The only admin can't leave.", code: "last_admin")
    }

    tx.allow_when_full()
    state.directory.remove(tx.user_id)  // now, though the rest of their rows go just after
    members.remove_account(edit tx, tx.user_id, members.as_self(), database)
    http.empty(204)
  })
}

fn appoint_clerk(admin: Staff<Text>, request: Request, name: Str) -> Response {
  set_role(admin, request, name, clerk_role)
}

fn dismiss_clerk(admin: Staff<Text>, request: Request, name: Str) -> Response {
  set_role(admin, request, name, citizen_role)
}

fn set_role(admin: Staff<Text>, request: Request, name: Str, role: Int) -> Response {
  if admin.role < admin_role { fail error.forbidden() }
  database.write(request, admin, (_, tx) => {
    // `by_name` would miss a name that looks like an address, since no name is ever confirmed.
    member = error.found(tx.members.any_by_name(name))
    members.set_role(edit tx, member.id, role, members.as_staff(admin), database)
    http.empty(204)
  })
}
