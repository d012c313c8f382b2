// Signing up and logging in. An account can do nothing until an admin gives it a position. People
// choose their own passwords, so that an admin can't sign in their name.
import settings
import server/http { Anyone, NoLimit, Request, Response, SignedIn }
import server/members
import server/rules
import server/saved_state { Tx }
import server/verbs { Verbs }
import ./state { admin_role, database }

pub fn add_routes(edit router: http.Router<Text>) {
  router.write("POST /logout", log_out)

  // These hash a password, so they get a longer time limit.
  router.with(members.slow, group => {
    group.write("POST /join", join)
    group.write("POST /login", log_in)
  })
}

// server/members limits the rate of these two itself.
fn join(_: Anyone<NoLimit>, request: Request) -> Response {
  members.sign_up_by_name(request, database)
}

fn log_in(_: Anyone<NoLimit>, request: Request) -> Response {
  members.log_in_by_name(request, database)
}

fn log_out(caller: SignedIn<Text>, request: Request) -> Response {
  members.log_out(request, caller, database)
}

// If ADMIN_NAME adds an admin, or names a current one, they become the only admin.
pub fn set_admin_from_env() {
  // The others are demoted in the change that adds the new one, so that a crash can't leave both.
  members.add_admin_from_env_with(
    "ADMIN_NAME",
    "ADMIN_PASSWORD",
    database,
    admin_role,
    (draft, admin) => { demote_all_but(edit draft.tx, admin.id) },
  )

  name = settings.text("ADMIN_NAME") else return
  database.change(rules.no_caller(), (_, tx) => {
    if tx.members.by_name(name) is some(named) and named.role >= admin_role {
      demote_all_but(edit tx, named.id)
    }
  })
}

fn demote_all_but(edit tx: Tx, admin_id: Str) {
  tx.allow_when_full()
  for member in tx.members.list().items {
    if member.role >= admin_role and member.id != admin_id {
      members.set_role(edit tx, member.id, 0, members.allowed_by_app(), database)
    }
  }
}
