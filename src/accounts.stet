// Signing up, logging in and out, finding an account, and who the organizer is. An account can't be
// deleted, since its entries are part of a contest's record.
import server/http { Anyone, NoLimit, Request, Response, SignedIn }
import server/members { Members }
import server/verbs { Verbs }
import ./state { database, organizer_role }

pub fn add_routes(edit router: http.Router<Text>) {
  router.write("POST /logout", log_out)

  // These hash a password, so they get a longer time limit.
  router.with(members.slow, group => {
    group.write("POST /join", join)
    group.write("POST /login", log_in)
  })
}

// server/members limits how often these two may be called.
fn join(_: Anyone<NoLimit>, request: Request) -> Response {
  members.sign_up_by_name(request, database)
}

fn log_in(_: Anyone<NoLimit>, request: Request) -> Response {
  members.log_in_by_name(request, database)
}

fn log_out(caller: SignedIn<Text>, request: Request) -> Response {
  members.log_out(request, caller, database)
}

pub data Account { id: Text, name: Text, role: Int }

// An email address is just a name here, and is never confirmed. `Members.by_name` passes over an
// address that isn't confirmed, so it would never find ann@acme.com.
pub fn find_by_name(everyone: Members, name: Str) -> Account? {
  member = try everyone.any_by_name(name)
  Account { id: member.id, name: member.name, role: member.role }
}

// If no account has the name in the settings, this makes it the organizer. Every earlier one is
// retired in that same change, so a crash can't leave two, or none.
pub fn appoint_organizer() {
  members.add_admin_from_env_with(
    "ORGANIZER_NAME",
    "ORGANIZER_PASSWORD",
    database,
    organizer_role,
    (draft, appointed) => {
      for member in draft.tx.members.list().items {
        if member.role >= organizer_role and member.id != appointed.id {
          members.disable(edit draft.tx, member.id, members.allowed_by_app(), database)
        }
      }
    },
  )
}
