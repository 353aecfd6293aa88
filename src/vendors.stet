// The routes by which the organizer admits vendors to a contest.
import error
import json { Json }
import server/http { Created, Reply, Request, Response, Staff }
import server/verbs { Verbs }
import ./accounts { Account }
import ./contest { Vendor }
import ./state { State, database, organizer_role, vendors_in }

const max_vendors = 1_000

pub fn add_routes(edit router: http.Router<Text>) {
  router.read("GET /contests/:id/vendors", list)
  router.write("POST /contests/:id/vendors", admit)
}

pub data Admission is Json { name: Text }
pub data Admitted is Json { vendors: List<Text> }

fn admit(organizer: Staff<Text>, request: Request, id: Str, admission: Admission) -> Response {
  database.write(request, organizer, (state, tx) => {
    account = accounts.find_by_name(tx.members, admission.name)
    Created(add_vendor(edit state, id, account)).respond()
  })
}

pub fn add_vendor(edit state: State, id: Str, account: Account?) -> Admission {
  if state.contest(id).phase == :closed {
    fail error.conflict("the contest has closed", code: "wrong_phase")
  }

  member = account else fail error.bad_request("no account has that name", code: "no_account")
  if member.role >= organizer_role {
    fail error.conflict("an organizer can't be a vendor", code: "is_organizer")
  }

  if state.vendors.has((id, member.id)) {
    fail error.conflict("that vendor has already been admitted", code: "already_admitted")
  }

  if state.vendors.count_under(id) >= max_vendors {
    fail error.conflict("a contest has at most {max_vendors} vendors", code: "too_many_vendors")
  }

  state.vendors.insert((id, member.id), Vendor { name: member.name })
  Admission { name: member.name }
}

fn list(_: Staff<Text>, request: Request, id: Str) -> Admitted {
  database.read(request, state => admitted(state, id))
}

pub fn admitted(state: State, id: Str) -> Admitted {
  _ = state.contest(id)
  Admitted { vendors: vendors_in(state.vendors, id).map(((_, vendor)) => vendor.name).sorted() }
}
