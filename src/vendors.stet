// The routes by which the organizer admits vendors to a contest.
import error
import json { Json }
import server/http { Created, Reply, Request, Response, Staff }
import server/verbs { Verbs }
import ./contest { Vendor }
import ./state { database, organizer_role }

const max_vendors = 1_000

pub fn add_routes(edit router: http.Router<Text>) {
  router.read("GET /contests/:id/vendors", list)
  router.write("POST /contests/:id/vendors", admit)
}

data Admission is Json { name: Text }
data Admitted is Json { vendors: List<Text> }

fn admit(organizer: Staff<Text>, request: Request, id: Str, admission: Admission) -> Response {
  database.write(request, organizer, (state, tx) => {
    if state.contest(id).phase == :closed {
      fail error.conflict("the contest has closed", code: "wrong_phase")
    }

    member = tx.members.by_name(admission.name)
      else fail error.bad_request("no account has that name", code: "no_account")
    if member.role >= organizer_role {
      fail error.conflict("an organizer can't be a vendor", code: "is_organizer")
    }

    if state.vendors.has((id, member.id)) {
      fail error.conflict("that vendor has already been admitted", code: "already_admitted")
    }

    if state.vendors.count_under(id) >= max_vendors {
      fail error.conflict("a contest has at most {max_vendors} vendors", code: "too_many_vendors")
    }

    state.vendors.insert((id, member.id), Vendor { name: member.name })
    Created(Admission { name: member.name }).respond()
  })
}

fn list(_: Staff<Text>, request: Request, id: Str) -> Admitted {
  database.read(request, state => {
    _ = state.contest(id)
    Admitted { vendors: state.vendors.all().under(id).values().map(vendor => vendor.name).sorted() }
  })
}
