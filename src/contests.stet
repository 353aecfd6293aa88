// The routes that set up a contest, and show its terms to anyone.
import error
import json { Json }
import server/http { Anyone, Created, Reply, Request, Response, Staff }
import server/verbs { Verbs }
import ./boxes { MinOverlap }
import ./catalog { Catalog, Name }
import ./contest { Contest, Phase, Title }
import ./halves { Halves }
import ./ladder { Step }
import ./state { State, database }
import ./turns
import ./uploads

pub fn add_routes(edit router: http.Router<Text>) {
  router.read("GET /contests", list)
  router.read("GET /contests/:id", show)
  router.with(http.Options { max_body: 8 << 20, cpu: 2s }, group => {
    group.write("POST /contests", create)
  })

  router.with(turns.upload_options, group => group.write("PUT /contests/:id/answers", set_answers))
  router.write("POST /contests/:id/open", open)
}

data NewContest is Json {
  title: Title,
  public_scenes: List<Name>,
  private_scenes: List<Name>,
  labels: List<Name>,
  min_overlap: MinOverlap = 0.5,
  step: Step = 0.01,
}

pub data Summary is Json { id: Text, title: Text, phase: Phase }

fn summary(id: Str, contest: Contest) -> Summary {
  Summary { id, title: contest.title, phase: contest.phase }
}

fn create(organizer: Staff<Text>, request: Request, new: NewContest) -> Response {
  catalog = Catalog(new.public_scenes, new.private_scenes, new.labels)
  contest = Contest { title: new.title, min_overlap: new.min_overlap, step: new.step }
  database.write(request, organizer, (state, tx) => {
    id = tx.new_id()
    state.contests.insert(id, contest)
    state.catalogs.insert(id, Frozen.of(catalog))
    Created(summary(id, contest)).respond()
  })
}

// No route sends the answers back, and the reply doesn't even count them.
fn set_answers(organizer: Staff<Text>, request: Request, id: Str, file: http.Body) -> Response {
  catalog = database.state().catalog(id)
  turns.compute_and_save(
    request,
    file.bytes.size,
    () => uploads.read_answers(file.bytes, catalog),
    answers => database.write(request, organizer, (state, _) => {
      replace_answers(edit state, id, answers)
      http.empty(204)
    }),
  )
}

pub fn replace_answers(edit state: State, id: Str, answers: Halves) {
  // Both halves are replaced, so nobody is scored on answers that the organizer has corrected.
  claim if succeeds { state.has_answers(id, answers) }

  state.contest(id).check_phase(:draft)
  state.set_answers(id, answers)
}

fn open(organizer: Staff<Text>, request: Request, id: Str) -> Response {
  database.write(request, organizer, (state, _) => http.json_of(200, open_draft(edit state, id)))
}

pub fn open_draft(edit state: State, id: Str) -> Summary {
  var contest = state.contest(id)
  contest.check_phase(:draft)
  if not state.public_answers.has(id) {
    fail error.conflict("the contest has no answers yet", code: "no_answers")
  }

  contest.phase = :open
  state.contests.put(id, contest)
  summary(id, contest)
}

type PageSize = Int where 1 <= it <= 200
pub data Wanted is http.Query { from: Text = "", limit: PageSize = 50 }
pub data ContestPage { contests: List<Summary>, next: Text? }
ContestPage is Json { writes_null = true }

fn list(_: Anyone, request: Request, wanted: Wanted) -> ContestPage {
  database.read(request, state => contest_page(state, wanted))
}

pub fn contest_page(state: State, wanted: Wanted) -> ContestPage {
  page = state.contests.all().page(wanted.from, wanted.limit, (id, row) => summary(id, row))
  ContestPage { contests: page.items, next: page.next }
}

// It says how many scenes are public, but not which.
pub data Details is Json {
  id: Text,
  title: Text,
  phase: Phase,
  min_overlap: MinOverlap,
  step: Step,
  public_scene_count: Int,
  scenes: List<Text>,
  labels: List<Text>,
}

fn show(_: Anyone, request: Request, id: Str) -> Details {
  database.read(request, state => details(state, id))
}

pub fn details(state: State, id: Str) -> Details {
  (contest, catalog) = (state.contest(id), state.catalog(id))
  Details {
    id,
    title: contest.title,
    phase: contest.phase,
    min_overlap: contest.min_overlap,
    step: contest.step,
    public_scene_count: catalog.public_scenes.size,
    scenes: catalog.scenes,
    labels: catalog.labels,
  }
}
