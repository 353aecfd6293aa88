// The routes that set up a contest.
import json { Json }
import server/http { Created, Reply, Request, Response, Staff }
import server/verbs { Verbs }
import ./contest { Contest, Phase, Title }
import ./state { database }

pub fn add_routes(edit router: http.Router<Text>) { router.write("POST /contests", create) }

data NewContest is Json { title: Title }
data ContestReply is Json { id: Text, title: Text, phase: Phase }

fn create(organizer: Staff<Text>, request: Request, new: NewContest) -> Response {
  database.write(request, organizer, (state, tx) => {
    id = tx.new_id()
    contest = Contest { title: new.title }
    state.contests.insert(id, contest)
    Created(ContestReply { id, title: contest.title, phase: contest.phase }).respond()
  })
}
