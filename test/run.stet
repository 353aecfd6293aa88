// Runs the built server, for what a simulation can't show: real sockets, files, time and memory.
// It starts in an empty folder, with the program's path in PROGRAM and its address in URL.
import exec
import json { Json }
import settings
import web

data Login is Json { name: Text, password: Text }
data Session is Json { token: Text }

data Terms is Json {
  title: Text,
  public_scenes: List<Text>,
  private_scenes: List<Text>,
  labels: List<Text>,
}

data Contest is Json { id: Text, phase: Text }

const password = "a long password"

// Starts the server, and waits until it says that it's ready.
fn start() -> exec.Child {
  program = settings.program("PROGRAM") else panic("PROGRAM isn't set")
  options = exec.Start {
    output: :pipe,
    error: :inherit,
    overrides: exec.any_environment(),
    settings: [
      exec.EnvVar { name: "ORGANIZER_NAME", value: "olga" },
      exec.EnvVar { name: "ORGANIZER_PASSWORD", value: password },
    ],
  }

  :started(server) = exec.start(program, options) else panic("the server didn't start")
  if Exec.stream(server, :output)?.next() is none { panic("the server didn't start") }
  server
}

fn main() {
  url = settings.url("URL") else panic("URL isn't set")
  var api = web.Client { site: web.site(url) }, server = start()
  token = api.post_json<Session>("/login", json.encode(Login { name: "olga", password })).token
  api.auth = web.bearer_from_secret(copy token, url)
  terms = Terms { title: "Bins", public_scenes: ["a"], private_scenes: ["b"], labels: ["milk"] }
  contest = api.post_json<Contest>("/contests", json.encode(terms))
  if contest.phase != "draft" { panic("a new contest isn't a draft") }
  if exec.stop(server, :term, 10s) is not :exited(0) { panic("the server didn't stop cleanly") }
}
