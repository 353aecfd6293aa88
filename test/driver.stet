// What scripts need to start the built server, and to set up a contest on it.
import exec
import json { Json }
import settings
import web

data Login is Json { name: Text, password: Text }
data Session is Json { token: Text }

pub data Terms is Json {
  title: Text,
  public_scenes: List<Text>,
  private_scenes: List<Text>,
  labels: List<Text>,
}

data Contest is Json { id: Text }
data Admission is Json { name: Text }

// The first line of an entry, without its line break. It serves for the answers too.
pub const header = "scene,label,left,top,right,bottom,confidence"

const password = "a long password"

// Starts the server, and waits until it says that it's ready.
pub fn start(memory: Setting = "1500M", folder: Setting = "data") -> exec.Child {
  program = settings.program("PROGRAM") else panic("PROGRAM isn't set")
  options = exec.Start {
    output: :pipe,
    error: :inherit,
    overrides: exec.any_environment(),
    settings: [
      exec.EnvVar { name: "ORGANIZER_NAME", value: "olga" },
      exec.EnvVar { name: "ORGANIZER_PASSWORD", value: password },
      exec.EnvVar { name: "STET_MEMORY", value: memory },
      exec.EnvVar { name: "DATA", value: folder },
    ],
  }

  :started(server) = exec.start(program, options) else panic("the server didn't start")
  if Exec.stream(server, :output)?.next() is none { panic("the server didn't start") }
  server
}

pub fn sign_in(url: Url, path: Url, name: Str) -> web.Client {
  var client = web.Client { site: web.site(url), timeout: 5m }
  token = client.post_json<Session>(path, json.encode(Login { name, password })).token
  client.auth = web.bearer_from_secret(copy token, url)
  client
}

pub fn upload(method: Str, file: Str) -> web.Request {
  web.Request { method, body: :bytes("text/csv", file.bytes) }
}

// Returns the contest's id.
pub fn open_contest(olga: web.Client, terms: Terms, answers: Str, vendors: [Text]) -> Text {
  id = olga.post_json<Contest>("/contests", json.encode(terms)).id
  _ = olga.request("/contests/{id}/answers", upload("PUT", answers))
  for vendor in vendors {
    _ = olga.post_json<Admission>("/contests/{id}/vendors", json.encode(Admission { name: vendor }))
  }

  _ = olga.post("/contests/{id}/open", :empty)
  id
}
