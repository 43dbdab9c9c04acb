// A check of the built server, for what a simulation can't show: real sockets and files, and speed.
import exec
import json { Json }
import settings
import web

data Login is Json { name: Text, password: Text }
data Session is Json { token: Text }
data Hotel is Json { name: Text, district: Text, class: Text }
data Register is Json { hotels: List<Hotel> }

// Starts the server, and waits until it says that it's ready.
fn start() -> exec.Child {
  program = settings.program("PROGRAM") else panic("PROGRAM isn't set")
  options = exec.Start {
    output: :pipe,
    error: :inherit,
    settings: [
      exec.EnvVar { name: "HEAD_NAME", value: "head" },
      exec.EnvVar { name: "HEAD_PASSWORD", value: "head password" },
    ],
    overrides: exec.any_environment(),
  }

  :started(server) = exec.start(program, options) else panic("the server didn't start")
  if Exec.stream(server, :output)?.next() is none { panic("the server didn't start") }
  server
}

fn main() {
  url = settings.url("URL") else panic("URL isn't set")
  var api = web.Client { site: web.site(url) }, server = start()
  login = Login { name: "head", password: "head password" }
  token = api.post_json<Session>("/login", json.encode(login)).token
  api.auth = web.bearer_from_secret(copy token, url)
  hotel = Hotel { name: "Palms", district: "North", class: "Luxury" }
  _ = api.post_json<Hotel>("/hotels", json.encode(hotel))

  _ = exec.stop(server, :kill, 0s)
  server = start()
  if api.get_json<Register>("/hotels").hotels != [hotel] { panic("the hotel is lost") }
  if exec.stop(server, :term, 10s) is not :exited(0) { panic("the server didn't stop cleanly") }
}
