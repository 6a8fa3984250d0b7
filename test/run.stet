// A check of the built server, for what a simulation can't show: real sockets and files, and the
// largest requests. It runs in an empty folder, with the program's path in PROGRAM, a free port in
// PORT, and its address in URL.
import exec
import json { Json }
import settings
import unix
import web

data Login is Json { name: Text, password: Text }
data Session is Json { token: Text }

// Starts the server, and waits until it says that it's ready.
fn start() -> exec.Child {
  program = settings.program("PROGRAM") else panic("PROGRAM isn't set")
  options = exec.Start {
    output: :pipe,
    error: :inherit,
    overrides: exec.any_environment(),
    settings: [
      exec.EnvVar { name: "ADMIN_NAME", value: "admin" },
      exec.EnvVar { name: "ADMIN_PASSWORD", value: "admin password" },
    ],
  }

  :started(server) = exec.start(program, options) else panic("the server didn't start")
  if Exec.stream(server, :output)?.next() is none { panic("the server didn't start") }
  server
}

fn log_in(name: Str) -> web.Client {
  url = settings.url("URL") else panic("URL isn't set")
  var client = web.Client { site: web.site(url) }
  login = Login { name, password: "{name} password" }
  token = client.post_json<Session>("/login", json.encode(login)).token
  client.auth = web.bearer_from_secret(copy token, url)
  client
}

fn main() {
  server = start()
  admin = log_in("admin")
  _ = admin.post_json<json.Tree>("/libraries", `{"code":"elm","name":"Elm College"}`)

  // On Windows, :term is a kill.
  stopped = exec.stop(server, :term, 10s)
  if stopped is not :exited(0) and Process.system() is not :windows {
    panic("the server didn't stop cleanly")
  }
}
