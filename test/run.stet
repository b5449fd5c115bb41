// Runs the built server, for what a simulation can't show: real sockets, files and CPU limits.
import exec
import json { Json }
import settings
import unix
import web

data Registered is Json { sender: Text, key: Text }

fn token_of(name: Str) -> Text { "{name}-0123456789abcdef" }

// Starts the server, and waits until it says that it's ready.
fn start() -> exec.Child {
  program = settings.program("PROGRAM") else panic("PROGRAM isn't set")
  options = exec.Start {
    output: :pipe,
    error: :inherit,
    overrides: exec.any_environment(),
    settings: [
      exec.EnvVar { name: "ADMIN_TOKENS", value: "root:root-0123456789abcdef" },
      exec.EnvVar { name: "REVIEWER_TOKENS", value: "amina:amina-0123456789abcdef" },
      exec.EnvVar { name: "GATEWAY_TOKENS", value: "smsc:smsc-0123456789abcdef" },
    ],
  }

  :started(server) = exec.start(program, options) else panic("the server didn't start")
  if Exec.stream(server, :output)?.next() is none { panic("the server didn't start") }
  server
}

fn client(take token: Text) -> web.Client {
  url = settings.url("URL") else panic("URL isn't set")
  web.Client { site: web.site(url), auth: web.bearer_from_secret(token, url) }
}

fn main() {
  server = start()
  _ = client(token_of("root")).post_json<Registered>("/senders", `{"sender":"DUKA"}`)

  // On Windows, :term is a kill.
  stopped = exec.stop(server, :term, 10s)
  if stopped is not :exited(0) and Process.system() is not :windows {
    panic("the server didn't stop cleanly")
  }
}
