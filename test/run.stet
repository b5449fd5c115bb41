// Runs the built server, for what a simulation can't show: real sockets, files and CPU limits.
import exec
import json { Json }
import settings
import tasks
import unix
import web

data Registered is Json { sender: Text, key: Text }
data Template is Json { id: Text, status: Text }
data Page is Json { templates: List<Template> }
data Verdict is Json { passes: Bool }

fn token_of(name: Str) -> Text { "{name}-0123456789abcdef" }

// Starts the server, and waits until it says that it's ready.
fn start() -> exec.Child {
  program = settings.program("PROGRAM") else panic("PROGRAM isn't set")
  options = exec.Start {
    output: :pipe,
    error: :inherit,
    overrides: exec.any_environment(),
    settings: [
      exec.EnvVar { name: "ADMIN_TOKENS", value: "root:root-0123456789abcdef" },
      exec.EnvVar { name: "REVIEWER_TOKENS", value: "amina:amina-0123456789abcdef" },
      exec.EnvVar { name: "GATEWAY_TOKENS", value: "smsc:smsc-0123456789abcdef" },
    ],
  }

  :started(server) = exec.start(program, options) else panic("the server didn't start")
  if Exec.stream(server, :output)?.next() is none { panic("the server didn't start") }
  server
}

fn client(take token: Text) -> web.Client {
  url = settings.url("URL") else panic("URL isn't set")
  web.Client { site: web.site(url), auth: web.bearer_from_secret(token, url) }
}

fn submit(business: web.Client, text: Str) -> Template {
  body = json.object().put("text", text).put("category", "transactional").finish()
  business.post_json<Template>("/senders/DUKA/templates", body)
}

fn approve(id: Str) {
  _ = client(token_of("amina")).post_json<Template>("/senders/DUKA/templates/{id}/approve", `{}`)
}

fn passes(message: Str) -> Bool {
  body = json.object().put("sender", "DUKA").put("message", message).finish()
  client(token_of("smsc")).post_json<Verdict>("/check", body).passes
}

const receipt = `{code:10} Confirmed. KES {amount:12} sent to {text:30} on {date}. Till `

fn main() {
  var server = start()
  key = client(token_of("root")).post_json<Registered>("/senders", `{"sender":"DUKA"}`).key
  duka = client(key)

  // The longest templates, of the kinds that cost most to store, to compare and to match.
  longest = [
    ("🙂".repeat(1600), "🙂".repeat(1600)),
    (`{date}`.repeat(160), "29/02/2028".repeat(160)),
    (`{amount:2}`.repeat(800), "1".repeat(1600)),
  ]

  for (text, _) in longest {
    approve(submit(duka, text).id)
    if submit(duka, text).status != "covered" { panic("a template doesn't cover itself") }
  }

  // Nearly as many approvals as a sender may have, which differ only at their ends.
  batches = tasks.map_index(10, batch => {
    List.filled_by(499, n => submit(duka, "{receipt}{batch}-{n}").id)
  })

  _ = tasks.map_index(10, batch => {
    for id in batches[batch] { approve(id) }
  })

  _ = exec.stop(server, :kill, 0s)
  server = start()
  for (_, message) in longest {
    if not passes(message) { panic("an approval is lost") }
  }

  if passes("1".repeat(65_000)) { panic("an overlong message passes") }
  if submit(duka, "{receipt}9-498").status != "covered" { panic("a late approval isn't found") }
  if duka.get_json<Page>("/senders/DUKA/templates?limit=100").templates.size != 100 {
    panic("the page isn't full")
  }

  // On Windows, :term is a kill.
  stopped = exec.stop(server, :term, 10s)
  if stopped is not :exited(0) and Process.system() is not :windows {
    panic("the server didn't stop cleanly")
  }
}
