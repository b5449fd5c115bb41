// Runs the built server, for what a simulation can't show: real sockets, files and CPU limits.
import exec
import json { Json }
import settings
import tasks
import unix
import web

data Registered is Json { sender: Text, key: Text }

data Template is Json {
  id: Text,
  status: Text,
  sender: Text,
  still_covered_by: Text?,
  narrower_approvals: List<Text>?,
  search_cut_short: Bool?,
}

data Page is Json { templates: List<Template> }
data Verdict is Json { passes: Bool }

fn main() {
  var server = start()
  duka = register("DUKA")
  replace_longest_templates(duka)
  receipts = fill_quota_with_approvals(duka)

  _ = exec.stop(server, :kill, 0s)
  server = start()
  find_approvals_after_crash(duka)
  revoke_among_full_quota(duka, receipts)

  soko = register("SOKO")
  contrived = approve_contrived_templates(soko)
  revoke_with_wider_search_cut_short(soko, contrived)
  return_with_wider_search_cut_short(contrived)

  revoke_with_narrower_search_cut_short(register("ZURI"))
  flood_with_each_key(register("MAMA"))
  stop_cleanly(server)
}

// ## The server and its routes

fn token_of(name: Str) -> Text { "{name}-0123456789abcdef" }

// Starts the server, and waits until it says that it's ready.
fn start() -> exec.Child {
  program = settings.program("PROGRAM") else panic("PROGRAM isn't set")
  options = exec.Start {
    output: :pipe,
    error: :inherit,
    overrides: exec.any_environment(),
    settings: [
      exec.EnvVar { name: "ADMIN_TOKENS", value: "root:root-0123456789abcdef" },
      exec.EnvVar { name: "REVIEWER_TOKENS", value: "amina:amina-0123456789abcdef" },
      exec.EnvVar { name: "GATEWAY_TOKENS", value: "smsc:smsc-0123456789abcdef" },
    ],
  }

  :started(server) = exec.start(program, options) else panic("the server didn't start")
  if Exec.stream(server, :output)?.next() is none { panic("the server didn't start") }
  server
}

fn stop_cleanly(take server: exec.Child) {
  // On Windows, :term is a kill.
  stopped = exec.stop(server, :term, 10s)
  if stopped is not :exited(0) and Process.system() is not :windows {
    panic("the server didn't stop cleanly")
  }
}

fn client(take token: Text) -> web.Client {
  url = settings.url("URL") else panic("URL isn't set")
  web.Client { site: web.site(url), auth: web.bearer_from_secret(token, url) }
}

fn register(sender: Str) -> Registered {
  body = json.object().put("sender", sender).finish()
  client(token_of("root")).post_json<Registered>("/senders", body)
}

// Returns none if the sender has no room left.
fn try_to_submit(business: Registered, text: Str) -> Template? {
  body = json.object().put("text", text).put("category", "transactional").finish()
  call = web.Request { method: "POST", body: :json(body) }
  match client(business.key).send("/senders/{business.sender}/templates", call) {
    :response(response) if response.status == 201 => response.parse_json<Template>()
    :response(response) if response.status == 409 => none
    else => panic("a submission is neither saved nor refused")
  }
}

fn submit(business: Registered, text: Str) -> Template {
  try_to_submit(business, text) else panic("a sender has no room")
}

fn decide(template: Template, verb: Str, body: Str) -> Template {
  client(token_of("amina")).post_json<Template>(
    "/senders/{template.sender}/templates/{template.id}/{verb}",
    body,
  )
}

fn approve(template: Template) { _ = decide(template, "approve", `{}`) }

fn passes(message: Str) -> Bool {
  body = json.object().put("sender", "DUKA").put("message", message).finish()
  client(token_of("smsc")).post_json<Verdict>("/check", body).passes
}

// ## The longest templates, and a full sender

// The kinds that cost most to store, to compare and to match, each with a message that fits it.
const longest: List<(Text, Text)> = [
  ("🙂".repeat(1600), "🙂".repeat(1600)),
  (`{date}`.repeat(40), "29/02/2028".repeat(40)),
  (`{amount:20-40}`.repeat(40), "1".repeat(1600)),
  (
    `Dear valued customer of our shop {name:40} and {name:40}`
      + `{digits:50}{phone}{time}`.repeat(12)
      + `{digits:160}`.repeat(2),
    "Dear valued customer of our shop {"ũ".repeat(40)} and {"ũ".repeat(40)}"
      + ("1".repeat(50) + "+25471234567823:59").repeat(12)
      + "1".repeat(320),
  ),
]

// Each one's messages are left to pass on its copy's approval.
fn replace_longest_templates(duka: Registered) {
  for (text, _) in longest {
    first = submit(duka, text)
    approve(first)
    second = submit(duka, text)
    if second.status != "covered" { panic("a template doesn't cover itself") }

    approve(second)
    left = decide(first, "revoke", `{"reason":"Replaced"}`).still_covered_by
    if left != second.id { panic("an approved copy doesn't take over from its cover") }
  }
}

const receipt = `{code:10} Confirmed. KES {amount:12} sent to {text:30} on {date}. Till `

// Approves nearly as many templates as one key allows, which differ only at their ends. Returns the
// last batch, which ends in "9-0" to "9-498".
fn fill_quota_with_approvals(duka: Registered) -> List<Template> {
  batches = tasks.map_index(10, batch => {
    List.filled_by(499, n => submit(duka, "{receipt}{batch}-{n}"))
  })

  _ = tasks.map_index(10, batch => {
    for template in batches[batch] { approve(template) }
  })

  batches[9]
}

fn find_approvals_after_crash(duka: Registered) {
  for (_, message) in longest {
    if not passes(message) { panic("an approval is lost") }
  }

  if passes("1".repeat(65_000)) { panic("an overlong message passes") }
  if submit(duka, "{receipt}9-498").status != "covered" { panic("a late approval isn't found") }
  if client(duka.key).get_json<Page>("/senders/DUKA/templates?limit=100").templates.size != 100 {
    panic("the page isn't full")
  }
}

// Ordinary approvals don't cut either side's search short, however many there are.
fn revoke_among_full_quota(duka: Registered, last_batch: [Template]) {
  wider = submit(duka, receipt + `9-{amount:3}`)
  approve(wider)
  revoked = decide(last_batch[498], "revoke", `{"reason":"No"}`)
  if revoked.still_covered_by != wider.id { panic("a revocation doesn't name a late approval") }
  if revoked.search_cut_short is not none { panic("an ordinary search is cut short") }

  widely_revoked = decide(wider, "revoke", `{"reason":"No"}`)
  if widely_revoked.narrower_approvals != last_batch[..100].map(each => each.id) {
    panic("a revocation doesn't list the oldest narrower approvals")
  }

  if widely_revoked.search_cut_short is not none { panic("an ordinary search is cut short") }
}

// ## Searches that are cut short

// Three templates of one wording. Comparing it with all the rest of its sender's approvals would
// take longer than a request may.
data Contrived { approved: Template, duplicate: Template, pending: Template }

fn approve_contrived_templates(business: Registered) -> Contrived {
  texts = List.filled_by(1600, n => {
    `{amount:40}`.repeat(38) + "\{amount:{1 + n / 40}-40}\{amount:{1 + n % 40}-40}"
  })

  templates = tasks.map(texts, max_tasks: 10, text => submit(business, text))
  (duplicate, pending) = (submit(business, texts[0]), submit(business, texts[0]))
  _ = tasks.map(templates + [duplicate], max_tasks: 10, template => approve(template))
  Contrived { approved: templates[0], duplicate, pending }
}

fn revoke_with_wider_search_cut_short(business: Registered, contrived: Contrived) {
  revoked = decide(contrived.approved, "revoke", `{"reason":"No"}`)
  if revoked.still_covered_by != contrived.duplicate.id {
    panic("a revocation doesn't name a duplicate")
  }

  if revoked.search_cut_short != true { panic("a revocation doesn't say that it was cut short") }

  shown =
    client(business.key).get_json<Template>("/senders/{revoked.sender}/templates/{revoked.id}")
  if shown.status != "revoked" { panic("a revocation that was cut short isn't saved") }
  if shown.search_cut_short is not none { panic("a template's route says that it was cut short") }
}

// `contrived.approved` has been revoked by now, so the duplicate is the one to name.
fn return_with_wider_search_cut_short(contrived: Contrived) {
  returned = decide(contrived.pending, "return", `{"reason":"No"}`)
  if returned.status != "returned" or returned.still_covered_by != contrived.duplicate.id {
    panic("a return doesn't name a duplicate")
  }

  if returned.search_cut_short != true { panic("a return doesn't say that it was cut short") }
}

// The first copy is soon found to be wider, but ruling them all out as narrower takes too long.
fn revoke_with_narrower_search_cut_short(business: Registered) {
  amounts = `{amount:40}`.repeat(8)
  refused = submit(business, amounts + ` {digits:4-4}`)
  narrower = submit(business, "11111111 1234")
  copies = tasks
    .map_index(10, _ => {
      List.filled_by(300, _ => submit(business, amounts + ` {digits:4}`))
    })
    .flat_map(batch => batch)

  _ = tasks.map([refused, narrower] + copies, max_tasks: 10, template => approve(template))
  revoked = decide(refused, "revoke", `{"reason":"No"}`)
  if revoked.search_cut_short != true { panic("a revocation doesn't say that it was cut short") }
  if revoked.still_covered_by != copies.map(each => each.id).min() {
    panic("the search for narrower approvals hides a wider one")
  }

  if revoked.narrower_approvals != [narrower.id] { panic("what a search had found is dropped") }
}

// ## Floods

// Several callers at once overrun each key's quota, and a decision is then made among what's left.
fn flood_with_each_key(take business: Registered) {
  (wide, narrow) = (submit(business, `Code {digits:4}`), submit(business, "Code 1"))
  for template in [wide, narrow] { approve(template) }
  for _ in 0..3 {
    business =
      client(token_of("root")).post_json<Registered>("/senders/{business.sender}/key", `{}`)
    accepted = tasks.map_index(
      10,
      _ => List.filled_by(510, _ => try_to_submit(business, "Hello") is not none),
    )
    if accepted.sum(batch => batch.count(is_saved => is_saved)) != 5000 {
      panic("a new key's quota isn't 5,000")
    }
  }

  if decide(wide, "revoke", `{"reason":"No"}`).narrower_approvals != [narrow.id] {
    panic("a flood hides a narrower approval")
  }
}
