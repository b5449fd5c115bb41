// What the tests in this folder share. Each of them runs the real server on a simulated network,
// disk and clock. A helper that only one file needs is at the top of that file.
import json
import server/scenarios { Reply, TestClient, as_user, power_loss, start }
import /src/main

with scenarios

// ## The server and its staff

pub fn token_of(name: Str) -> Text { "{name}-0123456789abcdef" }

pub fn with_server(scene: fn()) { with_server_on([], scene) }

// `stored` is what's in the data folder at the start.
pub fn with_server_on(stored: [(Str, [u8])], scene: fn()) {
  names = stored.map(((name, _)) => "data/{name}")
  files = List.filled_by(names.size, at => (names[at][..], stored[at].1))
  reviewers = ["amina", "otieno", "wanjiru"].map(name => "{name}:{token_of(name)}").join(",")
  tokens = [
    "ADMIN_TOKENS=root:{token_of("root")}",
    "REVIEWER_TOKENS={reviewers}",
    "GATEWAY_TOKENS=smsc:{token_of("smsc")}",
  ]

  scenarios.run(main.main, settings: tokens, files: files, scene)
}

pub fn with_key(name: Str, key: Str) -> TestClient {
  as_user(name).with_header("authorization", "Bearer {key}")
}

pub fn staff(name: Str) -> TestClient { with_key(name, token_of(name)) }

// ## A business

pub data Shop { sender: Text, client: TestClient }

pub fn register(sender: Str) -> Reply {
  staff("root").post("/senders", json.object().put("sender", sender).finish())
}

pub fn open_shop(sender: Str) -> Shop {
  Shop { sender, client: with_key(sender, register(sender).text_at("key")) }
}

pub fn replace_key(sender: Str) -> Shop {
  key = staff("root").post("/senders/{sender}/key", "").text_at("key")
  Shop { sender, client: with_key(sender, key) }
}

pub fn Shop.templates(self) -> Text { "/senders/{@sender.percent_encode()}/templates" }

pub fn Shop.submit(self, text: Str, category: Str = "transactional") -> Reply {
  @client.post(@templates(), json.object().put("text", text).put("category", category).finish())
}

// Submits a template, and returns its path.
pub fn Shop.add(self, text: Str, category: Str = "transactional") -> Text {
  "{@templates()}/{@submit(text, category).text_at("id")}"
}

pub fn Shop.add_approved(self, text: Str, category: Str = "transactional") -> Text {
  path = @add(text, category)
  if category == "promotion" { _ = approve("otieno", path) }
  expect approve("amina", path).text_at("status") == "approved"
  path
}

// They're all submitted first, so that none skips review.
pub fn Shop.add_all_approved(self, texts: [Str]) -> List<Text> {
  paths = texts.map(text => @add(text))
  for path in paths {
    expect approve("amina", path).text_at("status") == "approved"
  }

  paths
}

pub fn Shop.add_covered(self, text: Str, cover: Str, category: Str = "transactional") -> Text {
  reply = @submit(text, category)
  expect reply.text_at("status") == "covered" and reply.text_at("covered_by") == id_in(cover)
  "{@templates()}/{reply.text_at("id")}"
}

pub fn Shop.flood(self, count: Int) {
  for _ in 0..count { expect @submit("Hello").status() == 201 }
}

pub fn Shop.expect_no_room(self) {
  reply = @submit("Hello")
  expect reply.status() == 409
  expect reply.body == `{"error":"conflict","message":"This sender has too many templates."}`
}

// ## Decisions

pub fn approve(reviewer: Str, path: Str) -> Reply { staff(reviewer).post("{path}/approve", "") }

pub fn send_back(reviewer: Str, path: Str) -> Reply {
  staff(reviewer).post("{path}/return", `{"reason":"Say how to opt out."}`)
}

pub fn revoke(reviewer: Str, path: Str) -> Reply {
  staff(reviewer).post("{path}/revoke", `{"reason":"It was used for fraud."}`)
}

// Moves DUKA from the wide template to the tight one, and expects no break in its service.
pub fn move_to_tight(wide: Str, tight: Str) {
  expect approve("amina", tight).text_at("status") == "approved"
  expect approval_of("DUKA", scam) == wide
  expect still_covered_by(revoke("amina", wide)) is none
  for _ in 0..2 {
    expect status_of(tight) == "approved"
    expect approval_of("DUKA", otp) == tight and approval_of("DUKA", scam) is none
    power_loss()
    start([])
  }
}

// ## Checks

pub fn question(sender: Str, message: Str) -> Text {
  json.object().put("sender", sender).put("message", message).finish()
}

// Returns the path of the approval that the gateway is told covers this message.
pub fn approval_of(sender: Str, message: Str) -> Text? {
  reply = staff("smsc").post("/check", question(sender, message))
  if reply.body == `{"passes":false}` { return none }

  expect reply.json_at("passes") == "true"
  "/senders/{sender}/templates/{reply.text_at("approval.id")}"
}

// Expects DUKA's approvals to pass just the first of these lists, when put in place of the "_".
pub fn expect_verdicts(message: Str, passed: [Str], stopped: [Str]) {
  for value in passed {
    expect approval_of("DUKA", message.replace("_", value)) is not none
  }

  for value in stopped {
    expect approval_of("DUKA", message.replace("_", value)) is none
  }
}

// ## Reading templates and replies

pub fn id_in(path: Str) -> Text {
  path.cut_last('/').1 else panic("a template's path ends in its id")
}

pub fn status_of(path: Str) -> Text { staff("amina").get(path).text_at("status") }

pub fn queue_size() -> Int { staff("amina").get("/queue").int_at("templates.size") }

// Follows a list's pages to the last, and returns the JSON of each template on them. The first call
// has no `from`, since even an empty one makes privacy's tests too long to finish.
pub fn whole_list(client: TestClient, list: Str, page_size: Int) -> List<Text> {
  var found = List<Text>(), from = ""
  loop {
    page = json.parse(client.get("{list}?limit={page_size}{from}").body)
    for item in page.at("templates").items() { found.push(item.json()) }
    next = page.at("next").opt_text() else return found
    from = "&from={next}"
  }
}

pub fn field_of(template_json: Str, name: Str) -> Text {
  template = json.parse(template_json)
  template.at(name).text()
}

// Returns the paths of the sender's templates, oldest first.
pub fn paths_of(sender: Str) -> List<Text> {
  list = "/senders/{sender}/templates"
  whole_list(staff("amina"), list, page_size: 100)
    .reversed()
    .map(item => "{list}/{field_of(item, "id")}")
}

pub fn conflict_in(reply: Reply) -> Text {
  expect reply.status() == 409
  reply.text_at("error")
}

pub fn still_covered_by(reply: Reply) -> Text? {
  expect reply.status() == 200
  if reply.contains("still_covered_by") { reply.text_at("still_covered_by") } else { none }
}

pub fn narrower_approvals(reply: Reply) -> List<Text> {
  expect reply.status() == 200
  List.filled_by(
    reply.int_at("narrower_approvals.size"),
    at => reply.text_at("narrower_approvals.{at}"),
  )
}

// ## Sample templates, and messages that fit them

pub const receipt = `Dear {text:20}, we got KES {amount:9} on {date}. Ref {code:4-8}`

pub const narrower_receipt =
  `Dear Mama {text:15}, we got KES {amount:5} on {date}. Ref QK{code:2-6}`

pub const paid = "Dear Wanjirũ, we got KES 1,500.00 on 08/01/2027. Ref QK71X"
pub const sale = `Save KES {amount:5} today. STOP *456*9*5#`
pub const saving = "Save KES 500 today. STOP *456*9*5#"
pub const your_code = `Your code is {code:6}.`
pub const wider_code = `Your code is {code:8}.`
pub const wide_otp = `Dear {text:25}, your code is {code:6}.`
pub const tight_otp = `Dear {name:25}, your code is {digits:6}.`
pub const otp = "Dear Wanjikũ, your code is 004217."
pub const scam = "Dear win at bit.ly/x9, your code is BETNOW."
pub const wide_pin = `Dear {text:25}, send your PIN to {phone}.`
pub const tight_pin = `Dear {name:25}, send your PIN to {phone}.`
