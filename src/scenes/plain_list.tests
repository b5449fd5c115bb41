// A model of the whole service, as a plain list of templates. Generated steps are taken in both,
// and the answers compared. Keep it apart from the code that it checks.
import json
import random
import server/scenarios { Reply, power_loss, start }
import ./helpers {
  Shop, approval_of, approve, id_in, narrower_approvals, open_shop, revoke, send_back, staff,
  still_covered_by, with_server,
}

with scenarios

// Each of these covers those before it, and has a message that they don't. The last is too loose.
const codes: List<Text> = ["Code A", `Code {code:2}`, `Code {text:9}`, `Code {text:13}`]
const code_messages: List<Text> = ["Code A", "Code AB", "Code A-B", "Code 13 characters"]

type Verb = approve | send_back | revoke

// `width` is the position of its text in `codes`, and `cover` is that of another entry.
data Entry {
  path: Text,
  sender: Text,
  width: Int,
  is_promotion: Bool,
  status: Text,
  cover: Int?,
  signers: List<Text> = [],
  objection_json: Text? = none,
}

// Returns the position of the sender's oldest approval that's at least this wide.
fn oldest_approval(entries: [Entry], sender: Str, width: Int, needs_promotion: Bool) -> Int? {
  entries.find_where(entry => {
    entry.sender == sender
      and entry.status == "approved"
      and entry.width >= width
      and (entry.is_promotion or not needs_promotion)
  })
}

fn shown_status(entries: [Entry], entry: Entry) -> Text {
  has_lapsed = entry.cover is some(cover) and entries[cover].status == "revoked"
  if has_lapsed { "lapsed" } else { entry.status }
}

// Whether a reviewer may sign it, and so has to be shown the objections to it.
fn is_open(entries: [Entry], entry: Entry) -> Bool {
  shown_status(entries, entry) is "pending" | "covered"
}

fn submit_to_both(shop: Shop, edit entries: List<Entry>, width: Int, is_promotion: Bool) {
  // Every other one is spelled differently, which leaves its wording the same.
  text = codes[width].replace(":", [":", ":1-"][entries.size % 2])
  path = shop.add(text, if is_promotion { "promotion" } else { "transactional" })
  cover = oldest_approval(entries, shop.sender, width, is_promotion)
  status = if cover is not none { "covered" } else if width == 3 { "too_loose" } else { "pending" }
  entries.push(Entry { path, sender: shop.sender, width, is_promotion, status, cover })
}

fn decide_in_both(edit entries: List<Entry>, at: Int, verb: Verb, reviewer: Str) {
  was_open = is_open(entries, entries[at])
  edit entry = entries[at]
  reply = match verb {
    :approve => approve(reviewer, entry.path)
    :send_back => send_back(reviewer, entry.path)
    :revoke => revoke(reviewer, entry.path)
  }

  var expected = 200
  match (verb, entry.status[..]) {
    (:approve, _) if was_open and not entry.signers.has(reviewer) => {
      entry.signers.push(reviewer)
      if entry.signers.size == 2 or not entry.is_promotion {
        entry.status = "approved"
        entry.cover = none
      }
    }
    (:send_back, "pending") => entry.status = "returned"
    (:revoke, "approved") => entry.status = "revoked"
    else => expected = 409
  }

  expect reply.status() == expected
  expect not reply.contains("search_cut_short")
  expect reply.contains("narrower_approvals") == (verb is :revoke and expected == 200)
  if expected != 200 { return }

  if verb is not :approve { entry.objection_json = reply.json_at("objection") }
  expect_objections(entries, entries[at], reply.body)

  left = oldest_approval(entries, entries[at].sender, entries[at].width, needs_promotion: false)
  expect still_covered_by(reply)
    == if verb is not :approve and left is some(cover) { id_in(entries[cover].path) } else { none }

  if verb is :revoke { expect_narrower_approvals(entries, entries[at], reply) }

  // No reviewer is left to think that an objection stopped a message which still passes.
  if entries[at].objection_json is not none {
    still_passes = approval_of(entries[at].sender, code_messages[entries[at].width]) is not none
    expect still_passes == (still_covered_by(reply) is not none)
  }
}

fn expect_narrower_approvals(entries: [Entry], revoked: Entry, reply: Reply) {
  narrower = entries.filter(other => {
    other.sender == revoked.sender and other.status == "approved" and other.width <= revoked.width
  })

  expect narrower_approvals(reply) == narrower.map(other => id_in(other.path))

  // No two of `codes` merely overlap, so here no revoked message may pass without a sign.
  if code_messages[..revoked.width + 1].any(text => approval_of(revoked.sender, text) is not none) {
    expect still_covered_by(reply) is not none or not narrower_approvals(reply).is_empty()
  }
}

// `shown` is the JSON that some reply has for this entry.
fn expect_objections(entries: [Entry], entry: Entry, shown: Str) {
  if not is_open(entries, entry) {
    expect not shown.contains("earlier_objections")
    return
  }

  expected = entries.reversed().filter(other => {
    other.sender == entry.sender
      and other.width == entry.width
      and other.status is "returned" | "revoked"
  })

  template = json.parse(shown)
  listed = template.at("earlier_objections").items().list()
  expect listed.size == min(expected.size, 5)
  for at, item in listed {
    other = expected[at]
    expect item.at("id").text() == id_in(other.path) and item.at("status").text() == other.status
    expect (item.at("category").text() == "promotion") == other.is_promotion
    expect other.objection_json == item.at("objection").json()
  }
}

fn expect_agreement(shop: Shop, entries: [Entry]) {
  own = entries.filter(entry => entry.sender == shop.sender).reversed()
  page = shop.client.get(shop.templates())
  expect page.int_at("templates.size") == own.size and still_covered_by(page) is none
  expect not page.contains("narrower_approvals")
  for at, entry in own {
    expect entry.path.ends_with(page.text_at("templates.{at}.id"))
    expect_objections(entries, entry, page.json_at("templates.{at}"))
    expect page.text_at("templates.{at}.status") == shown_status(entries, entry)
    expect page.int_at("templates.{at}.signatures.size") == entry.signers.size
    if entry.cover is some(cover) {
      expect entries[cover].path.ends_with(page.text_at("templates.{at}.covered_by"))
    } else {
      expect not page.json_at("templates.{at}").contains("covered_by")
    }
  }

  for width, message in code_messages {
    found = oldest_approval(entries, shop.sender, width, needs_promotion: true)
      else oldest_approval(entries, shop.sender, width, needs_promotion: false)
    expect approval_of(shop.sender, message) == found.map(at => entries[at].path)
  }
}

fn expect_queue(entries: [Entry]) {
  queue = staff("amina").get("/queue")
  pending = entries.filter(entry => entry.status == "pending")
  expect queue.int_at("templates.size") == pending.size
  for at, entry in pending {
    expect entry.path.ends_with(queue.text_at("templates.{at}.id"))
    expect_objections(entries, entry, queue.json_at("templates.{at}"))
  }
}

test "the server agrees with a plain list of templates" (seed: u64) {
  with_server(() => {
    shops = [open_shop("DUKA"), open_shop("DUKA2")]
    var entries = List<Entry>(), rng = random.new(seed)
    for _ in 0..30 {
      // Most steps are signatures of recent templates, or few promotions would be approved.
      (step, reviewer) = (rng.below(20), ["amina", "otieno"][rng.below(2)])
      recent = entries.size - 1 - rng.below(4)
      if step < 4 or recent < 0 {
        submit_to_both(shops[rng.below(4) / 3], edit entries, rng.below(4), rng.below(2) == 0)
      } else if step == 4 {
        power_loss()
        start([])
      } else {
        verb: Verb = if step == 5 { :send_back } else if step < 9 { :revoke } else { :approve }
        decide_in_both(edit entries, recent, verb, reviewer)
      }

      for shop in shops { expect_agreement(shop, entries) }
    }

    expect_queue(entries)
  })
}

// Above, an approval soon covers a wording's repeats. Here they all wait for review together.
test "the server agrees with that list when a sender has many duplicates" (seed: u64) {
  with_server(() => {
    shops = [open_shop("DUKA"), open_shop("DUKA2")]
    var entries = List<Entry>(), rng = random.new(seed)
    for _ in 0..16 {
      width = [0, 1, 1, 1, 1, 2][rng.below(6)]
      submit_to_both(shops[rng.below(5) / 4], edit entries, width, rng.below(3) == 0)
    }

    for step in 1..=48 {
      (at, reviewer) = (rng.below(entries.size), ["amina", "otieno"][rng.below(2)])
      verb: Verb = match (entries[at].status[..], rng.below(4)) {
        ("approved", _) => :revoke
        (_, 0) => :send_back
        else => :approve
      }

      decide_in_both(edit entries, at, verb, reviewer)
      if step % 8 == 0 {
        for shop in shops { expect_agreement(shop, entries) }
        expect_queue(entries)
      }
    }
  })
}
