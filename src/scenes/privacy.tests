// No business sees another's templates, or learns anything of them.
import server/scenarios { Reply, anonymous, move_clock, wait }
import server/two_worlds
import ./helpers {
  Shop, approve, narrower_receipt, open_shop, receipt, revoke, sale, saving, send_back, staff,
  whole_list, with_server,
}

with scenarios

// Does all that a business can, with wordings that DUKA also uses in the tests below.
fn Shop.look_around(self, foreign: Reply) {
  for text in [receipt, narrower_receipt, saving, `{text:160}`, `{customer}`] {
    _ = @submit(text)
    _ = @submit(text, "promotion")
  }

  for path in [@templates(), "/senders/DUKA/templates"] {
    _ = @client.get("{path}/{foreign.text_at("id")}")
  }

  _ = whole_list(@client, @templates(), page_size: 3)
}

// These sort just before DUKA and just after it, so their rows are next to its own.
fn open_neighbors() -> (Shop, Shop) { (open_shop("DUK"), open_shop("DUKA2")) }

test "a template is seen by its business and by reviewers, and submitted by its business" {
  with_server(() => {
    (duka, rival) = (open_shop("DUKA"), open_shop("RIVAL"))
    path = duka.add(receipt)
    expect rival.client.get(path.replace("DUKA", "RIVAL")).status() == 404
    for (client, to_see, to_submit) in [
      (duka.client, 200, 201),
      (staff("amina"), 200, 403),
      (rival.client, 404, 404),
      (staff("root"), 403, 403),
      (staff("smsc"), 403, 403),
    ] {
      expect client.get(path).status() == to_see and client.get(duka.templates()).status() == to_see
      expect Shop { sender: "DUKA", client }.submit(receipt).status() == to_submit
    }
  })
}

test "no business can tell that another has templates, or what became of them" {
  set_time_limit(5m)
  two_worlds.run(with_server, worlds => {
    duka = open_shop("DUKA")
    (before, after) = open_neighbors()
    for rival in [before, after] { _ = rival.add_approved(sale) }

    secret = worlds.secretly(
      owner: duka.client,
      outsiders: [before.client, after.client, anonymous()],
      () => {
        _ = send_back("amina", duka.add(receipt))
        _ = revoke("amina", duka.add_approved(narrower_receipt))
        _ = duka.add_approved(receipt, "promotion")
        _ = revoke("amina", duka.add_approved(sale))
        _ = send_back("amina", duka.add(saving))
        _ = duka.submit(`{text:160}`)
        _ = duka.submit(saving, "promotion")
        duka.submit(narrower_receipt)
      },
    )

    for rival in [before, after] { rival.look_around(secret) }
  })
}

test "no business can tell that another has used an idempotency key" {
  two_worlds.run(with_server, worlds => {
    var duka = open_shop("DUKA"), rival = open_shop("RIVAL")
    duka.client = duka.client.with_header("idempotency-key", "first")
    _ = worlds.secretly(owner: duka.client, outsiders: [rival.client], () => duka.submit(receipt))
    rival.client = rival.client.with_header("idempotency-key", "first")
    expect rival.submit(receipt).status() == 201
  })
}

// The store treats a step back of up to a minute differently from a larger one.
test "no id or time tells of another's templates, however the clock is set" {
  set_time_limit(5m)
  step = each(-1h, -1m, -5s, 1h)
  two_worlds.run(with_server, worlds => {
    (duka, rival) = (open_shop("DUKA"), open_shop("RIVAL"))
    (approved, returned) = (rival.add(sale), rival.add(saving))
    wait(10s)
    _ = worlds.secretly(owner: duka.client, outsiders: [rival.client], () => duka.submit(receipt))
    move_clock(step)

    _ = rival.submit(receipt)
    _ = approve("amina", approved)
    _ = revoke("amina", approved)
    _ = send_back("amina", returned)
    _ = rival.client.get(rival.templates())
  })
}

test "once the clock is set back a little, a template isn't given the time of another's" {
  with_server(() => {
    (duka, rival) = (open_shop("DUKA"), open_shop("RIVAL"))
    theirs = duka.submit(receipt).text_at("submitted_at")
    move_clock(-30s)
    expect rival.submit(sale).text_at("submitted_at") < theirs
  })
}
