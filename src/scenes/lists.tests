// A sender's list of templates, and the reviewers' queue.
import random
import server/scenarios { kill, move_clock, start, wait }
import ./helpers {
  approve, field_of, open_shop, receipt, sale, send_back, staff, whole_list, with_server,
}

with scenarios

// ## Pages

test "a sender's templates are listed in pages, newest first" {
  with_server(() => {
    duka = open_shop("DUKA")
    for text in ["One", "Two", "Three"] { _ = duka.submit(text) }
    _ = open_shop("DUKA2").submit("Another sender's")

    first = duka.client.get("{duka.templates()}?limit=2")
    expect first.int_at("templates.size") == 2 and first.text_at("templates.0.text") == "Three"
    second = duka.client.get("{duka.templates()}?from={first.text_at("next")}")
    expect second.int_at("templates.size") == 1 and second.text_at("templates.0.text") == "One"
  })
}

test "a page has 50 templates, unless a limit of 1 to 100 is given" {
  with_server(() => {
    (duka, amina) = (open_shop("DUKA"), staff("amina"))
    for number in 1..=51 { _ = duka.submit("Hello {number}") }
    for (list, last) in [(duka.templates(), "Hello 1"), ("/queue", "Hello 51")] {
      first = amina.get(list)
      expect first.int_at("templates.size") == 50
      second = amina.get("{list}?from={first.text_at("next")}")
      expect second.int_at("templates.size") == 1 and second.text_at("templates.0.text") == last
      expect not second.contains(`"next"`)

      for (limit, status) in [("0", 400), ("101", 400), ("x", 400), ("1", 200), ("100", 200)] {
        expect amina.get("{list}?limit={limit}").status() == status
      }
    }
  })
}

test "an empty cursor asks for the first page" {
  with_server(() => {
    duka = open_shop("DUKA")
    _ = duka.submit("One")
    for list in [duka.templates(), "/queue"] {
      expect staff("amina").get("{list}?from=").text_at("templates.0.text") == "One"
    }
  })
}

// ## A sender's list

test "a sender's templates stay in order if the clock goes back, even across a restart" {
  with_server(() => {
    duka = open_shop("DUKA")
    for text in ["One", "Two", "Three"] {
      _ = duka.submit(text)
      kill()
      move_clock(-1h)
      start([])
    }

    page = duka.client.get(duka.templates())
    expect [0, 1, 2].map(n => page.text_at("templates.{n}.text")) == ["Three", "Two", "One"]
  })
}

test "a mistyped sender's list is empty, and isn't an error" {
  with_server(() => {
    _ = open_shop("SOKO").submit(receipt)
    reply = staff("amina").get("/senders/soko/templates")
    expect reply.status() == 200 and reply.body == `{"templates":[]}`
  })
}

// ## The queue

test "the queue has what's waiting, from every sender, oldest first" {
  with_server(() => {
    (zuri, duka) = (open_shop("ZURI"), open_shop("DUKA"))
    (first, second) = (zuri.add(receipt), duka.add(sale))
    _ = duka.submit(`{text:160}`)

    queue = staff("amina").get("/queue")
    expect queue.int_at("templates.size") == 2 and queue.text_at("templates.0.sender") == "ZURI"
    expect approve("amina", first).text_at("status") == "approved"
    expect send_back("amina", second).text_at("status") == "returned"
    expect staff("amina").get("/queue").int_at("templates.size") == 0
  })
}

test "a business doesn't lose its turn in the queue after a fast clock is put right" {
  with_server(() => {
    (zuri, duka) = (open_shop("ZURI"), open_shop("DUKA"))
    move_clock(24h)
    _ = duka.add_approved(sale)
    move_clock(-24h)

    _ = duka.submit(receipt)
    wait(1h)
    _ = zuri.submit(receipt)
    expect staff("amina").get("/queue").text_at("templates.0.sender") == "DUKA"
  })
}

test "the queue's pages have each pending template once, by the time shown on it" (seed: u64) {
  with_server(() => {
    shops = [open_shop("ZURI"), open_shop("DUKA")]
    var submitted = List<(Text, Text)>(), rng = random.new(seed)
    for _ in 0..12 {
      move_clock([-24h, -30s, 0s, 30s, 24h][rng.below(5)])
      reply = shops[rng.below(2)].submit(receipt)
      submitted.push((reply.text_at("submitted_at"), reply.text_at("id")))
    }

    queued = whole_list(staff("amina"), "/queue", page_size: 5)
      .map(item => (field_of(item, "submitted_at"), field_of(item, "id")))
    expect queued == submitted.sorted()
  })
}
