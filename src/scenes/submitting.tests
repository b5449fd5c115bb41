// Submitting a template, and what's refused.
import server/scenarios { wait }
import ./helpers { open_shop, paths_of, receipt, with_server, your_code }

with scenarios

test "a malformed template isn't saved" {
  with_server(() => {
    duka = open_shop("DUKA")
    reply = duka.submit(`Dear {customer}`)
    expect reply.status() == 400 and reply.text_at("error") == "unknown_kind"
    expect duka.client.post(duka.templates(), `{"text":"No category"}`).status() == 400
    expect duka.client.get(duka.templates()).int_at("templates.size") == 0
  })
}

test "a blank is refused if it lacks a length that it needs, or has one that it doesn't" {
  with_server(() => {
    duka = open_shop("DUKA")
    for (text, code) in [
      (`Your code is {digits}.`, "bad_length"),
      (`Dear {name:06}, welcome.`, "bad_length"),
      (`Call {phone:10} now`, "unwanted_length"),
      (`Come at {time:5}`, "unwanted_length"),
      (`Due {date:10}`, "date_with_length"),
    ] {
      reply = duka.submit(text)
      expect reply.status() == 400 and reply.text_at("error") == code
    }
  })
}

test "a length that begins with a zero is refused" {
  with_server(() => {
    duka = open_shop("DUKA")
    for length in ["06", "04-6", "4-06", "0".repeat(60_000) + "6"] {
      reply = duka.submit(your_code.replace("6", length))
      expect reply.status() == 400 and reply.text_at("error") == "bad_length"
    }

    expect duka.client.get(duka.templates()).int_at("templates.size") == 0
    expect duka.submit(`Your code is {code:10}.`).status() == 201
  })
}

test "a template of over 40 blanks is refused, even if an approval covers it" {
  with_server(() => {
    duka = open_shop("DUKA")
    expect duka.submit(`{date} `.repeat(40)).status() == 201
    _ = duka.add_approved(`{date} `.repeat(39) + `Code {code:2}`)
    for text in [`{date} `.repeat(41), `{date} `.repeat(39) + `Code {code:1}{amount:1}`] {
      reply = duka.submit(text)
      expect reply.status() == 400 and reply.text_at("error") == "too_many_blanks"
    }

    expect duka.client.get(duka.templates()).int_at("templates.size") == 2
  })
}

test "whatever fails, an acknowledged submission is kept, and a retry doesn't save it twice" {
  with_server(() => {
    var duka = open_shop("DUKA")
    duka.client = duka.client.with_header("idempotency-key", "first")
    reply = simulate(() => duka.submit(receipt))
    retry = duka.submit(receipt)
    expect retry.status() == 201
    if reply.end is :status(201) { expect retry.body == reply.body }
    expect duka.client.get(duka.templates()).int_at("templates.size") == 1
  })
}

test "a repeated submission gets the first reply for about a day, and is then saved again" {
  with_server(() => {
    var duka = open_shop("DUKA")
    duka.client = duka.client.with_header("idempotency-key", "first")
    first = duka.submit(receipt)
    wait(23h)
    expect duka.submit(receipt).body == first.body
    wait(2h)
    expect duka.submit(receipt).status() == 201 and paths_of("DUKA").size == 2
  })
}
