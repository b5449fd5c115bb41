// Registering a sender, and replacing its key.
import server/scenarios { anonymous, kill, start }
import ./helpers { conflict_in, open_shop, receipt, register, staff, with_key, with_server }

with scenarios

test "a sender ID is registered once, whatever its case, and survives a crash" {
  with_server(() => {
    expect register("DUKA").status() == 201
    kill()
    start([])
    expect register("DUKA").text_at("error") == "taken"
    expect register("Duka").text_at("error") == "taken"
  })
}

test "a sender ID is short and plain" {
  with_server(() => {
    for id in ["M-KOPA", "22141", "My Shop", "Fifteen_Letters"] {
      expect register(id).status() == 201
    }

    for id in ["", "..", "DUKA ", "a/b", "DUK\u{410}", "Sixteen_Letters1"] {
      expect register(id).status() == 400
    }
  })
}

test "only an admin registers a sender" {
  with_server(() => {
    body = `{"sender":"DUKA"}`
    expect anonymous().post("/senders", body).status() == 401
    expect staff("nobody").post("/senders", body).status() == 401
    expect staff("amina").post("/senders", body).status() == 403
    expect staff("smsc").post("/senders", body).status() == 403
  })
}

test "a new key stops the old one, and keeps the templates" {
  with_server(() => {
    duka = open_shop("DUKA")
    path = duka.add(receipt)
    expect duka.client.post("/senders/DUKA/key", "").status() == 403
    expect staff("root").post("/senders/NOBODY/key", "").status() == 404

    key = staff("root").post("/senders/DUKA/key", "").text_at("key")
    expect duka.client.get(path).status() == 401
    expect with_key("DUKA", key).get(path).status() == 200
  })
}

test "a repeated registration or replacement doesn't show a key again, or change it" {
  with_server(() => {
    registering = staff("root").with_header("idempotency-key", "first")
    expect registering.post("/senders", `{"sender":"DUKA"}`).status() == 201
    again = registering.post("/senders", `{"sender":"DUKA"}`)
    expect conflict_in(again) == "already_done" and not again.body.contains(`"key"`)

    replacing = staff("root").with_header("idempotency-key", "second")
    replaced = replacing.post("/senders/DUKA/key", "")
    expect replaced.status() == 200
    expect conflict_in(replacing.post("/senders/DUKA/key", "")) == "already_done"
    expect with_key("DUKA", replaced.text_at("key")).get("/senders/DUKA/templates").status() == 200
  })
}
