// These tests run the real server on a simulated network, disk and clock.
import json
import server/scenarios { Reply, TestClient, anonymous, as_user, kill, start }

with scenarios

fn token_of(name: Str) -> Text { "{name}-0123456789abcdef" }

fn with_server(scene: fn()) {
  reviewers = ["amina", "otieno", "wanjiru"].map(name => "{name}:{token_of(name)}").join(",")
  tokens = [
    "ADMIN_TOKENS=root:{token_of("root")}",
    "REVIEWER_TOKENS={reviewers}",
    "GATEWAY_TOKENS=smsc:{token_of("smsc")}",
  ]

  scenarios.run(main, settings: tokens, scene)
}

fn with_key(name: Str, key: Str) -> TestClient {
  as_user(name).with_header("authorization", "Bearer {key}")
}

fn staff(name: Str) -> TestClient { with_key(name, token_of(name)) }

fn register(sender: Str) -> Reply {
  staff("root").post("/senders", json.object().put("sender", sender).finish())
}

// ## Senders

test "a sender ID is registered once, whatever its case, and survives a crash" {
  with_server(() => {
    expect register("DUKA").status() == 201
    kill()
    start([])
    expect register("DUKA").text_at("error") == "taken"
    expect register("Duka").text_at("error") == "taken"
  })
}

test "a sender ID is short and plain" {
  with_server(() => {
    for id in ["M-KOPA", "22141", "My Shop", "Fifteen_Letters"] {
      expect register(id).status() == 201
    }

    for id in ["", "..", "DUKA ", "a/b", "DUK\u{410}", "Sixteen_Letters1"] {
      expect register(id).status() == 400
    }
  })
}

test "only an admin registers a sender" {
  with_server(() => {
    body = `{"sender":"DUKA"}`
    expect anonymous().post("/senders", body).status() == 401
    expect staff("nobody").post("/senders", body).status() == 401
    expect staff("amina").post("/senders", body).status() == 403
    expect staff("smsc").post("/senders", body).status() == 403
  })
}
