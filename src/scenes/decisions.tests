// Approving, returning and revoking a template.
import tasks
import time
import server/scenarios { checkpoint, move_clock, start }
import ./helpers {
  approval_of, approve, id_in, open_shop, paid, question, receipt, revoke, sale, saving, send_back,
  staff, status_of, token_of, with_server,
}

with scenarios

// Stops the server's clock at this time of day, and returns that as a reply would show it.
fn stop_clock_at(time_of_day: Str) -> Text {
  shown = "2027-03-01T{time_of_day}Z"
  wanted = time.parse(shown) else panic("that isn't a time of day")
  scenarios.main_host().set_clock_speed(0)
  move_clock(wanted - Moment.from_ms(checkpoint().at))
  shown
}

// ## Approving and returning

test "a promotion needs two different reviewers" {
  with_server(() => {
    path = open_shop("DUKA").add(sale, "promotion")
    expect approve("amina", path).text_at("status") == "pending"
    again = approve("amina", path)
    expect again.status() == 409 and again.text_at("error") == "already_signed"

    second = approve("otieno", path)
    expect second.text_at("status") == "approved"
    expect second.text_at("signatures.0.reviewer") == "reviewer:amina"
    expect second.text_at("signatures.1.reviewer") == "reviewer:otieno"
  })
}

test "a signature still counts once its reviewer is removed" {
  with_server(() => {
    path = open_shop("DUKA").add("Sale today!", "promotion")
    expect approve("amina", path).text_at("status") == "pending"
    start(["REVIEWER_TOKENS=otieno:{token_of("otieno")}"])
    expect approve("amina", path).status() == 401

    second = approve("otieno", path)
    expect second.text_at("status") == "approved" and second.int_at("signatures.size") == 2
    expect second.text_at("signatures.0.reviewer") == "reviewer:amina"
    expect second.text_at("signatures.1.reviewer") == "reviewer:otieno"
    verdict = staff("smsc").post("/check", question("DUKA", "Sale today!"))
    expect verdict.json_at("passes") == "true"
      and verdict.text_at("approval.category") == "promotion"
  })
}

test "a return is final, and the business is told why" {
  with_server(() => {
    duka = open_shop("DUKA")
    path = duka.add(sale)
    expect staff("amina").post("{path}/return", `{"reason":" "}`).status() == 400
    expect send_back("amina", path).status() == 200
    expect approve("otieno", path).text_at("error") == "not_pending"
    expect duka.client.get(path).text_at("objection.reason") == "Say how to opt out."
  })
}

test "only a reviewer reviews" {
  with_server(() => {
    duka = open_shop("DUKA")
    path = duka.add(receipt)
    for client in [duka.client, staff("root"), staff("smsc")] {
      expect client.get("/queue").status() == 403
      expect client.post("{path}/approve", "").status() == 403
      expect client.post("{path}/return", `{"reason":"No"}`).status() == 403
    }
  })
}

test "a reviewer who signs twice at once counts once" {
  with_server(() => {
    path = open_shop("DUKA").add(sale, "promotion")
    statuses = simulate(only: [], () => tasks.map_index(2, _ => approve("amina", path).status()))
    expect statuses.sorted() == [200, 409]
    expect staff("amina").get(path).text_at("status") == "pending"
  })
}

test "when one reviewer approves as another returns, only one succeeds" {
  has_approval_to_compare = each(false, true)
  with_server(() => {
    duka = open_shop("DUKA")
    if has_approval_to_compare { _ = duka.add_approved(sale) }
    path = duka.add(receipt)
    (approval, objection) = simulate(only: [], () => {
      tasks.all(() => approve("amina", path).status(), () => send_back("otieno", path).status())
    })

    status = staff("amina").get(path).text_at("status")
    expect (approval, objection, status) is (200, 409, "approved") | (409, 200, "returned")
  })
}

// ## Revoking

test "a revoked approval passes nothing, and nor does what it covered" {
  with_server(() => {
    duka = open_shop("DUKA")
    approval = duka.add_approved(sale)
    covered = duka.add(saving)
    expect revoke("otieno", covered).text_at("error") == "not_approved"
    expect approval_of("DUKA", saving) == approval

    expect revoke("otieno", approval).text_at("status") == "revoked"
    expect approval_of("DUKA", saving) is none
    expect duka.client.get(covered).text_at("status") == "lapsed"
    expect approve("wanjiru", approval).text_at("error") == "not_pending"
    expect duka.submit(saving).text_at("status") == "pending"
  })
}

// ## Any decision

test "a reason has at most 2,000 characters, however many bytes they take" {
  with_server(() => {
    duka = open_shop("DUKA")
    (longest, too_long) = ("ũ".repeat(2000), "ũ".repeat(2001))
    for (path, verb, status) in [
      (duka.add(receipt), "return", "pending"),
      (duka.add_approved(sale), "revoke", "approved"),
    ] {
      expect staff("amina").post("{path}/{verb}", `{"reason":"` + too_long + `"}`).status() == 400
      expect status_of(path) == status
      expect staff("amina").post("{path}/{verb}", `{"reason":"` + longest + `"}`).status() == 200
      expect duka.client.get(path).text_at("objection.reason") == longest
    }
  })
}

test "a decision gets 404 unless its sender and its id are both exact" {
  with_server(() => {
    (soko, _) = (open_shop("SOKO"), open_shop("DUKA"))
    path = soko.add(receipt)
    unknown = "{soko.templates()}/{"0".repeat(id_in(path).size)}"
    for wrong in [unknown, path.replace("SOKO", "soko"), path.replace("SOKO", "DUKA")] {
      expect approve("amina", wrong).status() == 404
      expect send_back("amina", wrong).status() == 404
      expect revoke("amina", wrong).status() == 404
    }

    expect status_of(path) == "pending"
  })
}

// After the step back, the store's own time stays at 09:00:00.123.
test "a decision has the clock's time to the millisecond, even once that's set back" {
  with_server(() => {
    duka = open_shop("DUKA")
    for time_of_day in ["09:00:00.123", "08:59:40.123"] {
      now = stop_clock_at(time_of_day)
      (signed, returned) = (duka.add(sale, "promotion"), duka.add(receipt))
      expect approve("amina", signed).text_at("signatures.0.at") == now
      expect approve("otieno", signed).text_at("signatures.1.at") == now
      expect send_back("amina", returned).text_at("objection.by.at") == now
      expect revoke("amina", signed).text_at("objection.by.at") == now
      expect duka.client.get(signed).text_at("submitted_at") == now
    }
  })
}

test "whatever fails, an acknowledged decision is kept" {
  with_server(() => {
    duka = open_shop("DUKA")
    (waiting, approved) = (duka.add(receipt), duka.add_approved(sale))
    (approval, revocation) = simulate(() => {
      tasks.all(() => approve("amina", waiting), () => revoke("otieno", approved))
    })

    // A call that was cut off has no status, so these match on how it ended.
    if approval.end is :status(200) { expect approval_of("DUKA", paid) == waiting }
    if revocation.end is :status(200) { expect approval_of("DUKA", saving) is none }
  })
}
