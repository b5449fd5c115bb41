// Templates that an approval already covers.
import tasks
import server/scenarios { kill, start, wait }
import ./helpers {
  Shop, approval_of, approve, conflict_in, id_in, move_to_tight, narrower_receipt, open_shop, otp,
  question, queue_size, receipt, revoke, sale, saving, send_back, staff, status_of,
  still_covered_by, tight_otp, wide_otp, with_server,
}

with scenarios

// Returns the paths of a wide approval, and of a tight template that it covers.
fn Shop.add_wide_and_tight(self, category: Str = "transactional") -> (Text, Text) {
  wide = @add_approved(wide_otp, category)
  (wide, @add_covered(tight_otp, wide, category))
}

// ## Skipping review

test "a template skips review once its own sender has an approval that covers it" {
  with_server(() => {
    duka = open_shop("DUKA")
    path = duka.add(receipt)
    expect duka.submit(narrower_receipt).text_at("status") == "pending"

    id = approve("amina", path).text_at("id")
    reply = duka.submit(narrower_receipt)
    expect reply.text_at("status") == "covered" and reply.text_at("covered_by") == id
    expect staff("amina").get("/queue").int_at("templates.size") == 1

    expect duka.submit(narrower_receipt.replace("15", "16")).text_at("status") == "pending"
    expect open_shop("RIVAL").submit(receipt).text_at("status") == "pending"
  })
}

test "two approvals don't add up to cover a template" {
  with_server(() => {
    duka = open_shop("DUKA")
    for text in [`Code {code:4-4}`, `Code {code:5-5}`] { _ = duka.add_approved(text) }
    expect duka.submit(`Code {code:4-5}`).text_at("status") == "pending"
  })
}

test "a promotion is only covered by an approval with two signatures" {
  with_server(() => {
    duka = open_shop("DUKA")
    _ = duka.add_approved(sale)
    expect duka.submit(saving, "promotion").text_at("status") == "pending"
    _ = duka.add_approved(sale, "promotion")
    expect duka.submit(saving, "promotion").text_at("status") == "covered"
  })
}

test "a template skips review by its messages, whatever the kinds of its blanks" {
  with_server(() => {
    for at, (approved, submitted, status) in [
      (`{text:20}`, `{name:20}`, "covered"),
      (`{code:6}`, `{digits:6}`, "covered"),
      (`{name:20}`, `{name:9} {name:10}`, "covered"),
      (`{phone}`, `07{digits:8-8}`, "covered"),
      (`{digits:2}:{digits:2}`, `{time}`, "covered"),
      (`{name:20}`, `{name:10} {name:10}`, "pending"),
      (`{name:20}`, `{code:6}`, "pending"),
      (`{amount:6}`, `{digits:6}`, "pending"),
      (`{code:13}`, `{phone}`, "pending"),
      (`{phone}`, `07{digits:8}`, "pending"),
    ] {
      shop = open_shop("DUKA{at}")
      _ = shop.add_approved("Your reference is {approved}.")
      expect shop.submit("Your reference is {submitted}.").text_at("status") == status
    }
  })
}

test "a template that's submitted as its cover is revoked isn't left covered" {
  with_server(() => {
    duka = open_shop("DUKA")
    approval = duka.add_approved(sale)
    (path, _) = simulate(only: [], () => {
      tasks.all(() => duka.add(saving), () => revoke("amina", approval))
    })

    expect duka.client.get(path).text_at("status") is "pending" | "lapsed"
    expect approval_of("DUKA", saving) is none
  })
}

// ## Approving a covered template

test "a reviewer approves a covered template, and nothing else changes" {
  with_server(() => {
    duka = open_shop("DUKA")
    (wide, tight) = duka.add_wide_and_tight()
    (wide_before, tight_before) = (duka.client.get(wide), duka.client.get(tight))
    expect queue_size() == 0

    wait(1h)
    reply = approve("amina", tight)
    expect reply.status() == 200 and reply.text_at("status") == "approved"
    expect reply.int_at("signatures.size") == 1 and not reply.contains("covered_by")
    expect reply.text_at("signatures.0.reviewer") == "reviewer:amina"
    for field in ["id", "text", "category", "submitted_at", "analysis"] {
      expect reply.json_at(field) == tight_before.json_at(field)
    }

    expect queue_size() == 0 and duka.client.get(wide).body == wide_before.body
    expect approval_of("DUKA", otp) == wide
    for reviewer in ["amina", "otieno"] {
      expect conflict_in(approve(reviewer, tight)) == "not_pending"
    }
  })
}

test "once approved, a covered template outlives its cover, and passes only its own messages" {
  with_server(() => {
    (wide, tight) = open_shop("DUKA").add_wide_and_tight()
    move_to_tight(wide, tight)
  })
}

test "a covered template that nobody approved lapses, even if a new approval would cover it" {
  with_server(() => {
    duka = open_shop("DUKA")
    (wide, tight) = duka.add_wide_and_tight()
    text = `Dear {name:20}, your code is {digits:4}.`
    third = duka.add_covered(text, wide)
    move_to_tight(wide, tight)

    expect status_of(third) == "lapsed" and conflict_in(approve("amina", third)) == "not_pending"
    _ = duka.add_covered(text, tight)
  })
}

test "a covered template's own approval can be revoked, and that's final" {
  with_server(() => {
    duka = open_shop("DUKA")
    (wide, tight) = duka.add_wide_and_tight()
    _ = approve("amina", tight)
    revoked = revoke("amina", tight)
    expect revoked.text_at("status") == "revoked" and still_covered_by(revoked) == id_in(wide)
    expect approval_of("DUKA", otp) == wide
    expect conflict_in(approve("amina", tight)) == "not_pending"

    _ = revoke("amina", wide)
    again = duka.submit(tight_otp)
    expect again.text_at("status") == "pending" and again.int_at("earlier_objections.size") == 1
    expect again.text_at("earlier_objections.0.id") == id_in(tight)
  })
}

test "an approved copy takes over from its cover, but doesn't keep others from lapsing" {
  with_server(() => {
    duka = open_shop("DUKA")
    (wide, tight) = duka.add_wide_and_tight()
    duplicate = duka.add_covered(wide_otp, wide)
    expect approve("amina", duplicate).text_at("status") == "approved"

    expect still_covered_by(revoke("amina", wide)) == id_in(duplicate)
    expect approval_of("DUKA", otp) == duplicate and status_of(tight) == "lapsed"
  })
}

test "a covered template can't be returned or revoked, and only a reviewer approves it" {
  with_server(() => {
    duka = open_shop("DUKA")
    (_, tight) = duka.add_wide_and_tight()
    expect conflict_in(send_back("amina", tight)) == "not_pending"
    expect conflict_in(revoke("amina", tight)) == "not_approved"
    for client in [duka.client, staff("root"), staff("smsc")] {
      expect client.post("{tight}/approve", "").status() == 403
    }

    shown = duka.client.get(tight)
    expect shown.text_at("status") == "covered" and shown.json_at("signatures") == "[]"
  })
}

test "a covered promotion needs two reviewers, and stays covered until it has them" {
  with_server(() => {
    (wide, tight) = open_shop("DUKA").add_wide_and_tight("promotion")
    first = approve("otieno", tight)
    expect first.text_at("status") == "covered" and first.text_at("covered_by") == id_in(wide)
    expect first.int_at("signatures.size") == 1 and queue_size() == 0
    expect conflict_in(approve("otieno", tight)) == "already_signed"

    kill()
    start([])
    move_to_tight(wide, tight)
  })
}

test "a covered promotion with one signature lapses, and can't get the second" {
  with_server(() => {
    (wide, tight) = open_shop("DUKA").add_wide_and_tight("promotion")
    expect approve("amina", tight).status() == 200
    _ = revoke("amina", wide)
    for reviewer in ["amina", "otieno"] {
      expect conflict_in(approve(reviewer, tight)) == "not_pending"
    }

    expect status_of(tight) == "lapsed" and approval_of("DUKA", otp) is none
  })
}

test "a transactional template that a promotion covers keeps its own category" {
  with_server(() => {
    duka = open_shop("DUKA")
    wide = duka.add_approved(wide_otp, "promotion")
    move_to_tight(wide, duka.add_covered(tight_otp, wide))
    verdict = staff("smsc").post("/check", question("DUKA", otp))
    expect verdict.text_at("approval.category") == "transactional"
  })
}

test "a template that's approved as its cover is revoked either takes over or lapses" {
  text = each(wide_otp, tight_otp)
  with_server(() => {
    duka = open_shop("DUKA")
    wide = duka.add_approved(wide_otp)
    covered = duka.add_covered(text, wide)
    (approval, revocation) = simulate(only: [], () => {
      tasks.all(() => approve("amina", covered), () => revoke("otieno", wide))
    })

    was_first = approval.status() == 200
    expect (approval.status(), status_of(covered)) is (200, "approved") | (409, "lapsed")
    expect approval_of("DUKA", otp) == if was_first { covered } else { none }
    expect still_covered_by(revocation)
      == if was_first and text == wide_otp { id_in(covered) } else { none }
  })
}

test "two reviewers who sign a covered template at once leave the signatures that it needs" {
  (category, expected) = each(("transactional", [200, 409]), ("promotion", [200, 200]))
  with_server(() => {
    (_, tight) = open_shop("DUKA").add_wide_and_tight(category)
    statuses = simulate(only: [], () => {
      tasks.map_index(2, at => approve(["amina", "otieno"][at], tight).status())
    })

    shown = staff("amina").get(tight)
    expect statuses.sorted() == expected and shown.text_at("status") == "approved"
    expect shown.int_at("signatures.size") == expected.count(status => status == 200)
  })
}

test "whatever fails, a covered template's acknowledged approval outlives its cover" {
  with_server(() => {
    (wide, tight) = open_shop("DUKA").add_wide_and_tight()
    approval = simulate(() => approve("amina", tight))
    expect revoke("otieno", wide).status() == 200
    if approval.end is :status(200) { expect approval_of("DUKA", otp) == tight }
  })
}
