// The approvals that a return or a revocation names, since they still pass the refused messages.
import tasks
import server/scenarios { Reply, power_loss, set_disk_fault, start, wait }
import ./helpers {
  Shop, approval_of, approve, conflict_in, id_in, narrower_approvals, open_shop, revoke, sale,
  send_back, staff, status_of, still_covered_by, tight_pin, wide_pin, wider_code, with_server,
  your_code,
}

with scenarios

const betting = "Dear customer, bet now, win big!"

// Returns the paths of a template that can be returned or revoked, as `verb` says, and of an
// approval that passes all of its messages.
fn Shop.add_with_wider_approval(self, verb: Str) -> (Text, Text) {
  if verb == "revoke" { return (@add_approved(your_code), @add_approved(wider_code)) }

  wider = @add_approved(wider_code)
  (@add(your_code, "promotion"), wider)  // A promotion stays pending under that approval.
}

// The search's 5 seconds pass while the decision waits for another change to be saved.
fn Shop.decide_too_slowly(self, decide: fn() -> Reply) -> Reply {
  set_disk_fault(:slow(6s))
  (_, reply) = tasks.all(
    () => @submit(sale),
    () => {
      wait(100ms)
      decide()
    },
  )

  set_disk_fault(:ok)
  reply
}

// ## An approval that passes all of them

test "a revocation names its sender's oldest approval that still passes all of its messages" {
  with_server(() => {
    duka = open_shop("DUKA")
    _ = open_shop("SOKO").add_approved(your_code)
    first = duka.add(your_code)
    wider = duka.add(wider_code, "promotion")
    duplicate = duka.add(your_code)
    for path in [first, wider, duplicate] { _ = approve("amina", path) }
    _ = approve("otieno", wider)

    expect still_covered_by(revoke("amina", first)) == id_in(wider)
    expect still_covered_by(staff("amina").get(first)) is none
    expect still_covered_by(revoke("amina", wider)) is none
    expect approval_of("DUKA", "Your code is 123456.") == duplicate
    expect still_covered_by(revoke("amina", duplicate)) is none
    expect approval_of("DUKA", "Your code is 123456.") is none
  })
}

// Comparing the second of these with itself runs out of work.
test "a revocation names a duplicate, however hard the two are to compare" {
  text = each("Paid " + `{amount:160}`.repeat(9), `{amount:40}`.repeat(40))
  with_server(() => {
    paths = open_shop("DUKA").add_all_approved([text, text])
    reply = revoke("amina", paths[0])
    expect still_covered_by(reply) == id_in(paths[1])
    expect narrower_approvals(reply) == [id_in(paths[1])]
  })
}

test "another kind of blank may still cover a revoked template, but is another wording" {
  with_server(() => {
    duka = open_shop("DUKA")
    paths = duka.add_all_approved([`Your code is {digits:6}.`, your_code])
    revoked = revoke("amina", paths[0])
    expect still_covered_by(revoked) == id_in(paths[1]) and not revoked.contains("search_cut_short")
    _ = revoke("amina", paths[1])

    again = duka.submit(`Your code is {digits:1-6}.`)
    expect again.text_at("status") == "pending" and again.int_at("earlier_objections.size") == 1
    expect again.text_at("earlier_objections.0.id") == id_in(paths[0])
  })
}

test "a return names an approval that passes all of its messages anyway" {
  with_server(() => {
    duka = open_shop("DUKA")
    approval = duka.add_approved(`Dear customer, {text:30}`)
    promotion = duka.add(betting, "promotion")
    expect status_of(promotion) == "pending"

    covered = send_back("amina", promotion)
    expect covered.text_at("status") == "returned" and still_covered_by(covered) == id_in(approval)
    wider = send_back("amina", duka.add(`Dear customer, {text:31}`))
    expect still_covered_by(wider) is none
    for reply in [covered, wider] {
      expect not reply.contains("narrower_approvals") and not reply.contains("search_cut_short")
    }

    expect approval_of("DUKA", betting) == approval
    expect still_covered_by(duka.client.get(promotion)) is none
  })
}

test "when two approvals that cover each other are revoked at once, the later names a third" {
  with_server(() => {
    texts = [`Code {code:2-6}`, `Code {code:3}{code:3}`, `Code {code:9}`]
    paths = open_shop("DUKA").add_all_approved(texts)
    named = simulate(only: [], () => tasks.map_index(2, at => {
      id = still_covered_by(revoke(["amina", "otieno"][at], paths[at]))
      paths.find_where(path => id == id_in(path))
    }))

    expect named is [some(1), some(2)] | [some(2), some(0)]
  })
}

test "a wider template that's approved just before a revocation is named" {
  with_server(() => {
    duka = open_shop("DUKA")
    (narrow, wider) = (duka.add_approved(your_code), duka.add(wider_code))
    (revocation, was_first) = simulate(only: [], () => {
      tasks.all(
        () => revoke("amina", narrow),
        () => {
          _ = approve("otieno", wider)
          duka.client.get(narrow).text_at("status") == "approved"
        },
      )
    })

    if was_first { expect still_covered_by(revocation) == id_in(wider) }
  })
}

// ## Narrower approvals

test "a revocation names the approvals that pass only messages of the revoked one" {
  with_server(() => {
    duka = open_shop("DUKA")
    (wide, tight) = (duka.add_approved(wide_pin), duka.add_approved(tight_pin))
    overlapping = duka.add_approved(tight_pin.replace("25", "30"))
    _ = duka.add_approved(`Your code is {digits:6}`)
    _ = duka.add_covered(tight_pin.replace("25", "10"), wide)

    first = revoke("amina", wide)
    expect narrower_approvals(first) == [id_in(tight)]
    expect still_covered_by(first) is none and not first.contains("search_cut_short")
    expect status_of(tight) == "approved"
    expect approval_of("DUKA", "Dear Amina, send your PIN to 0712345678.") == tight

    second = revoke("amina", tight)
    expect narrower_approvals(second) == [] and still_covered_by(second) == id_in(overlapping)
    for path in [wide, tight] {
      shown = duka.client.get(path)
      expect still_covered_by(shown) is none and not shown.contains("narrower_approvals")
    }
  })
}

test "a revocation lists a duplicate, and at most its own sender's 100 oldest narrower approvals" {
  with_server(() => {
    _ = open_shop("SOKO").add_approved(tight_pin)
    duka = open_shop("DUKA")
    (wide, duplicate) = (duka.add_approved(wide_pin), duka.add_approved(wide_pin))
    first = revoke("amina", wide)
    expect still_covered_by(first) == id_in(duplicate)
    expect narrower_approvals(first) == [id_in(duplicate)]

    numbered = List.filled_by(101, at => {
      id_in(duka.add_approved(tight_pin.replace("25}", "20} {(at + 1).zero_pad(3)}")))
    })

    second = revoke("amina", duplicate)
    expect narrower_approvals(second) == numbered[..100] and not second.contains("search_cut_short")
  })
}

test "a narrower template that's approved as the wide one is revoked is listed if it was first" {
  with_server(() => {
    duka = open_shop("DUKA")
    (wide, tight) = (duka.add(wide_pin), duka.add(tight_pin))
    _ = approve("amina", wide)
    older = duka.add_approved(tight_pin.replace("25", "10"))
    (revocation, was_first) = simulate(only: [], () => {
      tasks.all(
        () => revoke("amina", wide),
        () => {
          _ = approve("otieno", tight)
          status_of(wide) == "approved"
        },
      )
    })

    listed = narrower_approvals(revocation)
    expect listed == [id_in(tight), id_in(older)] or (not was_first and listed == [id_in(older)])
  })
}

// ## Retries and slow searches

test "whatever fails, a return's or a revocation's retry names the approval that was left" {
  verb = each("return", "revoke")
  with_server(() => {
    (refused, wider) = open_shop("DUKA").add_with_wider_approval(verb)
    amina = staff("amina").with_header("idempotency-key", "first")
    reply = simulate(() => amina.post("{refused}/{verb}", `{"reason":"Fraud"}`))
    retry = amina.post("{refused}/{verb}", `{"reason":"Fraud"}`)
    expect still_covered_by(retry) == id_in(wider)
    if reply.end is :status(200) { expect retry.body == reply.body }
  })
}

test "a repeated revocation names the approvals that it first did, though they're now revoked" {
  with_server(() => {
    duka = open_shop("DUKA")
    wide = duka.add_approved(wide_pin)
    (promotion, duplicate) =
      (duka.add_approved(tight_pin, "promotion"), duka.add_approved(wide_pin))
    amina = staff("amina").with_header("idempotency-key", "first")
    first = amina.post("{wide}/revoke", `{"reason":"Fraud"}`)
    expect still_covered_by(first) == id_in(duplicate)
    expect narrower_approvals(first) == [id_in(promotion), id_in(duplicate)]

    for path in [promotion, duplicate] { expect revoke("amina", path).status() == 200 }
    repeat = amina.post("{wide}/revoke", `{"reason":"Fraud"}`)
    expect repeat.status() == 200 and repeat.body == first.body
    expect conflict_in(revoke("amina", wide)) == "not_approved"
  })
}

test "a decision whose search runs out of time is saved, and only its own reply says so" {
  (verb, status) = each(("return", "returned"), ("revoke", "revoked"))
  with_server(() => {
    duka = open_shop("DUKA")
    (refused, _) = duka.add_with_wider_approval(verb)
    reply = duka.decide_too_slowly(() => staff("amina").post("{refused}/{verb}", `{"reason":"No"}`))
    expect reply.json_at("search_cut_short") == "true" and still_covered_by(reply) is none

    power_loss()
    start([])
    shown = duka.client.get(refused)
    expect shown.text_at("status") == status and not shown.contains("search_cut_short")
  })
}
