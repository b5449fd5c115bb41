// The `earlier_objections` that a template shows to its wording.
import server/scenarios { Reply, kill, start }
import ./helpers {
  Shop, approve, id_in, open_shop, revoke, send_back, staff, tight_pin, with_server, your_code,
}

with scenarios

const big_sale = `Big sale! Get {amount:2}% off until {date}.`

fn Shop.have_big_sale_returned(self) -> Reply {
  staff("otieno").post("{@add(big_sale, "promotion")}/return", `{"reason":"No opt-out"}`)
}

test "a returned promotion that comes back as transactional shows the objection while it's pending" {
  with_server(() => {
    duka = open_shop("DUKA")
    returned = duka.have_big_sale_returned()
    expected = `[{"id":`
      + returned.json_at("id")
      + `,"category":"promotion","status":"returned",`
      + `"objection":`
      + returned.json_at("objection")
      + `}]`

    again = duka.submit(`Big sale! Get {amount:1-2}% off until {date}.`)
    expect again.status() == 201 and again.text_at("status") == "pending"
    expect again.json_at("earlier_objections") == expected
    expect again.text_at("earlier_objections.0.objection.by.reviewer") == "reviewer:otieno"
    expect again.text_at("earlier_objections.0.objection.reason") == "No opt-out"

    path = "{duka.templates()}/{again.text_at("id")}"
    for _ in 0..2 {
      expect staff("amina").get("/queue").json_at("templates.0.earlier_objections") == expected
      expect duka.client.get(duka.templates()).json_at("templates.0.earlier_objections") == expected
      expect duka.client.get(path).json_at("earlier_objections") == expected
      kill()
      start([])
    }

    signed = approve("amina", path)
    expect signed.text_at("status") == "approved" and not signed.contains("earlier_objections")
  })
}

test "an objection isn't shown on another sender's template, or on another wording" {
  with_server(() => {
    (duka, soko) = (open_shop("DUKA"), open_shop("SOKO"))
    _ = duka.have_big_sale_returned()
    for reply in [soko.submit(big_sale), duka.submit(big_sale.replace("2", "3"))] {
      expect reply.text_at("status") == "pending" and reply.json_at("earlier_objections") == "[]"
    }
  })
}

test "the objections shown are to the five last submitted, whenever they were made" {
  with_server(() => {
    duka = open_shop("DUKA")
    paths = List.filled_by(7, _ => duka.add(your_code))
    _ = approve("amina", paths[6])
    _ = revoke("amina", paths[6])
    for at in reverse 1..6 { _ = send_back("amina", paths[at]) }

    first = duka.client.get(paths[0])
    expect first.int_at("earlier_objections.size") == 5
    for at, status in ["revoked", "returned", "returned", "returned", "returned"] {
      expect first.text_at("earlier_objections.{at}.id") == id_in(paths[6 - at])
      expect first.text_at("earlier_objections.{at}.status") == status
    }
  })
}

test "a covered template shows the objections to its wording, until it's approved or lapses" {
  with_server(() => {
    duka = open_shop("DUKA")
    returned = send_back("amina", duka.add(tight_pin))
    cover = duka.add_approved(tight_pin.replace("PIN", `{code:8}`))

    again = duka.submit(tight_pin)
    expect again.text_at("status") == "covered" and again.int_at("earlier_objections.size") == 1
    for field in ["id", "status", "objection"] {
      expect again.json_at("earlier_objections.0.{field}") == returned.json_at(field)
    }

    path = "{duka.templates()}/{again.text_at("id")}"
    expect staff("otieno").get(path).body == again.body
    expect duka.client.get(duka.templates()).json_at("templates.0") == again.body
    signed = approve("otieno", path)
    expect signed.status() == 200 and not signed.contains("earlier_objections")

    reworded = duka.add_covered(tight_pin.replace("25", "10"), cover)
    expect duka.client.get(reworded).json_at("earlier_objections") == "[]"
    _ = revoke("amina", cover)
    lapsed = duka.client.get(reworded)
    expect lapsed.text_at("status") == "lapsed" and not lapsed.contains("earlier_objections")
  })
}
