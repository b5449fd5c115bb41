// The routes as a whole. The server library makes up requests to each, including any that's added.
import server/access_test { Customer }
import server/request_search
import server/scenarios { anonymous }
import ./helpers {
  approval_of, approve, open_shop, revoke, sale, saving, send_back, staff, with_server,
}

with scenarios

// A business with a template in each state, for the next two tests to start from.
fn set_up_customer(name: Str) -> Customer {
  shop = open_shop(name)
  _ = shop.add_approved("{name}: {sale}")
  _ = shop.add("{name}: {saving}")
  _ = shop.add("{name}: \{text:160}")
  _ = shop.add("{name} is waiting")
  _ = approve("otieno", shop.add("{name} is half signed", "promotion"))
  _ = send_back("amina", shop.add("{name} is returned"))
  _ = revoke("amina", shop.add_approved("{name} is revoked"))
  _ = approval_of(name, "{name}: {saving}")

  template = "/senders/:sender/templates/:id"
  Customer {
    people: [shop.client],
    staff: ["amina", "otieno", "smsc", "root"].map(person => staff(person)),
    staff_only: [
      "POST /senders",
      "/senders/:sender/key",
      "/queue",
      "/check",
      "{template}/approve",
      "{template}/return",
      "{template}/revoke",
    ],
  }
}

test "each route keeps businesses apart" {
  set_time_limit(5m)
  access_test.run(with_server, set_up_customer)
}

test "no sequence of requests breaks a rule" (seed: request_search.Seed) {
  request_search.run(with_server, seed, set_up_customer)
}

test "anyone may ask whether the server is up" {
  with_server(() => { expect anonymous().get("/healthz").status() == 200 })
}
