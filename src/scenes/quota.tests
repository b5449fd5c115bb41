// How many templates a sender may submit with one key.
import server/scenarios { kill, start }
import ./helpers { open_shop, replace_key, send_back, staff, whole_list, with_server }

with scenarios

test "a new key gives a sender room for 5,000 more templates, and nothing else does" {
  set_time_limit(5m)
  with_server(() => {
    stolen = open_shop("DUKA")
    first = stolen.add("Hello")
    stolen.flood(4999)
    stolen.expect_no_room()
    expect send_back("amina", first).status() == 200
    expect stolen.client.post("/senders/DUKA/key", "").status() == 403
    stolen.expect_no_room()

    before = whole_list(staff("amina"), stolen.templates(), page_size: 100)
    duka = replace_key("DUKA")
    expect duka.submit(`Your code is {digits:6}`).status() == 201
    kill()
    start([])
    duka.flood(4999)
    duka.expect_no_room()

    after = whole_list(staff("amina"), duka.templates(), page_size: 100)
    expect after.size == 10_000 and after[5000..] == before
  })
}

test "approved, loose and covered templates all count, and a malformed one doesn't" {
  set_time_limit(5m)
  with_server(() => {
    duka = open_shop("DUKA")
    _ = duka.add_approved("Hello")
    expect duka.submit(`Hi {text:30}`).text_at("status") == "too_loose"
    expect duka.submit(`Hi {customer}`).status() == 400
    for _ in 0..4998 {
      reply = duka.submit("Hello")
      expect reply.status() == 201 and reply.text_at("status") == "covered"
    }

    duka.expect_no_room()
    malformed = duka.submit(`Hi {customer}`)
    expect malformed.status() == 400 and malformed.text_at("error") == "unknown_kind"
  })
}
