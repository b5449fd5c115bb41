// How many templates a sender may submit with one key.
import server/scenarios { kill, start }
import ./helpers { open_shop, replace_key, send_back, staff, whole_list, with_server }

with scenarios

test "a new key gives a sender room for 5,000 more templates, and nothing else does" {
  set_time_limit(5m)
  with_server(() => {
    stolen = open_shop("DUKA")
    first = stolen.add("Hello")
    stolen.flood(4999)
    stolen.expect_no_room()
    expect send_back("amina", first).status() == 200
    expect stolen.client.post("/senders/DUKA/key", "").status() == 403
    stolen.expect_no_room()

    before = whole_list(staff("amina"), stolen.templates(), page_size: 100)
    duka = replace_key("DUKA")
    expect duka.submit(`Your code is {digits:6}`).status() == 201
    kill()
    start([])
    duka.flood(4999)
    duka.expect_no_room()

    after = whole_list(staff("amina"), duka.templates(), page_size: 100)
    expect after.size == 10_000 and after[5000..] == before
  })
}
