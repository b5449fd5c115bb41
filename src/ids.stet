// Templates' ids, which have 14 hex digits for the time in microseconds, and then 18 random ones.
//
// `tx.new_id()` has the same form, but it counts on from the whole store's last id when the clock
// goes back. That would tell a business when others had submitted templates, and how many.
import codec

const time_digits = 14

pub fn random_digits() -> Text { codec.hex(Random.bytes(9)) }

// Returns an id that sorts after the sender's newest one, whatever the clock says.
pub fn after(newest: Str?, now: Moment, random_digits: Str) -> Text {
  earliest = if newest is some(id) { time_of(id) + 1 } else { 0 }
  max(now.micros(), earliest).hex(time_digits) + random_digits
}

fn time_of(id: Str) -> Int {
  Int(id[..time_digits].parse_digits(16) else panic("an id begins with its time"))
}

test "an id has the time, unless that's no later than the newest id's" {
  (time, newest) = (Moment.from_ms(1), "000000000003e8" + "f".repeat(18))
  expect after(none, time, "f".repeat(18)) == newest
  expect after(newest, time + 1ms, "ab") == "000000000007d0ab"
  expect after(newest, time - each(0ms, 1ms, 1h), "ab") == "000000000003e9ab"
}
