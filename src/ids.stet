// Templates' ids, which have 14 hex digits for the time in microseconds, and then 18 random ones.
//
// `tx.new_id()` has the same form, but it counts on from the whole store's last id when the clock
// goes back. That would tell a business when others had submitted templates, and how many.
import codec

const time_digits = 14

pub fn draw() -> Text {
  Clock.now().micros().hex(time_digits) + codec.hex(Random.bytes(9))
}

// Moves a fresh id's time on if it has to, so that it sorts after the sender's newest id.
pub fn after(newest: Str?, fresh: Str) -> Text {
  earliest = if newest is some(id) { time_of(id) + 1 } else { 0 }
  max(time_of(fresh), earliest).hex(time_digits) + fresh[time_digits..]
}

fn time_of(id: Str) -> Int {
  Int(id[..time_digits].parse_digits(16) else panic("an id begins with its time"))
}

test after {
  none, "000000000003e8ab"               => "000000000003e8ab"
  "000000000003e8ff", "000000000007d0ab" => "000000000007d0ab"
  "000000000003e8ff", "000000000003e8ab" => "000000000003e9ab"
  "000000000003ffff", "00000000000001ab" => "00000000000400ab"
}
