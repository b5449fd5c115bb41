import ./blank { Blank, Length }
import ./model
import ./wording { Wording }

fn coverage(approved: Str, new: Str) -> Coverage {
  compare(Wording.parse(approved).parts, Wording.parse(new).parts)
}

const receipt =
  `{code:10} Confirmed. KES {amount:12} sent to {text:30} on {date}. Balance {amount:12}.`

test "a template covers itself, narrower blanks and filled ones" {
  expect coverage(receipt, receipt) == :covered
  for (from, to) in [
    (`{code:10}`, `{code:8-8}`),
    (`{amount:12}`, `{amount:6}`),
    (`{amount:12}`, "1,500.00"),
    (`{date}`, "29/02/2028"),
    (`{text:30}`, `Duka {code:5} ({amount:6} {date})`),
  ] {
    expect coverage(receipt, receipt.replace(from, to)) == :covered
  }
}

test "one message that doesn't fit is enough to need review" {
  for (from, to) in [
    ("Confirmed", "confirmed"),
    (`{code:10}`, `{code:11}`),
    (`{code:10}`, `{text:1}`),
    (`{amount:12}`, `{code:1}`),
    (`{amount:12}`, `{amount:4}.00`),  // 1.50.00
    (`{amount:12}`, `{amount:1}0`),    // 00
    (`{date}`, "29/02/2027"),
    (`{text:30}`, `Mr {text:28}`),
    (`{text:30}`, "Duka\nLtd"),
    (` Balance {amount:12}.`, ""),
  ] {
    expect coverage(receipt, receipt.replace(from, to)) == :not_covered
  }

  expect coverage(receipt, receipt + " ") == :not_covered
  expect coverage(`PIN {code:4-6}`, `PIN {code:3-6}`) == :not_covered
}

test "blanks needn't line up" {
  expect coverage(`{text:10}{text:10}`, `{text:2-20}`) == :covered
  expect coverage(`{text:10}{text:10}`, `{text:20}`) == :not_covered
  expect coverage(`{code:2}/{code:2}/{amount:4}`, `{date}`) == :covered
  expect coverage(`{date}`, `1{amount:1}/02/2027`) == :covered
  expect coverage(`{date}`, `2{amount:1}/02/2027`) == :not_covered
}

test "digits, phones and times are compared by their messages" {
  for (wide, narrow) in [
    (`{code:6}`, `{digits:6}`),
    (`{digits:3}`, `{amount:2}`),
    (`{phone}`, `+2541{digits:8-8}`),
    (`{text:1}{digits:9-12}`, `{phone}`),
    (`{digits:2}:{digits:2}`, `{time}`),
    (`{time}`, `1{digits:1}:5{digits:1}`),
  ] {
    expect coverage(wide, narrow) == :covered and coverage(narrow, wide) == :not_covered
  }

  expect coverage(`{amount:1}`, `{digits:1}`) == :covered
  expect coverage(`{amount:2}`, `{digits:2}`) == :not_covered  // 00
  expect coverage(`{time}`, `2{digits:1}:00`) == :not_covered
}

test "a name is compared by its messages, with every letter and joint that it may have" {
  for (wide, narrow) in [
    (`{text:20}`, `{name:20}`),
    (`{name:20}`, `{name:9}’{name:10}`),
    (`{name:20}`, `{name:9}{name:9}`),
    (`{name:20}`, `Wanjikũ {name:12}`),
    (`{name:1}{text:1}{name:1}`, `{name:3-3}`),
  ] {
    expect coverage(wide, narrow) == :covered and coverage(narrow, wide) == :not_covered
  }

  expect coverage(`{name:1}{name:1}`, `{name:2-2}`) == :covered
  expect coverage(`{name:2}{name:2}`, `{name:3-3}`) == :not_covered  // a-b
  expect coverage(`{code:1}`, `{name:1}`) == :not_covered            // ũ
  expect coverage(`{name:20}`, `{name:9}  {name:9}`) == :not_covered
}

test "a beginning that no value has doesn't count" {
  expect coverage(`{code:3}`, `{amount:2}`) == :covered  // "1." and "1," have no room to finish.
  expect coverage(`{code:3}`, `{amount:3}`) == :not_covered
}

test "a comparison that runs out of work is undecided" {
  parts = Wording.parse(receipt).parts
  expect compare(parts, parts, max_work: 10) == :undecided
}

test "every pair of small templates agrees with trying each message" {
  pieces: List<Text> = ["1", ".", `{amount:3}`, `{code:2-2}`, `{code:3}`, `{text:1}`, `{text:3}`]
  expect_agreement(pieces, model.texts("012a.~", 6))
}

test "so does every pair with names and digits" {
  set_time_limit(120s)
  pieces: List<Text> = ["a", " ", `{name:1}`, `{name:3}`, `{digits:2}`, `{code:2}`, `{text:3}`]
  expect_agreement(pieces, model.texts("1abũ -~", 6))
}

// The messages are as long as any that two pieces produce, with a character of each sort.
fn expect_agreement(pieces: [Text], messages: [Text]) {
  templates = model.joinings(pieces, 2).map(source => Wording.parse(source))
  fitting = templates.map(
    template => Set.of(messages.filter(message => model.fits(template.parts, message)))
  )
  for i, approved in templates {
    for j, new in templates {
      expected: Coverage = if fitting[i].has_all(fitting[j]) { :covered } else { :not_covered }
      expect compare(approved.parts, new.parts) == expected
    }
  }
}

test "free text covers whatever is no longer than it" (first: Blank, second: Blank, room: Length) {
  new = Wording.parse("-").parts + [:blank(first), :blank(second)]
  has_room = 1 + Int(first.max) + second.max <= room
  expected: Coverage = if has_room { :covered } else { :not_covered }
  expect compare(Wording.parse("\{text:{room}}").parts, new) == expected
}
