fn blank(kind: Kind, min: Length, max: Length) -> Part { :blank(Blank { kind, min, max }) }

test "each way to write a blank" {
  expect Wording.parse(`ũ{amount:10}{date}{code:4-6}{text:160}`).parts == [
    :fixed('ũ'),
    blank(:amount, 1, 10),
    blank(:date, 10, 10),
    blank(:code, 4, 6),
    blank(:text, 1, 160),
  ]

  expect Wording.parse(`{digits:6}{digits:4-6}{phone}{time}`).parts
    == [blank(:digits, 1, 6), blank(:digits, 4, 6), blank(:phone, 10, 13), blank(:time, 5, 5)]
  expect Wording.parse(`{name:25}{name:2-9}`).parts == [blank(:name, 1, 25), blank(:name, 2, 9)]
}

test "a doubled brace is fixed text" {
  expect Wording.parse(`{{{date}}}`).parts == [:fixed('{'), blank(:date, 10, 10), :fixed('}')]
}

test "a bad template says what's wrong" {
  expect Wording.parse("") fails :empty
  for source in [`{`, `a}`, `{date`, `{date}}`] { expect Wording.parse(source) fails :stray_brace }
  for source in [`{}`, `{link}`, `{Text:5}`] { expect Wording.parse(source) fails :unknown_kind }
  for source in ["\t", "\u{202e}", "\u{fffd}"] { expect Wording.parse(source) fails :unprintable }
  expect Wording.parse(`{date:10}`) fails :date_with_length
  for source in [`{phone:10}`, `{phone:10-13}`, `{time:5}`, `{time:}`] {
    expect Wording.parse(source) fails :unwanted_length
  }
}

test "a blank needs a length in range" {
  lengths = each(
    "",
    ":",
    ":0",
    ":161",
    ":257",
    ":6-4",
    ":0-4",
    ":-4",
    ":4-",
    ":+4",
    ":1-2-3",
    ":99999999999999999999",
  )
  expect Wording.parse("\{{each("code", "digits", "name")}{lengths}}") fails :bad_length
}

test "the limit is on the longest message, in characters" {
  expect max_length(Wording.parse("ũ".repeat(1600)).parts) == 1600
  expect Wording.parse(`{text:160}`.repeat(10) + "a") fails :too_long
}

test "blanks of every kind count toward the 40, and any other fault is reported first" {
  forty = `{amount:4}{date}{code:4}{text:4}{{}}`.repeat(10)
  expect Wording.parse(forty) succeeds
  for extra in [`{code:1}`, `{digits:1}`, `{phone}`, `{time}`, `{name:1}`] {
    expect Wording.parse(forty + extra) fails :too_many_blanks
  }

  expect Wording.parse(forty + `{code:1}{code:01}`) fails :bad_length
  expect Wording.parse(forty + `{code:1}}`) fails :stray_brace
  expect Wording.parse(forty + `{text:160}`.repeat(10)) fails :too_long
}

test "lengths" {
  parts = Wording.parse("KES\n" + `{amount:8} {date} {code:4-6}`).parts
  expect min_length(parts) == 21 and max_length(parts) == 30
}

test "what's written reads back" (first: Part, second: Part, third: Part) {
  var source = ""
  for part in [first, second, third] {
    source += match part {
      :fixed(c) => if c is '{' | '}' { "{c}{c}" } else { "{c}" }
      :blank(Blank { kind, .. }) if kind is :date | :phone | :time => "\{{kind.name}}"
      :blank(Blank { kind, min, max }) => "\{{kind.name}:{min}-{max}}"
    }
  }

  if source.chars.any(c => c.is_unsafe_to_print() and c != '\n' and c != '\r') {
    expect Wording.parse(source) fails :unprintable
  } else {
    expect Wording.parse(source).parts == [first, second, third]
  }
}

test "any text is read or refused" (source: Text) {
  wording = Wording.parse(source) catch _ { return }
  expect wording.source == source
}

test "repeating any piece of a template doesn't make a large one that's accepted" {
  source = `🙂 {{{code:10-20}{date}}} {amount:3}0{text:1}`.char_list().map(c => "{c}")
  pieces = source + [`{{`, `{date}`, `{amount:4}`, `{code:1} `, `{text:1}{date}`]
  padding = pieces[each(0..pieces.size)].repeat(each(41, 400, 8000))
  for at in 0..=source.size {
    wording = Wording.parse(source[..at].join("") + padding + source[at..].join("")) catch _ {
      continue
    }

    expect wording.source.size <= 7000 and wording.parts.count(part => part is :blank(_)) <= 40
  }
}
