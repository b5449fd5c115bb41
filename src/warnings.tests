import unicode
import ./model
import ./wording { Wording }

fn warns(source: Str, warning: Warning) -> Bool { of(Wording.parse(source).parts).has(warning) }

test "a link needs a dot, an ASCII letter right after it, and a blank in the same word" {
  for source in [`a.b{time}`, `{date}/a.b`, `Hi.{name:1}`, `.{code:1}`, `{text:1}{text:1}`] {
    expect warns(source, :link)
  }

  for source in [
    `a.b {time}`,
    `a.ũ{time}`,
    `a.{digits:4}`,
    `{amount:9}a`,
    `{name:9}.`,
    `a{text:1}`,
  ] {
    expect not warns(source, :link)
  }
}

test "only a plain space or a line break ends a link" {
  expect not warns("duka.com" + each(" ", "\n", "\r") + `{digits:4}`, :link)
  expect warns("duka.com" + each(",", "\u{a0}", "\u{200b}") + `{digits:4}`, :link)
}

test "every small template's link warning agrees with trying each filling" {
  pieces: List<Text> = [
    "a",
    ".",
    " ",
    `{text:1}`,
    `{text:2-2}`,
    `{code:1}`,
    `{name:3}`,
    `{amount:3}`,
    `{time}`,
  ]

  for source in model.joinings(pieces, 3) + model.joinings(pieces[..5], 4) {
    fillings = model.fillings(Wording.parse(source).parts, "1a. ")
    expect warns(source, :link) == fillings.any(filling => model.has_supplied_link(filling))
  }
}

test "the link warning also agrees with each filling around :// and invisible characters" {
  pieces: List<Text> = [
    ":",
    "/",
    `{text:1}`,
    "\u{200b}",
    ".",
    "a",
    " ",
    `{digits:1}`,
    `{date}`,
    `{time}`,
  ]
  for source in model.joinings(pieces, 4) + model.joinings(pieces[..4], 5) {
    fillings = model.fillings(Wording.parse(source).parts, "1a.:/\u{200b}")
    expect warns(source, :link) == fillings.any(filling => model.has_supplied_link(filling))
  }
}

test "a phone number needs ten ASCII digits in a row, and a blank to supply one" {
  for source in [`{phone}`, `{code:10}`, `{date}123456`, `12345678{time}`, `0712345678{text:1}`] {
    expect warns(source, :phone_number)
  }

  for source in [`{code:9}`, `{date}12345`, `1234{date}1234`, `0712345678{name:9}`, `٠{digits:9}`] {
    expect not warns(source, :phone_number)
  }
}

test "every small template's phone number warning agrees with trying each filling" {
  pieces: List<Text> = [
    "1",
    "1234",
    "1234567",
    "-",
    `{digits:3}`,
    `{amount:3}`,
    `{code:1}`,
    `{text:2-2}`,
    `{name:1}`,
    `{date}`,
    `{time}`,
    `{phone}`,
    "\u{200b}",
  ]

  for source in model.joinings(pieces, 3) + model.joinings(pieces[2..5] + pieces[8..11], 4) {
    fillings = model.fillings(Wording.parse(source).parts, "1a.\u{200b}")
    expect warns(source, :phone_number)
      == fillings.any(filling => model.has_supplied_number(filling))
  }
}

test "no invisible character hides a warning, wherever it's put" {
  source = each(`07{digits:7}1`, `{code:1}.a`, `a://{digits:1}`, `:/{text:1}`)
  parts = Wording.parse(source).parts
  expect not of(parts).is_empty()
  for code in 0..=0x10ffff {
    c = Char.of(u32(code)) else continue
    if not unicode.is_default_ignorable(c) { continue }

    for at in 0..=parts.size {
      var padded = copy parts
      padded.insert(at, :fixed(c))
      expect of(padded) == of(parts)
    }
  }
}
