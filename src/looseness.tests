import ./wording { FixedChar, Wording }

fn problems_of(source: Str) -> List<Looseness> { problems(Wording.parse(source).parts) }

test "everyday templates aren't loose" {
  source = each(
    "Karibu!",
    `{amount:8} {date}`,
    `Code: {code:6-6}`,
    `Dear {text:30}, your code is {code:6}`,
    `{code:10} Confirmed. KES {amount:12} sent to {text:30} {code:10} on {date}.`,
    `Habari {text:20}, umelipa KSh {amount:9} kwa {text:30}. Kumbukumbu {code:12}.`,
  )

  expect problems_of(source) == []
}

test "codes and free text are uncontrolled, and amounts and dates aren't" {
  parts = Wording.parse(`Hi {text:20} {code:6}, pay {amount:9} by {date} to {code:7}`).parts
  expect uncontrolled(parts) == 33 and longest_stretch(parts) == 26
}

test "digits, phones and times aren't uncontrolled" {
  parts = Wording.parse(`{digits:160} {phone} {time}`).parts
  expect uncontrolled(parts) == 0 and problems(parts) == []
}

test "a template that's one big blank is loose in every way" {
  expect problems_of(`Dear customer, {text:160}`) == Looseness.all
}

test "each limit is exact" {
  two = `Dear customer {text:40}, your parcel is waiting at {text:40}`
  expect problems_of(two) == []
  expect problems_of(two + ` door {code:1}`) == [:too_much_uncontrolled]
  expect problems_of(`Your parcel is waiting at {text:41}`) == [:long_stretch]
  expect problems_of(`Hi {text:6}`) == []
  expect problems_of(`Hi {text:7}`) == [:too_little_fixed_text]
}

test "splitting a blank up doesn't hide it" {
  gap = each(
    "",
    " ",
    " ... ",
    "\n",
    " a ",
    `{amount:1}`,
    `{digits:2}`,
    `{phone}`,
    `{time}`,
    "\u{3164}\u{3164}",
  )
  words = (each(`{text:9}`, `{code:9}`, `{name:9}`) + gap).repeat(5)
  expect problems_of("A notice from your bank: {words}") == [:long_stretch]
}

test "padding isn't fixed text" {
  padding = each(" ", ".", "\n", "\u{200b}", "\u{3164}").repeat(100)
  expect problems_of(`{text:30}` + padding) == [:too_little_fixed_text]
}

test "two blanks with nothing to read around them are loose" {
  // A hieroglyph that's blank, an apostrophe, an underline and a vowel sign on a space.
  padding = each("\u{13441}", "\u{2bc}", "\u{640}", "\u{fe70}")
  source = `{text:40}` + padding.repeat(2) + `{text:40}` + padding.repeat(25)
  expect problems_of(source) == [:long_stretch, :too_little_fixed_text]
}

test "of ASCII, just the letters are fixed letters" {
  c = Char(u8(each(0..128)))
  expect is_fixed_letter(:fixed(c)) == (c is 'a'..='z' | 'A'..='Z')
}

test "other scripts have letters too, but marks, symbols and blanks aren't any" {
  expect fixed_letters(Wording.parse("ũΩж中م").parts) == 5
  expect fixed_letters(Wording.parse("\u{303}€🙂\u{663}\u{a0}\u{115f}" + `{code:9}`).parts) == 0
}

// Whether a character, once it's taken apart, has any letter that could be read as a word's.
fn says_something(c: Char) -> Bool {
  // Only their names, FULL BLANK and HALF BLANK, say that these two are invisible.
  if c is '\u{13441}' | '\u{13442}' { return false }
  unicode.nfkd("{c}").chars.any(piece => {
    unicode.category(piece).label is "Lu" | "Ll" | "Lt" | "Lo"
      and not unicode.is_default_ignorable(piece)
  })
}

test "no character that says nothing makes room for free text" {
  (blank, words) = (Wording.parse(`{text:21}`).parts, Wording.parse("Your bank says that ").parts)
  var missed = List<Char>()
  for code in 0..0x110000 {
    c = Char.of(u32(code)) else continue
    padding: Part = :fixed(FixedChar.of(c) else continue)
    if says_something(c) { continue }

    is_caught = problems(blank + List.filled(7, padding)) == [:too_little_fixed_text]
      and problems(words + blank + [padding, padding] + blank) == [:long_stretch]
    if not is_caught { missed.push(c) }
  }

  expect missed.size == 0
}

test "a greeting makes room for a name, in any script" {
  greeting =
    each("Wĩ mwega", "Ngʼombe", "ሰላም", "مرحبا", "नमस्ते", "Привет", "您好吗", "안녕히", "𐒖𐒁𐒂")
  expect problems_of(greeting + ` {text:9}`) == []
}
