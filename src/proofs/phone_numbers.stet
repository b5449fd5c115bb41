part of warnings

// What `can_make_phone_number` answers, if it comes to these parts with this row.
spec fn finds_number(parts: [Part], row: Row) -> Bool {
  decreases parts.size

  if parts.is_empty() { return false }
  row.continued_into(parts[0]).is_phone_number() or finds_number(parts[1..], row.after(parts[0]))
}

// Whether the rest of a message makes a number in `from..to`, with a blank's digit at `at`. One
// that begins at 0 carries on the row that came before, which is where a position below 0 is.
spec fn makes_number(row: Row, rest: [Char], from: Int, to: Int, at: Int) -> Bool {
  0 <= from <= to <= rest.size
    and at < to
    and (if at < 0 { from == 0 and row.has_blank } else { from <= at })
    and to - from + (if from == 0 { row.length } else { 0 }) >= 10
    and every digit in from..to { rest[digit] is '0'..='9' }
}

proof fn number_search_is_exact(parts: [Part]) {
  claim finds_number(parts, Row {}) == blank_can_be_in_phone_number(parts)

  if finds_number(parts, Row {}) {
    number_example_is_real(parts, Row {})
    spec example = number_example(parts, Row {})
    spec spot = Position { message: example.message, at: example.at }
    prove is_phone_number(spot.message, example.from, example.to)
  } else {
    prove every spot: Position {
      every from in 0..=spot.at {
        every to in spot.at + 1..=spot.message.size {
          if makes_number(Row {}, spot.message, from, to, spot.at)
              and supplies(parts, spot.message, spot.at) {
            finds_number(parts, Row {})
          }
        }
      }
    } by {
      number_is_found(parts, Row {}, spot.message, from, to, spot.at)
    }
  }
}

// ## No number is missed

proof fn number_is_found(parts: [Part], row: Row, rest: [Char], from: Int, to: Int, at: Int) {
  require supplies(parts, rest, at), makes_number(row, rest, from, to, at), to > 0
  claim finds_number(parts, row)
  decreases parts.size

  if parts.is_empty() or row.continued_into(parts[0]).is_phone_number() { return }
  prove every cut in 0..=rest.size {
    if is_cut_at(parts, rest, at, cut) { finds_number(parts[1..], row.after(parts[0])) }
  } by {
    looks_are_plausible(parts[0], rest[..cut])
    number_outlasts_part(parts[0], row, rest, from, to, at, cut)
    number_is_found(
      parts[1..],
      row.after(parts[0]),
      rest[cut..],
      max(from - cut, 0),
      to - cut,
      at - cut,
    )
  }
}

proof fn number_outlasts_part(
  part: Part,
  row: Row,
  rest: [Char],
  from: Int,
  to: Int,
  at: Int,
  cut: Int,
) {
  require 0 <= cut <= rest.size, is_plausible(part, rest[..cut])
  require at < 0 or at >= cut or part is :blank(_)
  require makes_number(row, rest, from, to, at), to > 0
  require not row.continued_into(part).is_phone_number()
  claim to > cut
    and makes_number(row.after(part), rest[cut..], max(from - cut, 0), to - cut, at - cut)

  if part is :blank(blank) and blank.kind is not :text {
    values_keep_to_their_alphabet(blank.kind.start(), rest[..cut])
    punctuation_is_in_place(blank, rest[..cut])
  }
}

proof fn punctuation_is_in_place(blank: Blank, value: [Char]) {
  require blank.allows(value)
  claim if blank.kind is :date { value[2] == '/' and value[5] == '/' }
  claim if blank.kind is :time { value[2] == ':' }
}

// ## Every number that's found can be made

spec data NumberExample { message: List<Char>, from: Int, to: Int, at: Int }

spec fn number_example(parts: [Part], row: Row) -> NumberExample {
  decreases parts.size

  if parts.is_empty() { return NumberExample { message: [], from: 0, to: 0, at: -1 } }
  value = most_digits(parts[0])
  if row.continued_into(parts[0]).is_phone_number() {
    return NumberExample {
      message: value + plain_message(parts[1..]),
      from: 0,
      to: leading_digits(parts[0]),
      at: if row.has_blank { -1 } else { 0 },
    }
  }

  rest = number_example(parts[1..], row.after(parts[0]))
  NumberExample {
    message: value + rest.message,
    from: moved_start(parts[0], rest.from),
    to: value.size + rest.to,
    at: moved(parts[0], value, rest.at),
  }
}

spec fn most_digits(part: Part) -> [Char] {
  match part {
    :blank(Blank { kind: :phone, .. }) => [
      '2', '5', '4', '7', '1', '2', '3', '4', '5', '6', '7', '8',
    ]
    :blank(Blank { kind: :code, max, .. }) => repeated('1', max)
    else => if is_invisible(part) { [] } else { longest_value(part, '1') }
  }
}

spec fn trailing_digits(part: Part) -> Int {
  if part is :blank(Blank { kind: :date, .. }) { 4 } else { leading_digits(part) }
}

spec fn moved_start(part: Part, from: Int) -> Int {
  most_digits(part).size + if from > 0 { from } else { -trailing_digits(part) }
}

proof fn most_digits_is_real(part: Part) {
  spec value = most_digits(part)
  claim can_look_like(part, value) and leading_digits(part) <= value.size
  claim every digit in 0..value.size {
    if digit < leading_digits(part) or digit >= value.size - trailing_digits(part) {
      value[digit] is '0'..='9'
    }
  }

  wording.longest_value_is_allowed(part, '1')
  if part is :blank(blank) { wording.repeated_char_completes(:code, '1', blank.max) }
  if is_invisible(part) { plain_look_is_real(part) } else { visible_looks_like_itself(part, value) }
}

proof fn number_example_is_real(parts: [Part], row: Row) {
  require finds_number(parts, row)

  spec example = number_example(parts, row)
  claim supplies(parts, example.message, example.at)
    and makes_number(row, example.message, example.from, example.to, example.at)

  decreases parts.size

  spec value = most_digits(parts[0])
  most_digits_is_real(parts[0])
  if row.continued_into(parts[0]).is_phone_number() {
    plain_message_seems_to_fit(parts[1..])
    return
  }

  number_example_is_real(parts[1..], row.after(parts[0]))
  joined_supplies(parts, value, number_example(parts[1..], row.after(parts[0])).message, example.at)
}
