// What a reviewer should know that a template's blanks could make. Nothing is decided by these.
// They read a message as if its invisible characters weren't there.
part proofs/warnings, proofs/links, proofs/phone_numbers

import unicode
import ./blank { Blank, Scan, values_keep_to_their_alphabet }
import ./wording { Message, Part, longest_value, repeated }

pub type Warning = link | phone_number

pub fn of(parts: [Part]) -> List<Warning> {
  claim result.has(:link) == blank_can_be_in_link(parts)
  claim result.has(:phone_number) == blank_can_be_in_phone_number(parts)

  var found = List<Warning>()
  if can_make_link(parts) { found.push(:link) }
  if can_make_phone_number(parts) { found.push(:phone_number) }
  found
}

fn is_invisible(part: Part) -> Bool { part is :fixed(c) and unicode.is_default_ignorable(c) }

// Lets a claim speak of every character of every message, as a reader sees it.
spec data Position { message: List<Char>, at: Int }

spec fn as_seen(value: [Char]) -> [Char] { value.filter(c => not unicode.is_default_ignorable(c)) }

spec fn can_look_like(part: Part, seen: [Char]) -> Bool {
  any value: Message { part.allows(value.chars) and as_seen(value.chars) == seen }
}

// Whether a message that fits looks like this one, once its invisible characters are left out.
spec fn seems_to_fit(parts: [Part], message: [Char]) -> Bool {
  decreases parts.size

  if parts.is_empty() { return message.is_empty() }
  any cut in 0..=message.size {
    can_look_like(parts[0], message[..cut]) and seems_to_fit(parts[1..], message[cut..])
  }
}

// Whether the message seems to fit, in some way that has a blank supply its character at `at`. Once
// that character has been passed, the rest only has to seem to fit.
spec fn supplies(parts: [Part], message: [Char], at: Int) -> Bool {
  decreases parts.size

  if at < 0 { return seems_to_fit(parts, message) }
  not parts.is_empty() and any cut in 0..=message.size {
    can_look_like(parts[0], message[..cut])
      and (at >= cut or parts[0] is :blank(_))
      and supplies(parts[1..], message[cut..], at - cut)
  }
}

// ## Links

pub spec fn blank_can_be_in_link(parts: [Part]) -> Bool {
  any spot: Position {
    is_in_link(spot.message, spot.at) and supplies(parts, spot.message, spot.at)
  }
}

// Whether there's a mark of a link, with no space or line break between it and this character.
spec fn is_in_link(message: [Char], at: Int) -> Bool {
  0 <= at < message.size and any end in 0..message.size {
    is_end_of_mark(message, end)
      and every between in min(at, end)..=max(at, end) { message[between] is not ' ' | '\n' | '\r' }
  }
}

// A link's mark is a dot and a letter, or "://".
spec fn is_end_of_mark(message: [Char], end: Int) -> Bool {
  (1 <= end < message.size and message[end - 1] == '.' and message[end] is 'A'..='Z' | 'a'..='z')
    or (2 <= end < message.size
      and message[end - 2] == ':'
      and message[end - 1] == '/'
      and message[end] == '/')
}

// Every blank can be filled without a space, so only fixed text has to end a word.
fn can_make_link(parts: [Part]) -> Bool {
  claim result == blank_can_be_in_link(parts) by { link_search_is_exact(parts) }

  var word = Word {}
  for done, part in parts {
    invariant not word.is_link() and finds_link(parts, Word {}) == finds_link(parts[done..], word)

    word = word.after(part)
    if word.is_link() { return true }
  }

  false
}

// What the parts since the last fixed space or line break can make.
data Word {
  has_blank: Bool = false,
  has_mark: Bool = false,
  ends_in_dot: Bool = false,
  ends_in_colon: Bool = false,
  ends_in_colon_slash: Bool = false,
}

fn Word.is_link(self) -> Bool { @has_blank and @has_mark }

fn Word.after(self, part: Part) -> Word {
  if is_invisible(part) { return self }
  match part {
    :fixed(' ' | '\n' | '\r') => Word {}
    :fixed(c) => Word {
      has_blank: @has_blank,
      has_mark: @has_mark
        or (@ends_in_dot and c is 'A'..='Z' | 'a'..='z')
        or (@ends_in_colon_slash and c == '/'),
      ends_in_dot: c == '.',
      ends_in_colon: c == ':',
      ends_in_colon_slash: @ends_in_colon and c == '/',
    }
    // Free text can be any one character of a mark, or a whole one if it has room for two.
    :blank(Blank { kind: :text, max, .. }) => Word {
      has_blank: true,
      has_mark: @has_mark or @ends_in_dot or @ends_in_colon_slash or max >= 2,
      ends_in_dot: true,
      ends_in_colon: true,
      ends_in_colon_slash: @ends_in_colon,
    }
    // In any other blank, a dot, a colon or a slash has a digit on each side.
    :blank(blank) => Word {
      has_blank: true,
      has_mark: @has_mark or (@ends_in_dot and blank.kind is :code | :name),
    }
  }
}

// ## Phone numbers

const phone_number_length = 10

pub spec fn blank_can_be_in_phone_number(parts: [Part]) -> Bool {
  any spot: Position {
    is_in_phone_number(spot.message, spot.at) and supplies(parts, spot.message, spot.at)
  }
}

// Whether this character is one of ten or more digits in a row.
spec fn is_in_phone_number(message: [Char], at: Int) -> Bool {
  any from in 0..=at {
    any to in at + 1..=message.size { is_phone_number(message, from, to) }
  }
}

spec fn is_phone_number(message: [Char], from: Int, to: Int) -> Bool {
  0 <= from
    and from + 10 <= to <= message.size
    and every digit in from..to { message[digit] is '0'..='9' }
}

fn can_make_phone_number(parts: [Part]) -> Bool {
  claim result == blank_can_be_in_phone_number(parts) by { number_search_is_exact(parts) }

  var row = Row {}
  for done, part in parts {
    // The row is all that has to be remembered of the parts that are done.
    invariant not row.is_phone_number()
      and finds_number(parts, Row {}) == finds_number(parts[done..], row)

    if row.continued_into(part).is_phone_number() { return true }
    row = row.after(part)
  }

  false
}

// The longest row of digits that the parts so far can end in. There's no need to count past ten.
data Row { length: RowLength = 0, has_blank: Bool = false }
type RowLength = Int where 0 <= it <= phone_number_length

fn Row.is_phone_number(self) -> Bool { @has_blank and @length == phone_number_length }

fn Row.continued_into(self, part: Part) -> Row {
  added = leading_digits(part)
  Row {
    length: min(@length + added, phone_number_length),
    has_blank: @has_blank or (part is :blank(_) and added > 0),
  }
}

fn Row.after(self, part: Part) -> Row {
  if is_invisible(part) { return self }
  match part {
    :blank(Blank { kind: :date, .. }) => Row { length: 4, has_blank: true }
    :blank(Blank { kind: :time, .. }) => Row { length: 2, has_blank: true }
    else => if leading_digits(part) == 0 { Row {} } else { @continued_into(part) }
  }
}

// The most digits that a part can begin with. But for a date or a time, they can be all of it.
fn leading_digits(part: Part) -> u8 {
  match part {
    :fixed(c) => if c is '0'..='9' { 1 } else { 0 }
    :blank(blank) => match blank.kind {
      :amount | :code | :text | :digits => blank.max
      :phone => 12
      :date | :time => 2
      :name => 0
    }
  }
}
