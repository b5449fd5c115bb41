// A template's wording: how it's written, and which messages fit it.
part proofs/wording

import fnv
import server/store
import ./blank { Blank, Kind, Length, Scan, is_name_letter }

// About ten SMS parts.
pub const max_message_length = 1600

// This isn't a rule of the type, since templates that were saved before it may have more.
const max_blanks = 40

// What a decoder leaves in place of bytes that it couldn't read. Fixed text never has it, which
// coverage.stet relies on.
pub const replacement_char: Char = '\u{fffd}'

pub type FixedChar = Char where it != replacement_char
pub type Part = fixed(FixedChar) | blank(Blank)

pub spec fn Part.allows(self, value: [Char]) -> Bool {
  match self {
    :fixed(c) => value.size == 1 and value[0] == c
    :blank(blank) => blank.allows(value)
  }
}

// What it means for a message to fit a template: it can be cut into one piece for each part, with
// nothing left over, so that each part allows its piece.
pub spec fn fits(parts: [Part], message: [Char]) -> Bool {
  decreases parts.size

  if parts.is_empty() { return message.is_empty() }
  any cut in 0..=message.size {
    parts[0].allows(message[..cut]) and fits(parts[1..], message[cut..])
  }
}

// Lets a claim speak of every message, of any length.
pub spec data Message { chars: List<Char> }

// The parts are saved beside the source, so that a change to the parser can't change what an
// approval means.
pub type Wording { pub readonly source: Text, pub readonly parts: List<Part> }
pub Wording is store.Row

pub table WordingError | reason: Literal {
  empty                | "can't be empty"
  too_long             | "could make a message of over 1,600 characters"
  stray_brace          | `has a brace with no partner (write {{ or }} for a brace in fixed text)`
  unprintable          | "has a control character, a direction mark or U+FFFD"
  unknown_kind         | "has a blank that isn't an amount, a date, a code, text, digits, a phone, a time or a name"
  bad_length           | `has a blank that needs a length from 1 to 160, with no leading zero, as in {text:20} or {code:4-6}`
  date_with_length     | `has a date with a length (write {date})`
  unwanted_length      | `has a phone or a time with a length (write {phone} or {time})`
  too_many_blanks      | "has over 40 blanks"
}

// Reads a template such as "Paid KES {amount:10} on {date}. Ref {code:8-10}".
pub fn Wording.parse(source: Str) -> Wording {
  // However it's written, a template takes little room, and has few blanks to match against.
  claim if succeeds { result.source.size <= 7000 }
  claim if succeeds { result.parts.count(part => part is not :fixed(_)) <= 40 }

  var parts = List<Part>(), rest = source
  while rest.chars.first() is some(c) {
    invariant source.size - rest.size
      <= 4 * parts.size + 12 * parts.count(part => part is :blank(_))

    if rest.starts_with(`{{`) or rest.starts_with(`}}`) {
      parts.push(parse_fixed(c))
      rest = rest[2..]
    } else if c == '}' {
      fail WordingError.stray_brace
    } else if c == '{' {
      (inside, after) = rest[1..].cut('}')
      rest = after else fail WordingError.stray_brace
      parts.push(:blank(parse_blank(inside)))
    } else {
      parts.push(parse_fixed(c))
      rest = rest[c.utf8_size()..]
    }
  }

  if parts.is_empty() { fail WordingError.empty }
  if max_length(parts) > max_message_length { fail WordingError.too_long }
  if parts.count(part => part is :blank(_)) > max_blanks { fail WordingError.too_many_blanks }
  Wording { source, parts }
}

// Control characters and direction marks could show a reviewer something other than what's sent.
fn parse_fixed(c: Char) -> Part {
  if c.is_unsafe_to_print() and c is not '\n' | '\r' { fail WordingError.unprintable }
  :fixed(FixedChar.of(c) else fail WordingError.unprintable)
}

fn parse_blank(inside: Str) -> Blank {
  claim if succeeds { inside.size <= "amount:160-160".size }

  (name, lengths) = inside.cut(':')
  kind = Kind.from_name(name) else fail WordingError.unknown_kind
  if kind.own_lengths() is some((min, max)) {
    if lengths is none { return Blank { kind, min, max } }
    fail if kind is :date { WordingError.date_with_length } else { WordingError.unwanted_length }
  }

  (min, max) = parse_lengths(lengths else "") else fail WordingError.bad_length
  Blank { kind, min, max }
}

// Reads "4-6", or "6", which means "1-6".
fn parse_lengths(text: Str) -> (Length, Length)? {
  (first, second) = text.cut('-')
  max = try parse_length(second else first)
  min = try parse_length(if second is none { "1" } else { first })
  if min <= max { (min, max) } else { none }
}

fn parse_length(text: Str) -> Length? {
  claim if result is not none { text.size <= 3 } by { one_decimal(text.bytes) }

  if text.starts_with("0") { none } else { Length.of(try text.to_u64()) }
}

// A short key to look a wording up by. Different parts may share one, so compare what's found.
pub fn fingerprint(parts: [Part]) -> u64 {
  var bytes = List<u8>()
  for part in parts {
    match part {
      :fixed(c) => bytes.put_be32(u32(Int(c)))
      :blank(blank) => bytes.extend([0xff, u8(Int(blank.kind)), blank.min, blank.max])
    }
  }

  fnv.hash_64(bytes)
}

// ## How long a message can be

pub fn Part.min_length(self) -> Length {
  if self is :blank(blank) { blank.min } else { 1 }
}

pub fn Part.max_length(self) -> Length {
  if self is :blank(blank) { blank.max } else { 1 }
}

pub fn min_length(parts: [Part]) -> Int {
  claim every message: Message {
    if fits(parts, message.chars) { result <= message.chars.size }
  } by {
    lengths_add_up(parts, message.chars)
  }

  parts.sum(part => Int(part.min_length()))
}

pub fn max_length(parts: [Part]) -> Int {
  claim every message: Message {
    if fits(parts, message.chars) { message.chars.size <= result }
  } by {
    lengths_add_up(parts, message.chars)
  }

  claim fits(parts, longest_message(parts, 'a')) and longest_message(parts, 'a').size == result by {
    longest_message_fits(parts, 'a')
  }

  parts.sum(part => Int(part.max_length()))
}

pub type FreeChar = Char where not it.is_unsafe_to_print()

// One of the template's longest messages, with this character all through its free text.
pub fn filled(parts: [Part], free_text: FreeChar) -> List<Char> {
  claim result == longest_message(parts, free_text)
  claim fits(parts, result) by { longest_message_fits(parts, free_text) }

  parts.flat_map(part => part.filled(free_text))
}

// `longest_value` says the same, so that each checks the other. Keep the two apart.
fn Part.filled(self, free_text: FreeChar) -> List<Char> {
  claim result == longest_value(self, free_text)

  match self {
    :fixed(c) => [c]
    :blank(Blank { kind: :date, .. }) => ['0', '1', '/', '0', '1', '/', '2', '0', '0', '0']
    :blank(Blank { kind: :phone, .. }) => [
      '+', '2', '5', '4', '7', '1', '2', '3', '4', '5', '6', '7', '8',
    ]
    :blank(Blank { kind: :time, .. }) => ['1', '2', ':', '0', '0']
    :blank(blank) => List.filled(blank.max, filler(blank.kind, free_text))
  }
}

// A code gets letters, so that the message is also as uncontrolled as any. So does a name, which in
// place of an emoji gets a letter from outside the GSM alphabet, as that's the most it can cost.
fn filler(kind: Kind, free_text: FreeChar) -> Char {
  match kind {
    :text => free_text
    :name => if is_name_letter(free_text) { free_text } else { 'ũ' }
    :code => 'A'
    :amount | :date | :digits | :phone | :time => '1'
  }
}
