// How many SMS parts a template's longest message is sent in (3GPP TS 23.038 and 23.040).
part proofs/sms

import ./blank { values_keep_to_their_alphabet }
import ./wording { Message, Part, filled, fits }

const gsm_beyond_ascii: List<Char> = "£¥èéùìòÇØøÅåΔΦΓΛΩΠΨΣΘΞÆæßÉ¤¡ÄÖÑÜ§¿äöñüà".char_list()

fn is_basic(c: Char) -> Bool {
  c is '\n' | '\r' | ' '..='Z' | '_' | 'a'..='z' or gsm_beyond_ascii.has(c)
}

fn is_escaped(c: Char) -> Bool { c is '\u{c}' | '['..='^' | '{'..='~' | '€' }

// A part holds fewer units when it's joined to others.
table Encoding | alone: Int | joined: Int {
  gsm          | 160        | 153
  utf16        | 70         | 67
}

fn Encoding.width(self, c: Char) -> Int {
  match self {
    :gsm => if is_escaped(c) { 2 } else { 1 }
    :utf16 => if Int(c) > 0xffff { 2 } else { 1 }
  }
}

// How many parts a message is sent in. One character from outside the GSM alphabet has the whole
// message sent in UTF-16.
pub spec fn parts_needed(message: [Char]) -> Int {
  encoding: Encoding = if is_gsm(message) { :gsm } else { :utf16 }
  if units(encoding, message) <= encoding.alone {
    1
  } else {
    1 + further_parts(encoding, message, 0)
  }
}

spec fn is_gsm(message: [Char]) -> Bool {
  every c in message { is_basic(c) or is_escaped(c) }
}

spec fn units(encoding: Encoding, message: [Char]) -> Int { message.sum(c => encoding.width(c)) }

// How many more parts the rest of a message takes, after one that has `used` units in it. A
// character is never split between two.
spec fn further_parts(encoding: Encoding, rest: [Char], used: Int) -> Int {
  claim result >= 0
  decreases rest.size

  if rest.is_empty() { return 0 }
  width = encoding.width(rest[0])
  if used + width <= encoding.joined { return further_parts(encoding, rest[1..], used + width) }
  1 + further_parts(encoding, rest[1..], width)
}

// With every blank full of ordinary letters or digits.
pub fn plain_parts(parts: [Part]) -> Int {
  claim result == parts_needed(wording.longest_message(parts, 'a'))

  count_parts(filled(parts, free_text: 'a'))
}

const emoji: Char = '🙂'

// With every blank full, and free text and names at their most costly. Any character of another
// blank costs the same as a digit.
pub fn max_parts(parts: [Part]) -> Int {
  claim every message: Message {
    if fits(parts, message.chars) { parts_needed(message.chars) <= result }
  } by {
    longest_stands_for_all(parts, message.chars)
    no_more_parts(message.chars, wording.longest_message(parts, emoji))
  }

  claim any message: Message {
    fits(parts, message.chars) and parts_needed(message.chars) == result
  }

  count_parts(filled(parts, free_text: emoji))
}

fn count_parts(message: [Char]) -> Int {
  claim result == parts_needed(message)

  encoding: Encoding = if message.all(c => is_basic(c) or is_escaped(c)) { :gsm } else { :utf16 }
  if message.sum(c => encoding.width(c)) <= encoding.alone { return 1 }

  var count = 1, used = 0
  for at, c in message {
    invariant count + further_parts(encoding, message[at..], used)
      == 1 + further_parts(encoding, message, 0)

    width = encoding.width(c)
    if used + width > encoding.joined {
      count += 1
      used = 0
    }

    used += width
  }

  count
}
