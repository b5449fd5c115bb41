// How much of a message its sender can word freely, and whether that's enough to hide any message.
//
// Free text is uncontrolled, and so are codes and names, since they can spell words. Amounts,
// dates, digits, phones and times have no letters.
part proofs/looseness

import unicode
import ./blank { values_keep_to_their_alphabet }
import ./wording { Message, Part, fits }

const max_uncontrolled = 80  // half of an SMS
const max_stretch = 40
const max_per_fixed_letter = 3

// It takes this many letters of fixed text to interrupt what's said in the blanks around them.
const letters_to_end_stretch = 2

pub table Looseness     | reason: Literal {
  too_much_uncontrolled | "Codes, names and free text add up to over 80 characters."
  long_stretch          | "Codes, names and free text run for over 40 characters with no fixed word between them."
  too_little_fixed_text | "Codes, names and free text have over 3 characters for each letter of fixed text."
}

// Returns each way in which the template is too loose to approve.
pub fn problems(parts: [Part]) -> List<Looseness> {
  claim result.is_empty()
    == (uncontrolled(parts) <= 80
      and longest_stretch(parts) <= 40
      and uncontrolled(parts) <= 3 * fixed_letters(parts))

  // The same, in terms of the messages that would pass, and not of our measures.
  claim result.is_empty()
    == (stretches_are_within(parts, 40) and every message: Message {
      if fits(parts, message.chars) {
        chosen(parts, message.chars) <= min(80, 3 * fixed_letters(parts))
      }
    })

  // The harm: no message that passes has a long passage that's nothing like what was reviewed.
  claim every message: Message {
    every from in 0..message.chars.size - 40 {
      if result.is_empty() and fits(parts, message.chars) {
        not is_foreign(parts, message.chars[from..from + 41])
      }
    }
  } by {
    if stretches_are_within(parts, 40) and fits(parts, message.chars) {
      longest_is_exact(parts, 40)
      foreign_passage_is_short(parts, 0, message.chars, from, from + 41)
    }
  }

  total = uncontrolled(parts)
  var found = List<Looseness>()
  if total > max_uncontrolled { found.push(:too_much_uncontrolled) }
  if longest_stretch(parts) > max_stretch { found.push(:long_stretch) }
  if total > max_per_fixed_letter * fixed_letters(parts) { found.push(:too_little_fixed_text) }
  found
}

// How many of a message's characters were its sender's choice, and could be part of a word. This
// looks at the message and the fixed text, and never at the blanks.
pub spec fn chosen(parts: [Part], message: [Char]) -> Int {
  message.count(c => can_spell(c)) - parts.count(part => part is :fixed(c) and can_spell(c))
}

spec fn is_foreign(parts: [Part], passage: [Char]) -> Bool {
  every c in passage {
    can_spell(c) and not any part in parts { part is :fixed(fixed) and fixed == c }
  }
}

spec fn can_spell(c: Char) -> Bool { c is not '0'..='9' | ',' | '.' | '/' | '+' | ':' }

// The most characters that the template's codes, names and free text can hold.
pub fn uncontrolled(parts: [Part]) -> Int {
  claim every message: Message {
    if fits(parts, message.chars) { chosen(parts, message.chars) <= result }
  } by {
    no_more_is_chosen(parts, message.chars)
  }

  claim fits(parts, wording.longest_message(parts, 'a'))
      and chosen(parts, wording.longest_message(parts, 'a')) == result by {
    all_can_be_chosen(parts)
  }

  parts.sum(part => uncontrolled_in(part))
}

fn uncontrolled_in(part: Part) -> Int {
  if part is :blank(blank) and blank.kind is :code | :text | :name { blank.max } else { 0 }
}

// Whether these parts can be read as one phrase, since any two fixed letters among them have a
// code, a name or free text between them.
spec fn is_unbroken(parts: [Part], from: Int, to: Int) -> Bool {
  0 <= from <= to <= parts.size and every first in from..to {
    every second in first + 1..to {
      if is_fixed_letter(parts[first]) and is_fixed_letter(parts[second]) {
        any between in first + 1..second { is_free(parts[between]) }
      }
    }
  }
}

spec fn is_free(part: Part) -> Bool {
  part is :blank(blank) and blank.kind is :code | :text | :name
}

// Whether no unbroken stretch of a message has more chosen characters than this.
pub spec fn stretches_are_within(parts: [Part], limit: Int) -> Bool {
  every from in 0..=parts.size {
    every to in from..=parts.size {
      every passage: Message {
        if is_unbroken(parts, from, to) and fits(parts[from..to], passage.chars) {
          chosen(parts[from..to], passage.chars) <= limit
        }
      }
    }
  }
}

// The most uncontrolled characters that can be read as one phrase. Splitting a blank in two, or
// putting a space or a comma between the halves, doesn't make that any less.
pub fn longest_stretch(parts: [Part]) -> Int {
  claim every part in parts { uncontrolled_in(part) <= result }
  claim every limit: Int { stretches_are_within(parts, limit) == (result <= limit) } by {
    longest_is_exact(parts, limit)
  }

  var longest = 0, stretch = 0, letters_since_blank = 0
  for done, part in parts {
    invariant longest == longest_before(parts, done)
      and stretch == stretch_before(parts, done)
      and letters_since_blank == letters_before(parts, done)

    if is_fixed_letter(part) {
      letters_since_blank += 1
      if letters_since_blank >= letters_to_end_stretch { stretch = 0 }
    } else if uncontrolled_in(part) > 0 {
      letters_since_blank = 0
      stretch += uncontrolled_in(part)
      longest = max(longest, stretch)
    }
  }

  longest
}

fn fixed_letters(parts: [Part]) -> Int { parts.count(part => is_fixed_letter(part)) }

// Spaces, punctuation and invisible letters say nothing, so padding with them gains nothing.
fn is_fixed_letter(part: Part) -> Bool {
  part is :fixed(c) and unicode.is_letter(c) and not is_letter_in_name_only(c)
}

fn is_letter_in_name_only(c: Char) -> Bool {
  unicode.is_default_ignorable(c)
    or unicode.category(c) is :modifier_letter  // Many look like apostrophes, commas or dashes.
    or c is '\u{13441}' | '\u{13442}'           // blank hieroglyphs
    or is_lone_arabic_sign(c)
}

fn is_lone_arabic_sign(c: Char) -> Bool {
  c is '\u{fc5e}'..='\u{fc63}' | '\u{fcf2}'..='\u{fcf4}' | '\u{fe70}'..='\u{fe7f}'
}
