part of wording

proof fn lengths_add_up(parts: [Part], message: [Char]) {
  require fits(parts, message)
  claim is_within_lengths(parts, message.size)
  decreases parts.size

  if parts.is_empty() { return }
  prove every cut in 0..=message.size {
    if fits(parts[1..], message[cut..]) { is_within_lengths(parts[1..], message.size - cut) }
  } by {
    lengths_add_up(parts[1..], message[cut..])
  }
}

spec fn is_within_lengths(parts: [Part], length: Int) -> Bool {
  parts.sum(part => Int(part.min_length())) <= length <= parts.sum(part => Int(part.max_length()))
}

// ## Every template has a message of its full length

pub spec fn longest_message(parts: [Part], free_text: FreeChar) -> [Char] {
  decreases parts.size

  if parts.is_empty() { return [] }
  longest_value(parts[0], free_text) + longest_message(parts[1..], free_text)
}

// This repeats `Part.filled` on purpose. The lemmas are about this, and the code is proved equal to
// it, so a slip in either fails a proof.
pub spec fn longest_value(part: Part, free_text: FreeChar) -> [Char] {
  match part {
    :fixed(c) => [c]
    :blank(Blank { kind: :date, .. }) => ['0', '1', '/', '0', '1', '/', '2', '0', '0', '0']
    :blank(Blank { kind: :phone, .. }) => [
      '+', '2', '5', '4', '7', '1', '2', '3', '4', '5', '6', '7', '8',
    ]
    :blank(Blank { kind: :time, .. }) => ['1', '2', ':', '0', '0']
    :blank(blank) => repeated(filler(blank.kind, free_text), blank.max)
  }
}

pub spec fn repeated(c: Char, count: Int) -> [Char] {
  claim result.size == max(count, 0) and every each in result { each == c }

  if count <= 0 { [] } else { [c] + repeated(c, count - 1) }
}

proof fn ones_complete(scan: Scan, count: Int) {
  require scan is :amount(:first_group(_) | :ungrouped) or (scan is :amount(:start) and count > 0)
  claim scan.is_completed_by(repeated('1', count))
  decreases count

  if count > 0 and scan.next('1') is some(next) { ones_complete(next, count - 1) }
}

// One character, repeated, fills a code, free text, digits or a name.
pub proof fn repeated_char_completes(scan: Scan, c: Char, count: Int) {
  require scan is :code | :text | :digits | :name(_),
    scan.next(c) is some(next) and next.is_complete()
  require count > 0 or scan.is_complete()
  claim scan.is_completed_by(repeated(c, count))
  decreases count

  if count > 0 and scan.next(c) is some(next) { repeated_char_completes(next, c, count - 1) }
}

pub proof fn longest_value_is_allowed(part: Part, free_text: FreeChar) {
  claim part.allows(longest_value(part, free_text))
  claim longest_value(part, free_text).size == part.max_length()

  if part is :blank(blank) {
    if blank.kind is :amount { ones_complete(blank.kind.start(), blank.max) }
    if blank.kind is :code | :text | :digits | :name {
      repeated_char_completes(blank.kind.start(), filler(blank.kind, free_text), blank.max)
    }
  }
}

pub proof fn longest_message_fits(parts: [Part], free_text: FreeChar) {
  claim fits(parts, longest_message(parts, free_text))
  claim longest_message(parts, free_text).size == parts.sum(part => Int(part.max_length()))
  decreases parts.size

  if parts.is_empty() { return }
  longest_value_is_allowed(parts[0], free_text)
  longest_message_fits(parts[1..], free_text)
  joined_fits(parts, longest_value(parts[0], free_text), longest_message(parts[1..], free_text))
}

proof fn joined_fits(parts: [Part], value: [Char], rest: [Char]) {
  require not parts.is_empty(), parts[0].allows(value), fits(parts[1..], rest)
  claim fits(parts, value + rest)
}
