part of wording

proof fn lengths_add_up(parts: [Part], message: [Char]) {
  require fits(parts, message)
  claim is_within_lengths(parts, message.size)
  decreases parts.size

  if parts.is_empty() { return }
  prove every cut in 0..=message.size {
    if fits(parts[1..], message[cut..]) { is_within_lengths(parts[1..], message.size - cut) }
  } by {
    lengths_add_up(parts[1..], message[cut..])
  }
}

spec fn is_within_lengths(parts: [Part], length: Int) -> Bool {
  parts.sum(part => Int(part.min_length())) <= length <= parts.sum(part => Int(part.max_length()))
}

// ## Every template has a message of its full length

pub spec fn longest_message(parts: [Part]) -> [Char] {
  decreases parts.size

  if parts.is_empty() { [] } else { longest_value(parts[0]) + longest_message(parts[1..]) }
}

spec fn longest_value(part: Part) -> [Char] {
  match part {
    :fixed(c) => [c]
    :blank(Blank { kind: :date, .. }) => ['0', '1', '/', '0', '1', '/', '2', '0', '0', '0']
    :blank(blank) => ones(blank.max)
  }
}

spec fn ones(count: Int) -> [Char] {
  claim result.size == max(count, 0)

  if count <= 0 { [] } else { ['1'] + ones(count - 1) }
}

proof fn ones_complete(scan: Scan, count: Int) {
  require scan is :code | :text | :amount(:first_group(_) | :ungrouped)
    or (scan is :amount(:start) and count > 0)
  claim scan.is_completed_by(ones(count))
  decreases count

  if count > 0 and scan.next('1') is some(next) { ones_complete(next, count - 1) }
}

proof fn longest_value_is_allowed(part: Part) {
  claim part.allows(longest_value(part)) and longest_value(part).size == part.max_length()

  if part is :blank(blank) and blank.kind is not :date {
    ones_complete(blank.kind.start(), blank.max)
  }
}

pub proof fn longest_message_fits(parts: [Part]) {
  claim fits(parts, longest_message(parts))
  claim longest_message(parts).size == parts.sum(part => Int(part.max_length()))
  decreases parts.size

  if parts.is_empty() { return }
  longest_value_is_allowed(parts[0])
  longest_message_fits(parts[1..])
}
