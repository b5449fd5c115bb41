part of looseness

// ## What a message can hold

spec fn room(parts: [Part]) -> Int { parts.sum(part => uncontrolled_in(part)) }

proof fn no_more_is_chosen(parts: [Part], message: [Char]) {
  require fits(parts, message)
  claim chosen(parts, message) <= room(parts)
  decreases parts.size

  if parts.is_empty() { return }
  prove every cut in 0..=message.size {
    if parts[0].allows(message[..cut]) and fits(parts[1..], message[cut..]) {
      chosen(parts, message) <= room(parts)
    }
  } by {
    no_more_is_chosen(parts[1..], message[cut..])
    no_more_is_chosen_in(parts[0], message[..cut])
  }
}

proof fn no_more_is_chosen_in(part: Part, value: [Char]) {
  require part.allows(value)
  claim chosen([part], value) <= uncontrolled_in(part)

  if part is :blank(blank) { values_keep_to_their_alphabet(blank.kind.start(), value) }
}

proof fn all_can_be_chosen(parts: [Part]) {
  claim fits(parts, wording.longest_message(parts, 'a'))
  claim chosen(parts, wording.longest_message(parts, 'a')) == room(parts)
  decreases parts.size

  wording.longest_message_fits(parts, 'a')
  if parts.is_empty() { return }
  all_can_be_chosen(parts[1..])
  all_can_be_chosen_in(parts[0])
}

proof fn all_can_be_chosen_in(part: Part) {
  claim chosen([part], wording.longest_value(part, 'a')) == uncontrolled_in(part)
}
