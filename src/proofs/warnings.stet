part of warnings

// A message that seems to fit goes on to its next part after `cut` characters.
spec fn is_cut_at(parts: [Part], message: [Char], at: Int, cut: Int) -> Bool {
  not parts.is_empty()
    and 0 <= cut <= message.size
    and can_look_like(parts[0], message[..cut])
    and (at < 0 or at >= cut or parts[0] is :blank(_))
    and supplies(parts[1..], message[cut..], at - cut)
}

// Where a blank supplies a character once a value is put before the rest, if one did at `at`. If
// that was before the rest, it's now the value's last, or else is before the value too.
spec fn moved(part: Part, value: [Char], at: Int) -> Int {
  if at >= 0 { value.size + at } else if part is :blank(_) { value.size - 1 } else { -1 }
}

// ## What a part can look like

// Only free text can look like something that it doesn't allow, by hiding some of its characters.
spec fn is_plausible(part: Part, seen: [Char]) -> Bool {
  match part {
    :blank(Blank { kind: :text, max, .. }) => seen.size <= max
    else => if is_invisible(part) { seen.is_empty() } else { part.allows(seen) }
  }
}

proof fn looks_are_plausible(part: Part, seen: [Char]) {
  require can_look_like(part, seen)
  claim is_plausible(part, seen)

  prove every value: Message {
    if part.allows(value.chars) { is_plausible(part, as_seen(value.chars)) }
  } by {
    if part is :blank(blank) and blank.kind is not :text {
      values_keep_to_their_alphabet(blank.kind.start(), value.chars)
    }
  }
}

proof fn visible_looks_like_itself(part: Part, value: [Char]) {
  require part.allows(value), every c in value { not unicode.is_default_ignorable(c) }
  claim can_look_like(part, value)
}

// ## Every template has a message that can be seen

spec fn plain_look(part: Part) -> [Char] {
  if is_invisible(part) { [] } else { longest_value(part, 'a') }
}

proof fn plain_look_is_real(part: Part) {
  claim can_look_like(part, plain_look(part))

  wording.longest_value_is_allowed(part, 'a')
  if is_invisible(part) {
    spec witness = Message { chars: longest_value(part, 'a') }
    prove part.allows(witness.chars) and as_seen(witness.chars).is_empty()
  } else {
    visible_looks_like_itself(part, plain_look(part))
  }
}

spec fn plain_message(parts: [Part]) -> [Char] {
  decreases parts.size

  if parts.is_empty() { [] } else { plain_look(parts[0]) + plain_message(parts[1..]) }
}

proof fn plain_message_seems_to_fit(parts: [Part]) {
  claim seems_to_fit(parts, plain_message(parts))
  decreases parts.size

  if parts.is_empty() { return }
  plain_look_is_real(parts[0])
  plain_message_seems_to_fit(parts[1..])
  joined_supplies(parts, plain_look(parts[0]), plain_message(parts[1..]), -1)
}

proof fn joined_supplies(parts: [Part], value: [Char], rest: [Char], at: Int) {
  require not parts.is_empty(), can_look_like(parts[0], value)
  require supplies(parts[1..], rest, at - value.size),
    at < 0 or at >= value.size or parts[0] is :blank(_)
  claim supplies(parts, value + rest, at)

  prove (value + rest)[..value.size] == value and (value + rest)[value.size..] == rest
}
