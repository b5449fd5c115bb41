part of sms

// ## A costlier message takes no fewer parts

// Whether this character costs at least as much as `c`, and takes UTF-16 if `c` does.
spec fn outweighs(costly: Char, c: Char) -> Bool {
  c == costly or costly == emoji or is_cheap(c) or (costly == 'ũ' and Int(c) <= 0xffff)
}

spec fn is_cheap(c: Char) -> Bool { is_basic(c) and not is_escaped(c) and Int(c) <= 0xffff }

// Whether the message can be made from the costlier one, by leaving characters out and putting in
// cheaper ones.
spec fn stands_for(costly: [Char], message: [Char]) -> Bool {
  decreases costly.size

  if message.is_empty() { return true }
  if costly.is_empty() { return false }
  stands_for(costly[1..], message)
    or (outweighs(costly[0], message[0]) and stands_for(costly[1..], message[1..]))
}

// Compares a message that's sent in `ours` with a costlier one in `theirs`, where a unit of UTF-16
// may stand for two of GSM.
proof fn no_more_units(ours: Encoding, theirs: Encoding, message: [Char], costly: [Char]) {
  require stands_for(costly, message), theirs is :utf16 or (ours is :gsm and is_gsm(costly))
  claim units(ours, message) <= scale(ours, theirs) * units(theirs, costly)
  claim if theirs is :gsm { is_gsm(message) }
  decreases costly.size

  if message.is_empty() or costly.is_empty() { return }
  if stands_for(costly[1..], message) {
    no_more_units(ours, theirs, message, costly[1..])
  } else {
    no_more_units(ours, theirs, message[1..], costly[1..])
  }
}

spec fn scale(ours: Encoding, theirs: Encoding) -> Int {
  if ours == theirs { 1 } else { 2 }
}

// A message whose current part is fuller than the costlier one's may need one part more.
proof fn no_further_parts(
  ours: Encoding,
  theirs: Encoding,
  message: [Char],
  costly: [Char],
  our_used: Int,
  their_used: Int,
) {
  require stands_for(costly, message), theirs is :utf16 or (ours is :gsm and is_gsm(costly))
  require 0 <= our_used, 0 <= their_used <= theirs.joined
  claim further_parts(ours, message, our_used)
    <= further_parts(theirs, costly, their_used)
      + if our_used <= scale(ours, theirs) * their_used { 0 } else { 1 }
  decreases costly.size

  if message.is_empty() or costly.is_empty() { return }
  their_next = used_after(theirs, their_used, costly[0])
  if stands_for(costly[1..], message) {
    no_further_parts(ours, theirs, message, costly[1..], our_used, their_next)
  } else {
    our_next = used_after(ours, our_used, message[0])
    no_further_parts(ours, theirs, message[1..], costly[1..], our_next, their_next)
  }
}

spec fn used_after(encoding: Encoding, used: Int, c: Char) -> Int {
  width = encoding.width(c)
  if used + width <= encoding.joined { used + width } else { width }
}

proof fn no_more_parts(message: [Char], costly: [Char]) {
  require stands_for(costly, message)
  claim parts_needed(message) <= parts_needed(costly)

  if is_gsm(costly) { no_more_units(:gsm, :gsm, message, costly) }
  ours: Encoding = if is_gsm(message) { :gsm } else { :utf16 }
  theirs: Encoding = if is_gsm(costly) { :gsm } else { :utf16 }
  no_more_units(ours, theirs, message, costly)
  no_further_parts(ours, theirs, message, costly, 0, 0)
}

// ## The longest message, with emoji for free text and ũ for names, stands for all the others

proof fn longest_stands_for_all(parts: [Part], message: [Char]) {
  require fits(parts, message)
  claim stands_for(wording.longest_message(parts, emoji), message)
  decreases parts.size

  if parts.is_empty() { return }
  prove every cut in 0..=message.size {
    if parts[0].allows(message[..cut]) and fits(parts[1..], message[cut..]) {
      stands_for(wording.longest_message(parts, emoji), message)
    }
  } by {
    longest_stands_for_all(parts[1..], message[cut..])
    longest_value_outweighs(parts[0], message[..cut])
    stands_for_joined(
      wording.longest_value(parts[0], emoji),
      message[..cut],
      wording.longest_message(parts[1..], emoji),
      message[cut..],
    )
  }
}

spec fn outweighs_each(costly: [Char], value: [Char]) -> Bool {
  value.size <= costly.size and every at in 0..value.size { outweighs(costly[at], value[at]) }
}

proof fn longest_value_outweighs(part: Part, value: [Char]) {
  require part.allows(value)
  claim outweighs_each(wording.longest_value(part, emoji), value)

  if part is :blank(blank) { values_keep_to_their_alphabet(blank.kind.start(), value) }
}

proof fn stands_for_joined(costly: [Char], value: [Char], costly_rest: [Char], rest: [Char]) {
  require outweighs_each(costly, value), stands_for(costly_rest, rest)
  claim stands_for(costly + costly_rest, value + rest)
  decreases costly.size

  if costly.is_empty() { return }
  stands_for_joined(
    costly[1..],
    if value.is_empty() { value } else { value[1..] },
    costly_rest,
    rest,
  )
}
