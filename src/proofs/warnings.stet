part of warnings

// A message that fits goes on to its next part after `cut` characters.
spec fn is_cut_at(parts: [Part], message: [Char], at: Int, cut: Int) -> Bool {
  not parts.is_empty()
    and 0 <= cut <= message.size
    and parts[0].allows(message[..cut])
    and (at < 0 or at >= cut or parts[0] is :blank(_))
    and supplies(parts[1..], message[cut..], at - cut)
}

// Where a blank supplies a character once a value is put before the rest, if one did at `at`. If
// that was before the rest, it's now the value's last, or else is before the value too.
spec fn moved(part: Part, value: [Char], at: Int) -> Int {
  if at >= 0 { value.size + at } else if part is :blank(_) { value.size - 1 } else { -1 }
}
