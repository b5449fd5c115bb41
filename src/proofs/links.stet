part of warnings

// What `can_make_link` answers, if it comes to these parts with this word.
spec fn finds_link(parts: [Part], word: Word) -> Bool {
  decreases parts.size

  word.is_link() or (not parts.is_empty() and finds_link(parts[1..], word.after(parts[0])))
}

// Whether the rest of a message makes a link, with its mark's last character at `end` and a blank's
// character at `at`. A position below 0 is in the word that came before.
spec fn makes_link(word: Word, rest: [Char], end: Int, at: Int) -> Bool {
  at < rest.size
    and end < rest.size
    and (at >= 0 or word.has_blank)
    and completes_mark(word, rest, end)
    and every between in 0..rest.size {
      if min(at, end) <= between <= max(at, end) { rest[between] is not ' ' | '\n' | '\r' }
    }
}

spec fn completes_mark(word: Word, rest: [Char], end: Int) -> Bool {
  if end < 0 { return word.has_mark }
  if end >= rest.size { return false }
  if rest[end] is 'A'..='Z' | 'a'..='z' {
    return if end == 0 { word.ends_in_dot } else { rest[end - 1] == '.' }
  }

  rest[end] == '/' and match end {
    0 => word.ends_in_colon_slash
    1 => word.ends_in_colon and rest[0] == '/'
    else => rest[end - 2] == ':' and rest[end - 1] == '/'
  }
}

proof fn link_search_is_exact(parts: [Part]) {
  claim finds_link(parts, Word {}) == blank_can_be_in_link(parts)

  if finds_link(parts, Word {}) {
    link_example_is_real(parts, Word {})
  } else {
    prove every spot: Position {
      every end in 0..spot.message.size {
        if makes_link(Word {}, spot.message, end, spot.at)
            and supplies(parts, spot.message, spot.at) {
          finds_link(parts, Word {})
        }
      }
    } by {
      link_is_found(parts, Word {}, spot.message, end, spot.at)
    }
  }
}

// ## No link is missed

proof fn link_is_found(parts: [Part], word: Word, rest: [Char], end: Int, at: Int) {
  require supplies(parts, rest, at), makes_link(word, rest, end, at)
  claim finds_link(parts, word)
  decreases parts.size

  if parts.is_empty() or word.is_link() or word.after(parts[0]).is_link() { return }
  prove every cut in 0..=rest.size {
    if is_cut_at(parts, rest, at, cut) { finds_link(parts[1..], word.after(parts[0])) }
  } by {
    looks_are_plausible(parts[0], rest[..cut])
    link_outlasts_part(parts[0], word, rest, end, at, cut)
    link_is_found(parts[1..], word.after(parts[0]), rest[cut..], end - cut, at - cut)
  }
}

proof fn link_outlasts_part(part: Part, word: Word, rest: [Char], end: Int, at: Int, cut: Int) {
  require 0 <= cut <= rest.size, is_plausible(part, rest[..cut])
  require at < 0 or at >= cut or part is :blank(_)
  require makes_link(word, rest, end, at), not word.is_link(), not word.after(part).is_link()
  claim makes_link(word.after(part), rest[cut..], end - cut, at - cut)

  if part is :blank(blank) and blank.kind is not :text {
    values_keep_to_their_alphabet(blank.kind.start(), rest[..cut])
    if blank.kind is :amount { amount_ends_in_digit(blank.kind.start(), rest[..cut]) }
  }
}

proof fn amount_ends_in_digit(scan: Scan, value: [Char]) {
  require scan is :amount(_), scan.is_completed_by(value), not value.is_empty()
  claim value[value.size - 1] is '0'..='9'
  decreases value.size

  if value.size > 1 and scan.next(value[0]) is some(next) { amount_ends_in_digit(next, value[1..]) }
}

// ## Every link that's found can be made

spec data LinkExample { message: List<Char>, end: Int, at: Int }

spec fn link_example(parts: [Part], word: Word) -> LinkExample {
  decreases parts.size

  if word.is_link() or parts.is_empty() {
    return LinkExample { message: plain_message(parts), end: -1, at: -1 }
  }

  rest = link_example(parts[1..], word.after(parts[0]))
  value = link_value(parts[0], word, rest)
  LinkExample {
    message: value + rest.message,
    end: moved_end(word, value, rest.end),
    at: moved(parts[0], value, rest.at),
  }
}

// A value that gives the rest of the example what it needs of the word before it.
spec fn link_value(part: Part, word: Word, rest: LinkExample) -> [Char] {
  :blank(Blank { kind: :text, max, .. }) = part else return plain_look(part)
  if rest.end < 0 {
    [if word.ends_in_dot { 'a' } else if word.ends_in_colon_slash { '/' } else { '.' }]
      + repeated('a', max - 1)
  } else {
    is_slash = rest.message.get(rest.end) == '/'
    repeated(if not is_slash { '.' } else if rest.end == 0 { '/' } else { ':' }, max)
  }
}

spec fn moved_end(word: Word, value: [Char], end: Int) -> Int {
  if end >= 0 { return value.size + end }
  if word.has_mark { return -1 }
  if word.ends_in_dot or word.ends_in_colon_slash { 0 } else { 1 }
}

proof fn link_value_is_real(part: Part, word: Word, rest: LinkExample) {
  spec value = link_value(part, word, rest)
  claim can_look_like(part, value)
  claim part is :fixed(_) or every c in value { c is not ' ' | '\n' | '\r' }

  if part is :blank(Blank { kind: :text, max, .. }) {
    wording.repeated_char_completes(:text, 'a', max - 1)
    wording.repeated_char_completes(:text, value[0], max)
    visible_looks_like_itself(part, value)
  } else {
    plain_look_is_real(part)
  }
}

proof fn link_example_is_real(parts: [Part], word: Word) {
  require finds_link(parts, word)

  spec example = link_example(parts, word)
  claim supplies(parts, example.message, example.at)
    and makes_link(word, example.message, example.end, example.at)

  decreases parts.size

  if word.is_link() {
    plain_message_seems_to_fit(parts)
    return
  }

  link_example_is_real(parts[1..], word.after(parts[0]))
  spec rest = link_example(parts[1..], word.after(parts[0]))
  link_value_is_real(parts[0], word, rest)
  joined_supplies(parts, link_value(parts[0], word, rest), rest.message, example.at)
}
