part of warnings

// What `can_make_link` answers, if it comes to these parts with this word.
spec fn finds_link(parts: [Part], word: Word) -> Bool {
  decreases parts.size

  word.is_link() or (not parts.is_empty() and finds_link(parts[1..], word.after(parts[0])))
}

// Whether the rest of a message makes a link, with its dot at `dot` and a blank's character at
// `at`. A position below 0 is in the word that came before.
spec fn makes_link(word: Word, rest: [Char], dot: Int, at: Int) -> Bool {
  at < rest.size
    and dot + 1 < rest.size
    and (at >= 0 or word.has_blank)
    and (if dot < -1 { word.has_dot_and_letter } else { rest[dot + 1] is 'A'..='Z' | 'a'..='z' })
    and (dot != -1 or word.ends_in_dot)
    and (dot < 0 or rest[dot] == '.')
    and every between in 0..rest.size {
      if min(at, dot) <= between <= max(at, dot) { rest[between] is not ' ' | '\n' | '\r' }
    }
}

proof fn link_search_is_exact(parts: [Part]) {
  claim finds_link(parts, Word {}) == blank_can_be_in_link(parts)

  if finds_link(parts, Word {}) {
    link_example_is_real(parts, Word {})
  } else {
    prove every spot: Position {
      every dot in 0..spot.message.size {
        if makes_link(Word {}, spot.message, dot, spot.at)
            and supplies(parts, spot.message, spot.at) {
          finds_link(parts, Word {})
        }
      }
    } by {
      link_is_found(parts, Word {}, spot.message, dot, spot.at)
    }
  }
}

// ## No link is missed

proof fn link_is_found(parts: [Part], word: Word, rest: [Char], dot: Int, at: Int) {
  require supplies(parts, rest, at), makes_link(word, rest, dot, at)
  claim finds_link(parts, word)
  decreases parts.size

  if parts.is_empty() or word.is_link() { return }
  prove every cut in 0..=rest.size {
    if is_cut_at(parts, rest, at, cut) { finds_link(parts[1..], word.after(parts[0])) }
  } by {
    link_outlasts_part(parts[0], word, rest, dot, at, cut)
    link_is_found(parts[1..], word.after(parts[0]), rest[cut..], dot - cut, at - cut)
  }
}

proof fn link_outlasts_part(part: Part, word: Word, rest: [Char], dot: Int, at: Int, cut: Int) {
  require 0 <= cut <= rest.size, part.allows(rest[..cut]), at < 0 or at >= cut or part is :blank(_)
  require makes_link(word, rest, dot, at), not word.is_link()
  claim makes_link(word.after(part), rest[cut..], dot - cut, at - cut)

  if part is :blank(blank) {
    values_keep_to_their_alphabet(blank.kind.start(), rest[..cut])
    if blank.kind is :amount { amount_ends_in_digit(blank.kind.start(), rest[..cut]) }
  }
}

proof fn amount_ends_in_digit(scan: Scan, value: [Char]) {
  require scan is :amount(_), scan.is_completed_by(value), not value.is_empty()
  claim value[value.size - 1] is '0'..='9'
  decreases value.size

  if value.size > 1 and scan.next(value[0]) is some(next) { amount_ends_in_digit(next, value[1..]) }
}

// ## Every link that's found can be made

spec data LinkExample { message: List<Char>, dot: Int, at: Int }

spec fn link_example(parts: [Part], word: Word) -> LinkExample {
  decreases parts.size

  if word.is_link() or parts.is_empty() {
    return LinkExample { message: longest_message(parts, 'a'), dot: -2, at: -1 }
  }

  rest = link_example(parts[1..], word.after(parts[0]))
  value = link_value(parts[0], word, rest.dot)
  LinkExample {
    message: value + rest.message,
    dot: moved_dot(word, value, rest.dot),
    at: moved(parts[0], value, rest.at),
  }
}

// A value that gives the rest of a message what it needs, if that has its dot at `dot`.
spec fn link_value(part: Part, word: Word, dot: Int) -> [Char] {
  if part is :blank(blank) and blank.kind is :text {
    if dot == -1 { return repeated('.', blank.max) }
    if dot < -1 and not word.ends_in_dot { return ['.'] + repeated('a', blank.max - 1) }
  }

  longest_value(part, 'a')
}

spec fn moved_dot(word: Word, value: [Char], dot: Int) -> Int {
  if dot >= -1 { return value.size + dot }
  if word.has_dot_and_letter { -2 } else if word.ends_in_dot { -1 } else { 0 }
}

proof fn link_value_is_allowed(part: Part, word: Word, dot: Int) {
  claim part.allows(link_value(part, word, dot))
  claim part is :fixed(_) or every c in link_value(part, word, dot) { c is not ' ' | '\n' | '\r' }

  wording.longest_value_is_allowed(part, 'a')
  if part is :blank(blank) and blank.kind is :text {
    wording.letters_complete(:text, '.', blank.max)
  }
}

proof fn link_example_is_real(parts: [Part], word: Word) {
  require finds_link(parts, word)

  spec example = link_example(parts, word)
  claim supplies(parts, example.message, example.at)
    and makes_link(word, example.message, example.dot, example.at)

  decreases parts.size

  if word.is_link() {
    wording.longest_message_fits(parts, 'a')
    return
  }

  link_example_is_real(parts[1..], word.after(parts[0]))
  spec rest = link_example(parts[1..], word.after(parts[0]))
  link_value_is_allowed(parts[0], word, rest.dot)
}
