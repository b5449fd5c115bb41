part of matching

spec fn Moves.accepts(self, parts: [Part], rest: [Char]) -> Bool {
  (@within is some(within) and within.accepts(parts, rest))
    or (@onward is some(onward) and onward.accepts(parts, rest))
}

proof fn blank_moves_are_exact(parts: [Part], blank: OpenBlank, next: Size, rest: [Char]) {
  require not rest.is_empty()
  claim Place { next, open_blank: blank }.accepts(parts, rest)
    == blank.moves(next, rest[0]).accepts(parts, rest[1..])
}

pub proof fn moves_are_exact(parts: [Part], place: Place, rest: [Char]) {
  require not rest.is_empty(), parts.size <= 1 << 48
  claim place.accepts(parts, rest) == place.moves(parts, rest[0]).accepts(parts, rest[1..])

  if place.open_blank is some(blank) {
    blank_moves_are_exact(parts, blank, place.next, rest)
  } else if parts.get(place.next) is some(:blank(blank)) {
    blank_moves_are_exact(
      parts,
      OpenBlank { scan: blank.kind.start(), min: blank.min, max: blank.max },
      place.next + 1,
      rest,
    )
  }
}

pub proof fn subsuming_accepts_more(parts: [Part], wide: Place, narrow: Place, rest: [Char]) {
  require wide.subsumes(narrow), narrow.accepts(parts, rest)
  claim wide.accepts(parts, rest)
}

pub proof fn only_the_end_accepts_nothing(parts: [Part], place: Place) {
  claim place.accepts(parts, []) == (place == end_of(parts))
}
