part of matching

spec fn Moves.accepts(self, parts: [Part], rest: [Char]) -> Bool {
  (@within is some(within) and within.accepts(parts, rest))
    or (@onward is some(onward) and onward.accepts(parts, rest))
}

pub proof fn moves_are_exact(parts: [Part], place: Place, rest: [Char]) {
  require not rest.is_empty(), parts.size <= 1 << 48
  claim place.accepts(parts, rest) == place.moves(parts, rest[0]).accepts(parts, rest[1..])
}
