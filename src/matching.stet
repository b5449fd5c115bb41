// Whether a message fits a template.
//
// Where a blank ends isn't always plain: in "{text:20} paid {amount:8}", the text may itself have
// " paid " in it. So a message is read once, keeping every place in the template that it could have
// reached. Nothing is guessed, and so no message can cause backtracking.
part proofs/matching

import ./blank { Length, Scan }
import ./wording { Message, Part, fits }

pub fn matches(parts: [Part], message: [Char]) -> Bool {
  claim result == fits(parts, message)

  var places: List<Place> = [start]
  for at, c in message {
    invariant fits(parts, message) == any_accepts(parts, places, message[at..])

    places = advance(parts, places, c)
    if places.is_empty() { return false }
  }

  places.has(end_of(parts))
}

// A place between two characters of a message. `next` is the first part that hasn't been begun.
pub data Place { next: Size, open_blank: OpenBlank? = none }

// What's left of a blank, which still needs from `min` to `max` more characters.
pub data OpenBlank { scan: Scan, min: Length, max: Length }

pub const start = Place { next: 0 }

pub fn end_of(parts: [Part]) -> Place { Place { next: parts.size } }

// Whether a message that has reached this place fits the template, if it goes on with `rest`.
pub spec fn Place.accepts(self, parts: [Part], rest: [Char]) -> Bool {
  if @next > parts.size { return false }
  blank = @open_blank else return fits(parts[@next..], rest)
  any cut in 0..=rest.size {
    blank.allows(rest[..cut]) and fits(parts[@next..], rest[cut..])
  }
}

pub spec fn OpenBlank.allows(self, rest: [Char]) -> Bool {
  @min <= rest.size <= @max and @scan.is_completed_by(rest)
}

pub spec fn any_accepts(parts: [Part], places: [Place], rest: [Char]) -> Bool {
  any place in places { place.accepts(parts, rest) }
}

// Whether `reached` accepts just what `places` do once they've read `c`.
pub spec fn advances(parts: [Part], places: [Place], c: Char, reached: [Place]) -> Bool {
  every rest: Message {
    if rest.chars.first() == c {
      any_accepts(parts, places, rest.chars) == any_accepts(parts, reached, rest.chars[1..])
    }
  }
}

// Returns where one more character can lead from any of these places.
pub fn advance(parts: [Part], places: [Place], c: Char) -> List<Place> {
  claim advances(parts, places, c, result)

  var reached = List<Place>()
  for place in places {
    moves = place.moves(parts, c)
    prove every rest: Message {
      if rest.chars.first() == c {
        place.accepts(parts, rest.chars) == moves.accepts(parts, rest.chars[1..])
      }
    } by {
      moves_are_exact(parts, place, rest.chars)
    }

    if moves.within is some(next) { add_place(parts, edit reached, next) }
    if moves.onward is some(next) { add_place(parts, edit reached, next) }
  }

  reached
}

fn add_place(parts: [Part], edit places: List<Place>, new: Place) {
  claim every rest: Message {
    any_accepts(parts, places, rest.chars)
      == (any_accepts(parts, old places, rest.chars) or new.accepts(parts, rest.chars))
  }

  if not places.any(place => place.subsumes(new)) { places.push(new) }
}

// Whether this place plainly accepts all that the other does, as it has at least as much room.
// A call of it would double the time that a hard message takes, so it's inline.
pub inline fn Place.subsumes(self, other: Place) -> Bool {
  @next == other.next and match (@open_blank, other.open_blank) {
    (none, none) => true
    (some(wide), some(narrow)) =>
      wide.min <= narrow.min and narrow.max <= wide.max and wide.scan == narrow.scan
    else => false
  }
}

// A character may leave its blank open, or end its part, or either.
data Moves { within: Place? = none, onward: Place? = none }

fn Place.moves(self, parts: [Part], c: Char) -> Moves {
  if @open_blank is some(blank) { return blank.moves(@next, c) }
  match parts.get(@next) {
    some(:blank(blank)) =>
      OpenBlank { scan: blank.kind.start(), min: blank.min, max: blank.max }.moves(@next + 1, c)
    some(:fixed(expected)) if c == expected => Moves { onward: Place { next: @next + 1 } }
    else => Moves {}
  }
}

fn OpenBlank.moves(self, next: Size, c: Char) -> Moves {
  scan = @scan.next(c) else return Moves {}
  var moves = Moves {}
  if @max > 1 {
    moves.within = Place {
      next,
      open_blank: OpenBlank { scan, min: max(@min - 1, 1), max: @max - 1 },
    }
  }

  if @min == 1 and scan.is_complete() { moves.onward = Place { next } }
  moves
}
