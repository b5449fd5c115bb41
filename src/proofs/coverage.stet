part of coverage

spec fn Goal.holds_for(self, approved: [Part], new: [Part], rest: [Char]) -> Bool {
  if @in_new.accepts(new, rest) { any_accepts(approved, @in_approved, rest) } else { true }
}

spec fn Goal.holds(self, approved: [Part], new: [Part]) -> Bool {
  opaque

  every rest: Message { @holds_for(approved, new, rest.chars) }
}

// Whether it holds of the messages that go on with this character.
spec fn Goal.holds_after(self, approved: [Part], new: [Part], c: Char) -> Bool {
  opaque

  every rest: Message {
    if rest.chars.first() == c { @holds_for(approved, new, rest.chars) }
  }
}

spec fn all_hold(approved: [Part], new: [Part], goals: [Goal]) -> Bool {
  every goal in goals { goal.holds(approved, new) }
}

proof fn apply_goal(approved: [Part], new: [Part], goal: Goal, rest: Message) {
  claim if goal.holds(approved, new) { goal.holds_for(approved, new, rest.chars) }
}

proof fn implied_goal_holds(approved: [Part], new: [Part], hard: Goal, easy: Goal) {
  about hard.holds(approved, new), easy.holds(approved, new)

  require hard.implies(easy), hard.holds(approved, new)

  claim easy.holds(approved, new)
}

proof fn try_shortest_and_longest(approved: [Part], new: [Part], goal: Goal) {
  require approved.size <= 1 << 48, new.size <= 1 << 48
  claim goal.holds_for(approved, new, [])
    == (goal.in_new != end_of(new) or goal.in_approved.has(end_of(approved)))
  claim if goal.holds(approved, new) { goal.holds_for(approved, new, []) }
  claim if goal.holds(approved, new)
      and goal.in_new.open_blank is none
      and goal.in_new.next < new.size {
    not goal.in_approved.is_empty()
  }

  if goal.in_new.next < new.size { wording.longest_message_fits(new[goal.in_new.next..], 'a') }
}

// ## One character

proof fn one_step(
  approved: [Part],
  new: [Part],
  goal: Goal,
  c: Char,
  reached: [Place],
  in_approved: List<Place>,
) {
  require matching.advances(new, [goal.in_new], c, reached)
  require reached.is_empty() or matching.advances(approved, goal.in_approved, c, in_approved)
  claim goal.holds_after(approved, new, c)
    == every in_new in reached { Goal { in_new, in_approved }.holds(approved, new) }

  if goal.holds_after(approved, new, c) {
    prove every rest: Message {
      if any_accepts(new, reached, rest.chars) { any_accepts(approved, in_approved, rest.chars) }
    } by {
      longer = Message { chars: [c] + rest.chars }
      prove longer.chars.first() == c and longer.chars[1..] == rest.chars
      prove goal.holds_for(approved, new, longer.chars)
    }
  } else if every in_new in reached { Goal { in_new, in_approved }.holds(approved, new) } {
    prove every rest: Message {
      if rest.chars.first() == c { goal.holds_for(approved, new, rest.chars) }
    } by {
      prove every in_new in reached {
        Goal { in_new, in_approved }.holds_for(approved, new, rest.chars[1..])
      } by {
        apply_goal(approved, new, Goal { in_new, in_approved }, Message { chars: rest.chars[1..] })
      }
    }
  }
}

// ## The characters that aren't tried

spec fn is_enough_for(scan: Scan, chars: [Char]) -> Bool {
  if scan is :text { return chars.has(replacement_char) }
  every c: Char {
    if scan.next(c) is not none { chars.has(c) }
  }
}

spec fn is_enough(parts: [Part], place: Place, chars: [Char]) -> Bool {
  if scan_at(parts, place) is some(scan) { return is_enough_for(scan, chars) }
  if parts.get(place.next) is some(:fixed(c)) { chars.has(c) } else { true }
}

spec fn scan_at(parts: [Part], place: Place) -> Scan? {
  if place.open_blank is some(blank) { return blank.scan }
  if parts.get(place.next) is some(:blank(blank)) { blank.kind.start() } else { none }
}

spec fn hardened(rest: [Char]) -> [Char] {
  if rest.is_empty() { [] } else { [replacement_char] + rest[1..] }
}

// Free text accepts the replacement character wherever it accepts another, and nothing else does.
proof fn only_free_text_is_hardened(parts: [Part], place: Place, rest: [Char]) {
  require not rest.is_empty(), not rest[0].is_unsafe_to_print(), parts.size <= 1 << 48
  claim place.accepts(parts, hardened(rest))
    == (scan_at(parts, place) == :text and place.accepts(parts, rest))

  matching.moves_are_exact(parts, place, rest)
  matching.moves_are_exact(parts, place, hardened(rest))
}

proof fn enough_is_tried(approved: [Part], new: [Part], goal: Goal, chars: [Char]) {
  require is_enough(new, goal.in_new, chars), approved.size <= 1 << 48, new.size <= 1 << 48
  claim goal.holds(approved, new)
    == (goal.holds_for(approved, new, [])
      and every c in chars { goal.holds_after(approved, new, c) })

  if goal.holds_for(approved, new, []) and every c in chars { goal.holds_after(approved, new, c) } {
    prove every rest: Message { goal.holds_for(approved, new, rest.chars) } by {
      if not rest.chars.is_empty() and goal.in_new.accepts(new, rest.chars) {
        if scan_at(new, goal.in_new) == :text {
          hardest_char_is_enough(approved, new, goal, rest.chars)
        }
      }
    }
  }
}

proof fn hardest_char_is_enough(approved: [Part], new: [Part], goal: Goal, rest: [Char]) {
  require not rest.is_empty(),
    not rest[0].is_unsafe_to_print(),
    approved.size <= 1 << 48,
    new.size <= 1 << 48
  require scan_at(new, goal.in_new) == :text, goal.holds_after(approved, new, replacement_char)
  claim goal.holds_for(approved, new, rest)

  only_free_text_is_hardened(new, goal.in_new, rest)

  // Whichever place took the hardest character takes the real one too.
  prove every place in goal.in_approved {
    if place.accepts(approved, hardened(rest)) { place.accepts(approved, rest) }
  } by {
    only_free_text_is_hardened(approved, place, rest)
  }
}
