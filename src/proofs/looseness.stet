part of looseness

// ## What a message can hold

spec fn room(parts: [Part]) -> Int { parts.sum(part => uncontrolled_in(part)) }

proof fn no_more_is_chosen(parts: [Part], message: [Char]) {
  require fits(parts, message)
  claim chosen(parts, message) <= room(parts)
  decreases parts.size

  if parts.is_empty() { return }
  prove every cut in 0..=message.size {
    if parts[0].allows(message[..cut]) and fits(parts[1..], message[cut..]) {
      chosen(parts, message) <= room(parts)
    }
  } by {
    no_more_is_chosen(parts[1..], message[cut..])
    no_more_is_chosen_in(parts[0], message[..cut])
  }
}

proof fn no_more_is_chosen_in(part: Part, value: [Char]) {
  require part.allows(value)
  claim chosen([part], value) <= uncontrolled_in(part)

  if part is :blank(blank) { values_keep_to_their_alphabet(blank.kind.start(), value) }
}

proof fn all_can_be_chosen(parts: [Part]) {
  claim fits(parts, wording.longest_message(parts, 'a'))
  claim chosen(parts, wording.longest_message(parts, 'a')) == room(parts)
  decreases parts.size

  wording.longest_message_fits(parts, 'a')
  if parts.is_empty() { return }
  all_can_be_chosen(parts[1..])
  all_can_be_chosen_in(parts[0])
}

proof fn all_can_be_chosen_in(part: Part) {
  claim chosen([part], wording.longest_value(part, 'a')) == uncontrolled_in(part)
}

// ## Stretches
// The next three are the variables of `longest_stretch`, once it has read `done` parts.

spec fn letters_before(parts: [Part], done: Int) -> Int {
  claim result >= 0
  decreases done

  if done <= 0 or done > parts.size or is_free(parts[done - 1]) { return 0 }
  letters_before(parts, done - 1) + if is_fixed_letter(parts[done - 1]) { 1 } else { 0 }
}

spec fn stretch_before(parts: [Part], done: Int) -> Int {
  claim result >= 0
  decreases done

  if done <= 0 or done > parts.size or ends_stretch(parts, done - 1) { return 0 }
  stretch_before(parts, done - 1) + uncontrolled_in(parts[done - 1])
}

spec fn longest_before(parts: [Part], done: Int) -> Int {
  claim result >= stretch_before(parts, done)
  decreases done

  if done <= 0 {
    0
  } else {
    max(longest_before(parts, done - 1), stretch_before(parts, done))
  }
}

spec fn ends_stretch(parts: [Part], at: Int) -> Bool {
  0 <= at < parts.size and is_fixed_letter(parts[at]) and letters_before(parts, at) >= 1
}

// Whether there's a fixed letter at `at`, and no uncontrolled blank from there up to `done`.
spec fn is_open_letter(parts: [Part], at: Int, done: Int) -> Bool {
  0 <= at < done <= parts.size
    and is_fixed_letter(parts[at])
    and every later in at + 1..done { not is_free(parts[later]) }
}

proof fn open_letters_are_counted(parts: [Part], done: Int) {
  require 0 <= done <= parts.size
  claim (letters_before(parts, done) >= 1) == any at in 0..done { is_open_letter(parts, at, done) }
  decreases done

  if done > 0 { open_letters_are_counted(parts, done - 1) }
}

proof fn unbroken_is_within_stretch(parts: [Part], from: Int, to: Int) {
  require is_unbroken(parts, from, to)
  claim room(parts[from..to]) <= stretch_before(parts, to)
  decreases to

  if from == to { return }
  unbroken_is_within_stretch(parts, from, to - 1)
  if ends_stretch(parts, to - 1) { open_letters_are_counted(parts, to - 1) }
}

spec fn stretch_start(parts: [Part], done: Int) -> Int {
  claim 0 <= result <= max(done, 0)
  decreases done

  if done <= 0 {
    0
  } else if ends_stretch(parts, done - 1) {
    done
  } else {
    stretch_start(parts, done - 1)
  }
}

proof fn stretch_is_unbroken(parts: [Part], done: Int) {
  require 0 <= done <= parts.size
  claim is_unbroken(parts, stretch_start(parts, done), done)
  claim room(parts[stretch_start(parts, done)..done]) == stretch_before(parts, done)
  decreases done

  if done == 0 { return }
  stretch_is_unbroken(parts, done - 1)
  open_letters_are_counted(parts, done - 1)
}

proof fn longest_is_a_stretch(parts: [Part], done: Int) {
  require 0 <= done
  claim every to in 0..=done { stretch_before(parts, to) <= longest_before(parts, done) }
  claim any to in 0..=done { stretch_before(parts, to) == longest_before(parts, done) }
  decreases done

  if done > 0 { longest_is_a_stretch(parts, done - 1) }
}

proof fn longest_is_exact(parts: [Part], limit: Int) {
  claim stretches_are_within(parts, limit) == (longest_before(parts, parts.size) <= limit)

  longest_is_a_stretch(parts, parts.size)
  if stretches_are_within(parts, limit) {
    prove every to in 0..=parts.size { stretch_before(parts, to) <= limit } by {
      stretch_is_unbroken(parts, to)
      all_can_be_chosen(parts[stretch_start(parts, to)..to])
    }
  } else if longest_before(parts, parts.size) <= limit {
    prove every from in 0..=parts.size {
      every to in from..=parts.size {
        every passage: Message {
          if is_unbroken(parts, from, to) and fits(parts[from..to], passage.chars) {
            chosen(parts[from..to], passage.chars) <= limit
          }
        }
      }
    } by {
      unbroken_is_within_stretch(parts, from, to)
      no_more_is_chosen(parts[from..to], passage.chars)
    }
  }
}

// ## Foreign passages

// A foreign passage at the start of a message carries on the stretch that's before it.
proof fn foreign_start_is_short(parts: [Part], done: Int, rest: [Char], to: Int) {
  require 0 <= done <= parts.size, fits(parts[done..], rest)
  require 0 <= to <= rest.size, is_foreign(parts, rest[..to])
  claim stretch_before(parts, done) + to <= longest_before(parts, parts.size)
  decreases parts.size - done

  if to == 0 { return }
  prove every cut in 0..=rest.size {
    if parts[done].allows(rest[..cut]) and fits(parts[done + 1..], rest[cut..]) {
      stretch_before(parts, done) + to <= longest_before(parts, parts.size)
    }
  } by {
    foreign_start_is_short(parts, done + 1, rest[cut..], max(to - cut, 0))
  }
}

proof fn only_free_parts_are_foreign(parts: [Part], done: Int, value: [Char], at: Int) {
  require 0 <= done < parts.size, parts[done].allows(value), 0 <= at < value.size
  require is_foreign(parts, [value[at]])
  claim stretch_before(parts, done) + value.size <= stretch_before(parts, done + 1)

  if parts[done] is :blank(blank) { values_keep_to_their_alphabet(blank.kind.start(), value) }
}

proof fn foreign_passage_is_short(parts: [Part], done: Int, rest: [Char], from: Int, to: Int) {
  require 0 <= done <= parts.size, fits(parts[done..], rest), 0 <= from < to <= rest.size
  claim if is_foreign(parts, rest[from..to]) { to - from <= longest_before(parts, parts.size) }
  decreases parts.size - done

  if not is_foreign(parts, rest[from..to]) { return }
  prove every cut in 0..=rest.size {
    if parts[done].allows(rest[..cut]) and fits(parts[done + 1..], rest[cut..]) {
      to - from <= longest_before(parts, parts.size)
    }
  } by {
    if cut <= from {
      foreign_passage_is_short(parts, done + 1, rest[cut..], from - cut, to - cut)
    } else {
      only_free_parts_are_foreign(parts, done, rest[..cut], from)
      foreign_start_is_short(parts, done + 1, rest[cut..], max(to - cut, 0))
    }
  }
}
