// Whether every message that a new template can produce fits an approved one.
//
// The two needn't line up part by part: one "{text:20}" covers "Mr {code:8} Jr". So this walks
// through the new template a character at a time, trying each character that could come next, and
// follows where the same characters would lead in the approved one.
part proofs/coverage

import ./blank { Scan }
import ./matching { Place, advance, any_accepts, end_of, start }
import ./wording { Message, Part, fits, replacement_char }

pub spec fn covers(approved: [Part], new: [Part]) -> Bool {
  every message: Message {
    if fits(new, message.chars) { fits(approved, message.chars) }
  }
}

// Contrived templates can take exponential time to compare, so a comparison may give up.
pub type Coverage = covered | not_covered | undecided

// This counts comparisons of two places, roughly.
const usual_max_work = 20_000_000

pub fn compare(approved: [Part], new: [Part], max_work: Int = usual_max_work) -> Coverage {
  claim if result is :covered { covers(approved, new) }
  claim if result is :not_covered { not covers(approved, new) }

  var goals: List<Goal> = [Goal { in_new: start, in_approved: [start] }], work = 0
  while goals.find_min_by(goal => goal.progress()) is some(earliest) {
    invariant covers(approved, new) == all_hold(approved, new, goals)

    goal = goals.swap_remove(earliest)
    if goal.is_hopeless(approved, new) { return :not_covered }

    subgoals = goal.subgoals(approved, new)
    spec others_hold = all_hold(approved, new, goals)
    for done, subgoal in subgoals {
      invariant all_hold(approved, new, goals)
        == (others_hold and all_hold(approved, new, subgoals[..done]))

      work += subgoal.in_approved.size * goal.in_approved.size + work_to_add(goals, subgoal)
      add_goal(approved, new, edit goals, subgoal)
    }

    if work > max_work { return :undecided }
  }

  :covered
}

// A template to find a cover for, with one of its messages. That message rules out nearly every
// approval, in far less time than a comparison takes.
pub type Sampled { parts: [Part], message: List<Char> }
  claim fits(@parts, @message)

pub fn Sampled.new(parts: [Part]) -> Sampled {
  claim result.parts == parts

  Sampled { parts, message: wording.filled(parts, free_text: 'a') }
}

// It's false if the comparison runs out of work.
pub fn Sampled.is_covered_by(self, wide: [Part]) -> Bool {
  claim result == (covers(wide, @parts) and compare(wide, @parts) is not :undecided)

  matching.matches(wide, @message) and compare(wide, @parts) is :covered
}

// Something left to show: however a message goes on from this place in the new template, one of
// these places in the approved template accepts it.
data Goal { in_new: Place, in_approved: List<Place> }

// Taking goals in this order means that none comes up again once it's been dealt with.
fn Goal.progress(self) -> (Int, Int) {
  (@in_new.next, if @in_new.open_blank is some(blank) { -Int(blank.max) } else { 0 })
}

fn Goal.is_hopeless(self, approved: [Part], new: [Part]) -> Bool {
  claim if result { not @holds(approved, new) } else { @holds_for(approved, new, []) }

  proof try_shortest_and_longest(approved, new, self)
  if @in_new == end_of(new) { return not @in_approved.has(end_of(approved)) }

  // Inside a blank, the new template may be stuck as well, as "{amount:3}" is after "1,".
  is_between_parts = @in_new.open_blank is none and @in_new.next < new.size
  is_between_parts and @in_approved.is_empty()
}

// What's left to show after one more character.
fn Goal.subgoals(self, approved: [Part], new: [Part]) -> List<Goal> {
  claim @holds(approved, new) == (@holds_for(approved, new, []) and all_hold(approved, new, result))

  chars = chars_to_try(new, @in_new)
  var subgoals = List<Goal>()
  for tried, c in chars {
    invariant all_hold(approved, new, subgoals)
      == every each in chars[..tried] { @holds_after(approved, new, each) }

    reached = advance(new, [@in_new], c)
    spec others_hold = all_hold(approved, new, subgoals)
    in_approved = if reached.is_empty() { [] } else { advance(approved, @in_approved, c) }
    for done, in_new in reached {
      invariant all_hold(approved, new, subgoals)
        == (others_hold and every each in reached[..done] {
          Goal { in_new: each, in_approved }.holds(approved, new)
        })

      add_goal(approved, new, edit subgoals, Goal { in_new, in_approved: copy in_approved })
    }

    proof one_step(approved, new, self, c, reached, in_approved)
  }

  proof enough_is_tried(approved, new, self, chars)
  subgoals
}

fn chars_to_try(parts: [Part], place: Place) -> List<Char> {
  claim is_enough(parts, place, result)

  if place.open_blank is some(blank) { return chars_for(blank.scan) }
  match parts.get(place.next) {
    some(:fixed(c)) => [c]
    some(:blank(blank)) => chars_for(blank.kind.start())
    none => []
  }
}

// Only names and free text go beyond ASCII. For free text, it's enough to try the hardest
// character: one that no fixed text has, so that only free text accepts it, which would accept any
// other too.
fn chars_for(scan: Scan) -> List<Char> {
  claim is_enough_for(scan, result)

  match scan {
    :text => [replacement_char]
    :name(_) => chars_below(0x180) + ['’']
    else => chars_below(128)
  }
}

fn chars_below(end: Int) -> List<Char> {
  List.filled_by(end, code => Char.of(u32(code)) else panic("no blank reaches the surrogates"))
}

// Keeps only the hardest goals, which is what keeps their number small.
fn add_goal(approved: [Part], new: [Part], edit goals: List<Goal>, added: Goal) {
  claim all_hold(approved, new, goals)
    == (all_hold(approved, new, old goals) and added.holds(approved, new))

  if goals.any(goal => goal.implies(added)) { return }
  goals.retain(goal => not added.implies(goal))
  goals.push(added)
}

// Only goals that are at the same place in the new template have their other places compared.
fn work_to_add(goals: [Goal], added: Goal) -> Int {
  goals.sum(goal => {
    if goal.in_new == added.in_new { 1 + goal.in_approved.size * added.in_approved.size } else { 1 }
  })
}

fn Goal.implies(self, other: Goal) -> Bool {
  @in_new == other.in_new
    and @in_approved.all(mine => other.in_approved.any(theirs => theirs.subsumes(mine)))
}
