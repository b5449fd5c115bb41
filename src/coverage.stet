// Whether every message that a new template can produce fits an approved one.
//
// The two needn't line up part by part: one "{text:20}" covers "Mr {code:8} Jr". So this walks
// through the new template a character at a time, trying each character that could come next, and
// follows where the same characters would lead in the approved one.
import ./blank { Scan }
import ./matching { Place, advance, any_accepts, end_of, start }
import ./wording { Message, Part, fits, replacement_char }

// Contrived templates can take exponential time to compare, so a comparison may give up.
pub type Coverage = covered | not_covered | undecided

// This counts comparisons of two places, roughly.
const usual_max_work = 20_000_000

pub fn compare(approved: [Part], new: [Part], max_work: Int = usual_max_work) -> Coverage {
  var goals: List<Goal> = [Goal { in_new: start, in_approved: [start] }], work = 0
  while goals.find_min_by(goal => goal.progress()) is some(earliest) {
    goal = goals.swap_remove(earliest)
    if goal.is_hopeless(approved, new) { return :not_covered }

    for subgoal in take goal.subgoals(approved, new) {
      work += subgoal.in_approved.size
        * (goal.in_approved.size + goals.sum(each => each.in_approved.size))
      add_goal(edit goals, subgoal)
    }

    if work > max_work { return :undecided }
  }

  :covered
}

// Something left to show: however a message goes on from this place in the new template, one of
// these places in the approved template accepts it.
data Goal { in_new: Place, in_approved: List<Place> }

// Taking goals in this order means that none comes up again once it's been dealt with.
fn Goal.progress(self) -> (Int, Int) {
  (@in_new.next, if @in_new.open_blank is some(blank) { -Int(blank.max) } else { 0 })
}

fn Goal.is_hopeless(self, approved: [Part], new: [Part]) -> Bool {
  if @in_new == end_of(new) { return not @in_approved.has(end_of(approved)) }

  // Inside a blank, the new template may be stuck as well, as "{amount:3}" is after "1,".
  @in_approved.is_empty() and @in_new.open_blank is none
}

// What's left to show after one more character.
fn Goal.subgoals(self, approved: [Part], new: [Part]) -> List<Goal> {
  var subgoals = List<Goal>()
  for c in chars_to_try(new, @in_new) {
    for in_new in advance(new, [@in_new], c) {
      add_goal(edit subgoals, Goal { in_new, in_approved: advance(approved, @in_approved, c) })
    }
  }

  subgoals
}

fn chars_to_try(parts: [Part], place: Place) -> List<Char> {
  if place.open_blank is some(blank) { return chars_for(blank.scan) }
  match parts.get(place.next) {
    some(:fixed(c)) => [c]
    some(:blank(blank)) => chars_for(blank.kind.start())
    none => []
  }
}

// Amounts, dates and codes are ASCII. For free text, it's enough to try the hardest character: one
// that no fixed text has, so that only free text accepts it, which would accept any other too.
fn chars_for(scan: Scan) -> List<Char> {
  if scan is :text { [replacement_char] } else { List.filled_by(128, code => Char(u8(code))) }
}

// Keeps only the hardest goals, which is what keeps their number small.
fn add_goal(edit goals: List<Goal>, take new: Goal) {
  if goals.any(goal => goal.implies(new)) { return }
  goals.retain(goal => not new.implies(goal))
  goals.push(new)
}

fn Goal.implies(self, other: Goal) -> Bool {
  @in_new == other.in_new
    and @in_approved.all(mine => other.in_approved.any(theirs => theirs.subsumes(mine)))
}
