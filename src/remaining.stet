// The search for approvals that still pass the messages of a template that a reviewer has refused.
//
// Comparing templates may take longer than a change is allowed, so `Search.go_on` does it between
// changes, and a change only asks for `Search.findings`. A template is never reworded, so a
// comparison stays true whatever is decided in between.
import cores
import tasks
import ./coverage { Sampled, covers }
import ./state { State, TemplateKey, database }
import ./template { Template }
import ./wording { Part }

// A wider approval passes all of the refused template's messages, and a narrower one passes no
// others. One that has just the same messages is on both sides. `Side.room` checks these numbers.
pub table Side | max_named: Int {
  wider        | 1
  narrower     | 100
}

// For each approval that has been compared, by its id, whether it's on the side that's searched.
pub type Comparisons = Map<Text, Bool>

// ## A timed search

// A sender's contrived approvals could take minutes to compare, and mustn't prevent a decision.
const max_search_time = 5s

pub type Search {
  refused: TemplateKey,
  known: Map<Side, Comparisons>,
  deadline: MonotonicTime,
  is_cut_short: Bool = false,
}

// The sides are searched in the order given.
pub fn Search.new(take refused: TemplateKey, sides: [Side]) -> Search {
  Search {
    refused,
    known: Map.of(sides, side => (side, Comparisons())),
    deadline: Clock.monotonic() + max_search_time,
  }
}

// `ids` has the oldest approvals on each side that was searched.
pub data Findings { ids: Map<Side, List<Text>>, is_cut_short: Bool }

// Returns none if the search has to go on first. It compares nothing, so a change may call it.
pub fn Search.findings(self, state: State) -> Findings? {
  template = saved_template(state, @refused)
  var ids = Map<Side, List<Text>>()
  for side, known in @known {
    found = oldest(state, @refused, template.wording.parts, side, known)
    if not found.is_certain and not @is_cut_short { return none }
    ids[side] = found.ids
  }

  Findings { ids, is_cut_short: @is_cut_short }
}

// Makes the comparisons that `findings` needs, unless it runs out of time or room.
pub fn Search.go_on(edit self) {
  is_finished = tasks.limit_waits(@deadline - Clock.monotonic(), () => {
    for side, edit known in @known {
      if not search_side(@refused, side, edit known) { return false }
    }

    true
  })

  if not is_finished {
    Log.line("gave up comparing a template that's being refused with its sender's approvals")
    @is_cut_short = true
  }
}

// Returns false if it runs out of time or room. `known` then still has the approvals found so far.
fn search_side(refused: TemplateKey, side: Side, edit known: Comparisons) -> Bool {
  state = database.state()
  template = saved_template(state, refused)
  var last_found = ""
  for _ in 0..side.max_named {
    (more, found) = cores.compute(
      () => compare_more(state, refused, template.wording.parts, side, last_found, copy known)
    ) else return false

    known = more
    last_found = found else break
  }

  true
}

fn saved_template(state: State, key: TemplateKey) -> Template {
  state.templates.get(key) else panic("templates are never removed")
}

// ## One side's approvals, and what's proved of them

spec fn Side.includes(self, approval: Template, refused: [Part]) -> Bool {
  match self {
    :wider => covers(approval.wording.parts, refused)
    :narrower => covers(refused, approval.wording.parts)
  }
}

// Whether the approval is on this side, and comparing the two ends within its limit on work.
spec fn Side.must_find(self, approval: Template, refused: [Part]) -> Bool {
  @includes(approval, refused) and match self {
    :wider => coverage.compare(approval.wording.parts, refused) is not :undecided
    :narrower => coverage.compare(refused, approval.wording.parts) is not :undecided
  }
}

spec fn are_right(
  state: State,
  sender: Str,
  parts: [Part],
  side: Side,
  known: Comparisons,
) -> Bool {
  every id: Text {
    if known.get(id) is some(is_found) {
      state.templates.row((sender, id)) is some(template)
        and if is_found {
          side.includes(template, parts)
        } else {
          not side.must_find(template, parts)
        }
    }
  }
}

// `State.rules` keeps this lemma's first condition true from any State to a later one.
pub proof fn comparisons_stay_right(
  earlier: State,
  later: State,
  sender: Str,
  parts: [Part],
  side: Side,
  known: Comparisons,
) {
  require every id: Text {
    if earlier.templates.row((sender, id)) is some(template) {
      later.templates.row((sender, id))?.wording == template.wording
    }
  }

  require are_right(earlier, sender, parts, side, known)
  claim are_right(later, sender, parts, side, known)
}

spec fn other_approval(state: State, refused: TemplateKey, id: Str) -> Template? {
  template = state.templates.row((refused.0, id))
  if id != refused.1 and template?.status == :approved { template } else { none }
}

// It isn't certain if an approval that might belong among the ids hasn't been compared.
data Found { ids: List<Text> = [], is_certain: Bool = true }

// This repeats `max_named` on purpose. The claims use it and the code uses that, so a slip in
// either fails the proof.
spec fn Side.room(self) -> Int {
  if self is :wider { 1 } else { 100 }
}

// Whether this approval is named, or is only left out to make room for older ones.
spec fn Found.accounts_for(self, side: Side, id: Str) -> Bool {
  (any named in @ids { named == id })
    or (@ids.size == side.room() and every named in @ids { named < id })
}

spec fn is_oldest_first(ids: [Text]) -> Bool {
  every later in 0..ids.size {
    every at in 0..later { ids[at] < ids[later] }
  }
}

// `parts` are those of the refused template. The same wording needs no comparison.
fn oldest(
  state: State,
  refused: TemplateKey,
  parts: [Part],
  side: Side,
  known: Comparisons,
) -> Found {
  spec is_trusted = are_right(state, refused.0, parts, side, known)
  claim result.ids.size <= side.room() and is_oldest_first(result.ids)
  claim every id in result.ids {
    other_approval(state, refused, id) is some(template)
      and (not is_trusted or side.includes(template, parts))
  }

  // The same wording is never passed over, even if nothing has been compared.
  claim every id: Text {
    if other_approval(state, refused, id) is some(template) and template.wording.parts == parts {
      result.accounts_for(side, id)
    }
  }

  claim every id: Text {
    if is_trusted
        and result.is_certain
        and other_approval(state, refused, id) is some(template)
        and side.must_find(template, parts) {
      result.accounts_for(side, id)
    }
  }

  var found = Found {}
  for row in state.templates.all_with_key(it => it.approved, refused.0) {
    invariant found.ids.size < side.room() and is_oldest_first(found.ids)
    invariant every named in found.ids {
      other_approval(state, refused, named) is some(other)
        and (other.wording.parts == parts or known.get(named) == true)
    }

    invariant every named in found.ids {
      every later: Text {
        if _rest.rows_left().has((refused.0, later)) { named < later }
      }
    }

    invariant every passed: Text {
      if other_approval(state, refused, passed) is some(other)
          and not _rest.rows_left().has((refused.0, passed)) {
        (any named in found.ids { named == passed })
          or (other.wording.parts != parts and (not found.is_certain or known.get(passed) == false))
      }
    }

    (id, template) = (row.key().1, row.value())
    if id == refused.1 { continue }

    if template.wording.parts == parts or known.get(id) == true {
      found.ids.push(id)
      if found.ids.size == side.max_named { break }
    } else if not known.has(id) {
      found.is_certain = false
    }
  }

  found
}

// Compares the approvals that are newer than `after`, up to the next one that's on this side.
// Returns that one's id too, if there is one.
fn compare_more(
  state: State,
  refused: TemplateKey,
  parts: [Part],
  side: Side,
  after: Str,
  take known: Comparisons,
) -> (Comparisons, Text?) {
  claim if are_right(state, refused.0, parts, side, old known) {
    are_right(state, refused.0, parts, side, result.0)
  }

  sampled = Sampled(parts)
  for row in state.templates.all_with_key(it => it.approved, refused.0).after((refused.0, after)) {
    invariant if are_right(state, refused.0, parts, side, old known) {
      are_right(state, refused.0, parts, side, known)
    }

    (id, template) = (row.key().1, row.value())
    if id == refused.1 { continue }

    theirs = template.wording.parts
    if theirs == parts { return (known, id) }

    if not known.has(id) {
      known[id] = match side {
        :wider => sampled.is_covered_by(theirs)
        :narrower => Sampled(theirs).is_covered_by(parts)
      }
    }

    if known.get(id) == true { return (known, id) }
  }

  (known, none)
}
