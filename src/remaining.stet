// The search for an approval that still passes every message of a revoked one.
//
// Comparing templates may take longer than a change is allowed, so `compare_more` does it
// beforehand, and the change only calls `oldest`. A template is never reworded, so a comparison
// stays true whatever is decided in between.
import ./coverage { covers }
import ./matching
import ./state { State, TemplateKey }
import ./template { Template }
import ./wording { Part }

// For each approval that has been compared, by its id, whether it covers the revoked template.
pub type Comparisons = Map<Text, Bool>

spec fn are_right(state: State, sender: Str, parts: [Part], known: Comparisons) -> Bool {
  every id: Text {
    if known.get(id) is some(is_cover) {
      state.templates.row((sender, id)) is some(template)
        and if is_cover {
          covers(template.wording.parts, parts)
        } else {
          not must_find(template, parts)
        }
    }
  }
}

// `State.rules` keeps this lemma's first condition true from any State to a later one.
pub proof fn comparisons_stay_right(
  earlier: State,
  later: State,
  sender: Str,
  parts: [Part],
  known: Comparisons,
) {
  require every id: Text {
    if earlier.templates.row((sender, id)) is some(template) {
      later.templates.row((sender, id))?.wording == template.wording
    }
  }

  require are_right(earlier, sender, parts, known)
  claim are_right(later, sender, parts, known)
}

// Whether the template covers these parts, and comparing them ends within its limit on work.
spec fn must_find(template: Template, parts: [Part]) -> Bool {
  covers(template.wording.parts, parts)
    and coverage.compare(template.wording.parts, parts) is not :undecided
}

spec fn other_approval(state: State, revoked: TemplateKey, id: Str) -> Template? {
  template = state.templates.row((revoked.0, id))
  if id != revoked.1 and template?.status == :approved { template } else { none }
}

// It isn't certain if an approval that might have come first hasn't been compared.
pub data Cover { id: Text?, is_certain: Bool }

// `parts` are those of the revoked template. The same wording needs no comparison.
pub fn oldest(state: State, revoked: TemplateKey, parts: [Part], known: Comparisons) -> Cover {
  spec is_trusted = are_right(state, revoked.0, parts, known)
  claim if result.id is some(found) and is_trusted {
    other_approval(state, revoked, found) is some(template)
      and covers(template.wording.parts, parts)
  }

  // The same wording is never passed over, even if nothing has been compared.
  claim every id: Text {
    if other_approval(state, revoked, id) is some(template) and template.wording.parts == parts {
      result.id is some(found) and found <= id
    }
  }

  claim every id: Text {
    if is_trusted
        and result.is_certain
        and other_approval(state, revoked, id) is some(template)
        and must_find(template, parts) {
      result.id is some(found) and found <= id
    }
  }

  var is_certain = true
  for row in state.templates.all().under(revoked.0) {
    invariant every passed: Text {
      if other_approval(state, revoked, passed) is some(other)
          and not _rest.rows_left().has((revoked.0, passed)) {
        other.wording.parts != parts and (not is_certain or known.get(passed) == false)
      }
    }

    (id, template) = (row.key().1, row.value())
    if id == revoked.1 or template.status is not :approved { continue }
    if template.wording.parts == parts or known.get(id) == true { return Cover { id, is_certain } }
    if not known.has(id) { is_certain = false }
  }

  Cover { id: none, is_certain }
}

// Adds the comparisons that `oldest` needs in order to be certain in this State.
pub fn compare_more(
  state: State,
  revoked: TemplateKey,
  parts: [Part],
  take known: Comparisons,
) -> Comparisons {
  claim if are_right(state, revoked.0, parts, old known) {
    are_right(state, revoked.0, parts, result)
  }

  // One message rules out nearly every approval, in far less time than a comparison takes.
  sample = wording.filled(parts, free_text: 'a')
  for row in state.templates.all().under(revoked.0) {
    invariant if are_right(state, revoked.0, parts, old known) {
      are_right(state, revoked.0, parts, known)
    }

    (id, template) = (row.key().1, row.value())
    if id == revoked.1 or template.status is not :approved { continue }
    if template.wording.parts == parts { break }

    if not known.has(id) {
      known[id] = matching.matches(template.wording.parts, sample)
        and coverage.compare(template.wording.parts, parts) is :covered
    }

    if known.get(id) == true { break }
  }

  known
}
