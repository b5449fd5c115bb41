// The search for an approval that still passes every message of a revoked one.
//
// Comparing templates may take longer than a change is allowed, so `compare_more` does it
// beforehand, and the change only calls `oldest`. A template is never reworded, so a comparison
// stays true whatever is decided in between.
import ./coverage
import ./matching
import ./state { State, TemplateKey }
import ./wording { Part }

// For each approval that has been compared, by its id, whether it covers the revoked template.
pub type Comparisons = Map<Text, Bool>

// It isn't certain if an approval that might have come first hasn't been compared.
pub data Cover { id: Text?, is_certain: Bool }

// `parts` are those of the revoked template. The same wording needs no comparison.
pub fn oldest(state: State, revoked: TemplateKey, parts: [Part], known: Comparisons) -> Cover {
  var is_certain = true
  for row in state.templates.all().under(revoked.0) {
    (id, template) = (row.key().1, row.value())
    if id == revoked.1 or template.status is not :approved { continue }
    if template.wording.parts == parts or known.get(id) == true { return Cover { id, is_certain } }
    if not known.has(id) { is_certain = false }
  }

  Cover { id: none, is_certain }
}

// Adds the comparisons that `oldest` needs in order to be certain in this State.
pub fn compare_more(
  state: State,
  revoked: TemplateKey,
  parts: [Part],
  take known: Comparisons,
) -> Comparisons {
  // One message rules out nearly every approval, in far less time than a comparison takes.
  sample = wording.filled(parts, free_text: 'a')
  for row in state.templates.all().under(revoked.0) {
    (id, template) = (row.key().1, row.value())
    if id == revoked.1 or template.status is not :approved { continue }
    if template.wording.parts == parts { break }

    if not known.has(id) {
      known[id] = matching.matches(template.wording.parts, sample)
        and coverage.compare(template.wording.parts, parts) is :covered
    }

    if known.get(id) == true { break }
  }

  known
}
