// Searches of a sender's approved templates.
import ./coverage { Sampled }
import ./matching
import ./state { State, TemplateKey }
import ./template { Category, Template }
import ./wording { Wording, fits }

pub data Approval { id: Text, category: Category }

// Returns the approval that covers a message. If several do, a promotion's comes first, so that the
// gateway never takes a promotion for something else. After that, the oldest template does.
pub fn for_message(state: State, sender: Str, message: [Char]) -> Approval? {
  claim (result is not none) == passes(state, sender, message)
  claim if result is some(approval) {
    state.templates.row((sender, approval.id)) is some(template)
      and template.status is :approved
      and template.category == approval.category
      and fits(template.wording.parts, message)
  }

  // A promotion is never reported as something else.
  claim every id: Text {
    if approves(state, (sender, id), :promotion, message) { result?.category == :promotion }
  }

  claim every id: Text {
    if result is some(approval) and approves(state, (sender, id), approval.category, message) {
      approval.id <= id
    }
  }

  oldest_match(state, sender, :promotion, message)
    else oldest_match(state, sender, :transactional, message)
}

pub spec fn passes(state: State, sender: Str, message: [Char]) -> Bool {
  any id: Text {
    state.templates.row((sender, id)) is some(template)
      and template.status is :approved
      and fits(template.wording.parts, message)
  }
}

spec fn approves(state: State, key: TemplateKey, category: Category, message: [Char]) -> Bool {
  state.templates.row(key) is some(template)
    and template.status is :approved
    and template.category == category
    and fits(template.wording.parts, message)
}

fn oldest_match(state: State, sender: Str, category: Category, message: [Char]) -> Approval? {
  for row in state.templates.all_with_key(it => it.approved_as, (sender, category.name)) {
    invariant every id: Text {
      if approves(state, (sender, id), category, message) { _rest.rows_left().has((sender, id)) }
    }

    if matching.matches(row.value().wording.parts, message) {
      return Approval { id: row.key().1, category }
    }
  }

  none
}

// Returns the id of the oldest approval that lets a new template skip review.
pub fn for_template(state: State, sender: Str, new: Wording, category: Category) -> Text? {
  claim if result is some(found) {
    is_cover(state, (sender, found), new, category) and is_decided(state, (sender, found), new)
  }

  // A cover is only passed over if the comparison with it ran out of work.
  claim every id: Text {
    if is_cover(state, (sender, id), new, category) and is_decided(state, (sender, id), new) {
      result is some(found) and found <= id
    }
  }

  sampled = Sampled(new.parts)
  for row in state.templates.all_with_key(it => it.approved, sender) {
    invariant every id: Text {
      if is_cover(state, (sender, id), new, category) and is_decided(state, (sender, id), new) {
        _rest.rows_left().has((sender, id))
      }
    }

    template = row.value()
    if template.is_approved_for(category) and sampled.is_covered_by(template.wording.parts) {
      return row.key().1
    }
  }

  none
}

pub spec fn is_cover(state: State, key: TemplateKey, new: Wording, category: Category) -> Bool {
  state.templates.row(key) is some(template)
    and template.status is :approved
    and (category is :transactional or template.category is :promotion)
    and coverage.covers(template.wording.parts, new.parts)
}

// Whether the comparison with this template ends within its limit on work.
pub spec fn is_decided(state: State, key: TemplateKey, new: Wording) -> Bool {
  state.templates.row(key) is some(template)
    and coverage.compare(template.wording.parts, new.parts) is not :undecided
}
