// Proves that what a business is told doesn't depend on any other sender's templates. Nothing calls
// this code. A new route for businesses should make its reply in a function of the State, so that
// it can be added here.
import error
import ./approvals
import ./objections { is_listing }
import ./replies { Paging, TemplateReply }
import ./state { State }
import ./submissions { NewTemplate }
import ./template { Category }
import ./wording { Part, Wording }

// The two may differ in any way at all, but for this sender's own templates.
spec fn look_alike(one: State, other: State, sender: Str) -> Bool {
  every id: Text {
    identical(one.templates.row((sender, id)), other.templates.row((sender, id)))
  }
}

// Two replies about one template list the same objections, if each is right for its own State.
proof fn objections_agree(
  one: State,
  other: State,
  sender: Str,
  parts: [Part],
  first: TemplateReply,
  second: TemplateReply,
) {
  require look_alike(one, other, sender)
  require if first.earlier_objections is some(list) { is_listing(one, sender, parts, list) }
  require if second.earlier_objections is some(list) { is_listing(other, sender, parts, list) }
  require (first.earlier_objections is none) == (second.earlier_objections is none)
  claim identical(first.earlier_objections, second.earlier_objections)

  if first.earlier_objections is some(mine) and second.earlier_objections is some(theirs) {
    objections.listing_is_unique(one, sender, parts, mine, theirs)
  }
}

type Outcome = replied(TemplateReply) | refused(error.Error)

fn show(state: State, sender: Str, id: Str) -> Outcome {
  :replied(replies.template_of(state, sender, id) catch refusal { return :refused(refusal) })
}

fn show_in_both(one: State, other: State, sender: Str, id: Str) -> (Outcome, Outcome) {
  proved require look_alike(one, other, sender)
  claim identical(result.0, result.1)

  (first, second) = (show(one, sender, id), show(other, sender, id))
  prove identical(first, second) by {
    if first is :replied(mine)
        and second is :replied(theirs)
        and one.templates.row((sender, id)) is some(template) {
      objections_agree(one, other, sender, template.wording.parts, mine, theirs)
    }
  }

  (first, second)
}

pub fn showing_tells_nothing(one: State, other: State, sender: Str, id: Str) -> ProofOnly<Bool>
    fails nothing {
  proved require look_alike(one, other, sender)
  claim result

  (first, second) = show_in_both(one, other, sender, id)
  proof_only(identical(first, second))
}

// Each item of a page is what showing it would give. The store doesn't say which rows are on which
// page, so that's left to the tests.
pub fn pages_show_nothing(
  one: State,
  other: State,
  sender: Str,
  paging: Paging,
  at: Int,
) -> ProofOnly<Bool> fails nothing {
  proved require look_alike(one, other, sender)
  claim result

  page = replies.page_of(one, sender, paging)
  item = page.templates.get(at) else return proof_only(true)
  (own, shown) = show_in_both(one, other, sender, item.id)
  prove own is :replied(reply) and identical(reply, item)
  proof_only(shown is :replied(reply) and identical(reply, item))
}

// A submission looks for a cover in one State, and is then saved in a later one.
pub fn searching_tells_nothing(
  one: State,
  other: State,
  sender: Str,
  new: Wording,
  category: Category,
) -> Bool fails nothing {
  proved require look_alike(one, other, sender)
  claim result

  approvals.for_template(one, sender, new, category)
    == approvals.for_template(other, sender, new, category)
}

// Nor can a later reply tell, since the two still look alike afterward.
pub fn saving_tells_nothing(
  edit one: State,
  edit other: State,
  new: NewTemplate,
  now: Moment,
  fresh_id: Str,
) -> ProofOnly<Bool> fails nothing {
  proved require look_alike(one, other, new.sender)
  claim result

  first = submissions.save(edit one, new, now, fresh_id)
  second = submissions.save(edit other, new, now, fresh_id)
  proof objections_agree(one, other, new.sender, new.wording.parts, first, second)
  proof_only(identical(first, second) and look_alike(one, other, new.sender))
}
