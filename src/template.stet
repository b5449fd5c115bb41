// A submitted template, and the steps of its review.
import server/store
import ./coverage
import ./looseness
import ./wording { Wording }

pub table Category | signatures_needed: Int {
  transactional    | 1
  promotion        | 2
}

pub type Reason = Text
  where not it.is_blank() and it.char_count() <= 2000, "must say why, in up to 2,000 characters"

pub data Signature { reviewer: Text, at: Moment }
pub data Objection { by: Signature, reason: Reason }

pub type Status =
  | covered(approval_id: Text)
  | too_loose
  | pending
  | approved
  | returned(Objection)
  | revoked(Objection)

pub type Template {
  pub readonly wording: Wording,
  pub readonly category: Category,
  pub readonly submitted_at: Moment,
  pub readonly status: Status,
  pub readonly signatures: List<Signature> = [],
}
  claim if @status is :approved { @signatures.size >= 1 }
  claim if @status is :approved and @category is :promotion {
    @signatures.size >= 2 and @signatures[0].reviewer != @signatures[@signatures.size - 1].reviewer
  }

pub Template is store.Row

pub table Refusal | reason: Literal {
  not_pending     | "This template isn't waiting for review."
  already_signed  | "The second signature has to be another reviewer's."
  too_loose       | "This template is too loose to approve. If it's pending, return it instead."
  not_approved    | "This template has no approval to revoke."
}

pub fn Template.new(take wording: Wording, category: Category, now: Moment) -> Template {
  claim result.status
    == if looseness.problems(result.wording.parts).is_empty() { :pending } else { :too_loose }

  status: Status = if looseness.problems(wording.parts).is_empty() { :pending } else { :too_loose }
  Template { wording, category, submitted_at: now, status }
}

// A covered template adds no message to those that already pass, so it isn't stopped as too loose.
pub fn Template.covered(
  take wording: Wording,
  category: Category,
  now: Moment,
  approval_id: Str,
) -> Template {
  Template { wording, category, submitted_at: now, status: :covered(approval_id) }
}

// Whether this template's approval lets another of the same sender's skip review.
pub fn Template.vouches_for(self, new: Wording, category: Category) -> Bool {
  claim if result {
    @status is :approved and coverage.covers(@wording.parts, new.parts)
  }

  claim if result and category is :promotion { @category is :promotion }

  @is_approved_for(category) and coverage.compare(@wording.parts, new.parts) is :covered
}

// Whether it's approved, with as many signatures as that category needs.
pub fn Template.is_approved_for(self, category: Category) -> Bool {
  @status is :approved and @category.signatures_needed >= category.signatures_needed
}

// A covered template stays covered until it has all the signatures that its category needs.
pub fn Template.sign(edit self, take signature: Signature, is_still_covered: Bool = false) {
  claim succeeds
    == ((old @status is :pending or (old @status is :covered(_) and is_still_covered))
      and not (old self).is_signed_by((old signature).reviewer)
      and looseness.problems((old self).wording.parts).is_empty())
  claim if succeeds { @signatures == old @signatures + [old signature] } else { self == old self }
  claim if succeeds {
    @status
      == if @category is :transactional or @signatures.size >= 2 { :approved } else { old @status }
  }

  is_open = @status is :pending or (@status is :covered(_) and is_still_covered)
  if not is_open { fail Refusal.not_pending }
  if @is_signed_by(signature.reviewer) { fail Refusal.already_signed }

  // The limits may have been tightened since it was submitted, or since its cover was approved.
  if not looseness.problems(@wording.parts).is_empty() { fail Refusal.too_loose }

  @signatures.push(signature)
  if @signatures.size >= @category.signatures_needed { @status = :approved }
}

pub fn Template.is_signed_by(self, reviewer: Str) -> Bool {
  @signatures.any(signature => signature.reviewer == reviewer)
}

// One reviewer's objection is enough, even if another has signed.
pub fn Template.send_back(edit self, take objection: Objection) {
  if @status is not :pending { fail Refusal.not_pending }
  @status = :returned(objection)
}

pub fn Template.revoke(edit self, take objection: Objection) {
  if @status is not :approved { fail Refusal.not_approved }
  @status = :revoked(objection)
}

pub fn Template.objection(self) -> Objection? {
  if @status is :returned(objection) | :revoked(objection) { objection } else { none }
}
