// How templates are shown to businesses and reviewers.
import error
import json { Json }
import server/http
import ./looseness
import ./objections { EarlierObjection }
import ./remaining { Findings }
import ./sms
import ./state { State, TemplateKey }
import ./template { Category, Objection, Signature, Status, Template }
import ./warnings { Warning }
import ./wording { Message, Part, fits }

pub data TemplateReply {
  id: Text,
  sender: Text,
  text: Text,
  category: Category,
  submitted_at: Moment,
  status: StatusName,
  covered_by: Text?,
  still_covered_by: Text? = none,          // only in the reply to a return or a revocation
  search_cut_short: Bool? = none,          // only there too, and never false
  narrower_approvals: List<Text>? = none,  // only in the reply to a revocation
  signatures: List<Signature>,
  objection: Objection?,
  earlier_objections: List<EarlierObjection>?,
  analysis: Analysis,
}

pub TemplateReply is Json

pub type StatusName = covered | lapsed | too_loose | pending | approved | returned | revoked

pub fn TemplateReply.new(state: State, key: TemplateKey, template: Template) -> TemplateReply {
  spec parts = template.wording.parts
  claim result.sender == key.0 and result.id == key.1
  claim result.text == template.wording.source and result.category == template.category
  claim every message: Message {
    if fits(parts, message.chars) { result.analysis.bounds(parts, message.chars) }
  }

  // Those bounds would also be met by numbers that are too large.
  claim result.analysis.max_length == wording.max_length(parts)
    and result.analysis.max_sms_parts == sms.max_parts(parts)
    and result.analysis.uncontrolled_length == looseness.uncontrolled(parts)
    and result.analysis.longest_uncontrolled_stretch == looseness.longest_stretch(parts)

  claim result.analysis.warnings.has(:link) == warnings.blank_can_be_in_link(parts)
    and result.analysis.warnings.has(:phone_number) == warnings.blank_can_be_in_phone_number(parts)

  claim result.still_covered_by is none
    and result.narrower_approvals is none
    and result.search_cut_short is none

  // Whatever a reviewer can sign shows the objections to it.
  claim (result.earlier_objections is not none) == can_be_signed(state, key.0, template)
  claim if result.earlier_objections is some(list) {
    objections.is_listing(state, key.0, parts, list)
  }

  (sender, id) = key
  status = status_name(state, sender, template.status)
  TemplateReply {
    id,
    sender,
    text: template.wording.source,
    category: template.category,
    submitted_at: template.submitted_at,
    status,
    covered_by: if template.status is :covered(approval_id) { approval_id } else { none },
    signatures: template.signatures,
    objection: template.objection(),
    earlier_objections: if status is :pending | :covered {
      objections.to_wording(state, sender, template.wording.parts)
    } else {
      none
    },
    analysis: Analysis(template.wording.parts),
  }
}

// Adds what a return's or a revocation's search has found.
pub fn TemplateReply.with_findings(take self, findings: Findings) -> TemplateReply {
  @still_covered_by = findings.ids.get(:wider)?.first()
  @narrower_approvals = findings.ids.get(:narrower)
  if findings.is_cut_short { @search_cut_short = true }
  self
}

spec fn can_be_signed(state: State, sender: Str, template: Template) -> Bool {
  template.status is :pending
    or (template.status is :covered(id) and state.templates.row((sender, id))?.status == :approved)
}

fn status_name(state: State, sender: Str, status: Status) -> StatusName {
  match status {
    :covered(_) => if state.is_still_covered(sender, status) { :covered } else { :lapsed }
    :too_loose => :too_loose
    :pending => :pending
    :approved => :approved
    :returned(_) => :returned
    :revoked(_) => :revoked
  }
}

pub data Analysis {
  min_length: Int,
  max_length: Int,
  plain_sms_parts: Int,
  max_sms_parts: Int,
  uncontrolled_length: Int,
  uncontrolled_percent: Int,
  longest_uncontrolled_stretch: Int,
  problems: List<Problem>,
  warnings: List<Warning>,
}

// Whether the message is within all that this analysis told the reviewer.
spec fn Analysis.bounds(self, parts: [Part], message: [Char]) -> Bool {
  @min_length <= message.size <= @max_length
    and looseness.chosen(parts, message) <= @uncontrolled_length
    and looseness.stretches_are_within(parts, @longest_uncontrolled_stretch)
    and sms.parts_needed(message) <= @max_sms_parts
}

pub data Problem { code: Text, message: Text }

fn Analysis.new(parts: [Part]) -> Analysis {
  max_length = wording.max_length(parts)
  uncontrolled_length = looseness.uncontrolled(parts)
  Analysis {
    min_length: wording.min_length(parts),
    max_length,
    plain_sms_parts: sms.plain_parts(parts),
    max_sms_parts: sms.max_parts(parts),
    uncontrolled_length,
    uncontrolled_percent: (100 * uncontrolled_length).ceil_div(max_length),
    longest_uncontrolled_stretch: looseness.longest_stretch(parts),
    problems: looseness.problems(parts)
      .map(found => Problem { code: found.name, message: found.reason }),
    warnings: warnings.of(parts),
  }
}

pub type PageSize = Int where 1 <= it <= 100
pub data Paging { from: Text = "", limit: PageSize = 50 }
pub Paging is http.Query

pub data TemplatePage { templates: List<TemplateReply>, next: Text? }
pub TemplatePage is Json

pub fn template_of(state: State, sender: Str, id: Str) -> TemplateReply {
  key: TemplateKey = (sender, id)
  TemplateReply(state, key, error.found(state.templates.get(key)))
}

pub fn page_of(state: State, sender: Str, paging: Paging) -> TemplatePage {
  // The replies are made afterward, since a proof can't follow them through `page`.
  newest_first = state.templates.all().under(sender).reversed()
  page = newest_first.page(paging.from, paging.limit, (key, template) => (key.1, template))
  TemplatePage {
    templates: page.items.map(((id, template)) => TemplateReply(state, (sender, id), template)),
    next: page.next,
  }
}
