fn sale(category: Category) -> Template {
  Template(Wording.parse(`Save KES {amount:5} today`), category, Moment.epoch())
}

fn by(reviewer: Str) -> Signature { Signature { reviewer, at: Moment.epoch() } }

fn objection() -> Objection {
  Objection { by: by("otieno"), reason: "Say how to opt out." }
}

test "one signature approves a transactional template" {
  var template = sale(:transactional)
  template.sign(by("amina"))
  expect template.status == :approved
  expect template.sign(by("otieno")) fails :not_pending
  expect template.send_back(objection()) fails :not_pending
}

test "a promotion needs a second reviewer" {
  var template = sale(:promotion)
  template.sign(by("amina"))
  expect template.sign(by("amina")) fails :already_signed
  expect template.status == :pending
  template.sign(by("otieno"))
  expect template.status == :approved
}

test "a returned template can't be signed" {
  var template = sale(:promotion)
  template.sign(by("amina"))
  template.send_back(objection())
  expect template.sign(by("wanjiru")) fails :not_pending
}

test "a loose template can't be signed" {
  var template = Template(Wording.parse(`Hi {text:100}`), each(Category.all), Moment.epoch())
  expect template.status == :too_loose
  expect template.sign(by("amina")) fails :not_pending
}

// A template's status is saved, so this is what an earlier release may have left in the queue.
test "a pending template that has since been found loose can be returned, but not signed" {
  wording = Wording.parse(`{text:40}` + "\u{13441}".repeat(27) + `{text:40}`)
  category = each(Category.all)
  var template = Template { wording, category, submitted_at: Moment.epoch(), status: :pending }
  expect template.sign(by("amina")) fails :too_loose
  template.send_back(objection())
}
