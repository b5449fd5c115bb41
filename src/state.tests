// These tests break each rule in `State.rules` on purpose. The routes never do, so nothing else
// would notice if a rule were weakened or removed.
import ./template { Objection }

// Returns the name of the rule that this caller's edit breaks, if any.
fn broken_rule(before: State, role: Role, name: Str, make_edit: fn(edit State)) -> Text? {
  var after = copy before
  var tx = saved_state.fake_tx(role.caller_id(name), Moment.epoch(), role.number)
  make_edit(edit after)
  saved_state.run_rules(before, after, edit tx)
  tx.broken_rule.map(broken => "{broken}")
}

test "only an admin can change a sender" {
  role = each(Role.all)
  broken = broken_rule(State {}, role, "DUKA", state => state.senders.put("DUKA", Sender {
    key_hash: "1",
  }))

  expect broken == if role is :admin { none } else { "only an admin can change a sender" }
}

fn submitted(source: Str, category: Category = :transactional) -> Template {
  Template(Wording.parse(source), category, Moment.epoch())
}

test "only a sender's business can submit its templates" {
  (role, name, template) = (each(Role.all), each("DUKA", "RIVAL"), submitted("Karibu"))
  broken = broken_rule(State {}, role, name, state => state.templates.put(("DUKA", "1"), template))
  expect (broken is none) == (role is :business and name == "DUKA")
}

// DUKA has this many templates, and had them all when its key was replaced.
fn with_earlier_templates(count: Size) -> State {
  var state = State {}
  state.senders.put("DUKA", Sender { key_hash: "1", templates_before_key: count })
  for id in 0..count {
    state.templates.put(("DUKA", "earlier {id}"), submitted("Karibu"))
  }

  state
}

test "a sender submits at most 5,000 templates with one key" {
  (count, template) = (each(5000, 5001), submitted("Karibu"))
  broken = broken_rule(with_earlier_templates(each(0, 1, 5000)), :business, "DUKA", state => {
    for id in 0..count { state.templates.put(("DUKA", "{id}"), copy template) }
  })

  expect (broken is none) == (count == 5000)
}

test "a new key has the whole quota, and no more" {
  new = Sender { key_hash: "2", templates_before_key: each(2, 3, 4) }
  broken =
    broken_rule(with_earlier_templates(3), :admin, "root", state => state.senders.put("DUKA", new))
  expect broken
    == if new.templates_before_key == 3 { none } else { "a new key has the whole quota" }
}

test "only an admin can give a sender more room" {
  var before = with_earlier_templates(0)
  before.templates.put(("DUKA", "1"), submitted("Karibu"))
  (role, renewed) = (each(Role.all), Sender { key_hash: each("1", "2"), templates_before_key: 1 })
  broken = broken_rule(before, role, "DUKA", state => state.senders.put("DUKA", renewed))
  expect broken == if role is :admin { none } else { "only an admin can change a sender" }
}

test "another sender's templates don't count toward a sender's 5,000" {
  var before = State {}
  (other, template) = (each("DUK", "DUKA2"), submitted("Karibu"))
  for id in 0..5000 { before.templates.put((other, "{id}"), copy template) }
  broken =
    broken_rule(before, :business, "DUKA", state => state.templates.put(("DUKA", "1"), template))
  expect broken is none
}

fn by(reviewer: Str) -> Signature { Signature { reviewer, at: Moment.epoch() } }

fn Template.signed(take self, reviewer: Str = "reviewer:amina") -> Template {
  @sign(by(reviewer))
  self
}

fn Template.returned(take self, reviewer: Str = "reviewer:amina") -> Template {
  @send_back(Objection { by: by(reviewer), reason: "No" })
  self
}

// Returns the rule that Amina breaks by saving one template over another, if any.
fn broken_by_saving(was: Template, now: Template, role: Role = :reviewer) -> Text? {
  var before = State {}
  before.templates.put(("DUKA", "1"), was)
  broken_rule(before, role, "amina", state => state.templates.put(("DUKA", "1"), now))
}

test "only a reviewer can decide, and only in their own name" {
  (rule, new) = ("only a reviewer can decide, and only in their own name", submitted("Karibu"))
  expect broken_by_saving(new, new.signed()) is none
  expect broken_by_saving(new, new.returned()) is none
  expect broken_by_saving(new, new.signed("admin:amina"), :admin) == rule
  expect broken_by_saving(new, new.signed("reviewer:otieno")) == rule
  expect broken_by_saving(new, new.returned("reviewer:otieno")) == rule

  sale = submitted("Sale", :promotion)
  expect broken_by_saving(sale, sale.signed("reviewer:otieno").signed()) == rule
}

test "a signature can't be backdated or postdated by over a minute" {
  (new, offset) = (submitted("Karibu"), each(-61s, -1m, 1m, 61s))
  var signed = copy new
  signed.sign(Signature { reviewer: "reviewer:amina", at: Moment.epoch() + offset })
  expect (broken_by_saving(new, signed) is none) == (-1m <= offset <= 1m)
}

test "a template is never reworded, relabeled or removed" {
  (rule, new) = ("a template is never reworded, relabeled or removed", submitted("Karibu"))
  expect broken_by_saving(new, submitted("Kwaheri").signed()) == rule
  expect broken_by_saving(submitted("Karibu", :promotion), new.signed()) == rule

  var before = State {}
  before.templates.put(("DUKA", "1"), new)
  expect broken_rule(before, :reviewer, "amina", state => state.templates.remove(("DUKA", "1")))
    == rule
}

test "a review's steps come in order" {
  new = submitted("Karibu")
  expect broken_by_saving(new.returned(), new.signed()) == "a review's steps come in order"
}

test "only a covered template skips review" {
  var before = State {}
  before.templates.put(("DUKA", "approved"), submitted(`Code {code:6}`).signed())
  before.templates.put(("DUKA", "pending"), submitted(`Code {code:6}`))

  (sender, id) = (each("DUKA", "RIVAL"), each("approved", "pending", "missing"))
  (length, category) = (each(6, 7), each(Category.all))
  new = Template.covered(Wording.parse("Code \{code:{length}}"), category, Moment.epoch(), id)
  broken =
    broken_rule(before, :business, sender, state => state.templates.put((sender, "new"), new))
  may_skip = sender == "DUKA" and id == "approved" and length == 6 and category is :transactional
  expect broken == if may_skip { none } else { "only a covered template skips review" }
}

test "a lapsed template is never signed" {
  (category, is_revoked) = (each(Category.all), each(false, true))
  var cover = submitted("Karibu").signed(), before = State {}
  if is_revoked {
    cover.revoke(Objection { by: by("reviewer:amina"), reason: "No" })
  }

  var covered = Template.covered(cover.wording, category, Moment.epoch(), "1")
  before.templates.put(("DUKA", "1"), cover)
  before.templates.put(("DUKA", "2"), covered)

  covered.sign(by("reviewer:amina"), is_still_covered: true)
  broken =
    broken_rule(before, :reviewer, "amina", state => state.templates.put(("DUKA", "2"), covered))
  expect broken == if is_revoked { "a lapsed template is never signed" } else { none }
}

// Only a generated template can be both loose and pending, since its module never makes one.
type LooseButPending = Template
  where it.status is :pending
    and it.signatures.is_empty()
    and not looseness.problems(it.wording.parts).is_empty()

test "a loose template never reaches a reviewer" (template: LooseButPending) {
  broken =
    broken_rule(State {}, :business, "DUKA", state => state.templates.put(("DUKA", "1"), template))
  expect broken == "a loose template never reaches a reviewer"
}

type LooseButApproved = Template
  where it.status is :approved and not looseness.problems(it.wording.parts).is_empty()

test "a loose template is never approved" (template: LooseButApproved) {
  broken =
    broken_rule(State {}, :business, "DUKA", state => state.templates.put(("DUKA", "1"), template))
  expect broken == "a loose template is never approved"
}
