// These tests break each rule in `State.rules` on purpose. The routes never do, so nothing else
// would notice if a rule were weakened or removed.
import ./template { Category }
import ./wording { Wording }

// Returns the name of the rule that this caller's edit breaks, if any.
fn broken_rule(before: State, role: Role, name: Str, make_edit: fn(edit State)) -> Text? {
  var after = copy before
  var tx = saved_state.fake_tx(role.caller_id(name), Moment.epoch(), role.number)
  make_edit(edit after)
  saved_state.run_rules(before, after, edit tx)
  tx.broken_rule.map(broken => "{broken}")
}

test "only an admin can change a sender" {
  role = each(Role.all)
  broken = broken_rule(State {}, role, "DUKA", state => state.senders.put("DUKA", Sender {
    key_hash: "1",
  }))

  expect broken == if role is :admin { none } else { "only an admin can change a sender" }
}

fn submitted(source: Str, category: Category = :transactional) -> Template {
  Template(Wording.parse(source), category, Moment.epoch())
}

test "only a sender's business can submit its templates" {
  (role, name, template) = (each(Role.all), each("DUKA", "RIVAL"), submitted("Karibu"))
  broken = broken_rule(State {}, role, name, state => state.templates.put(("DUKA", "1"), template))
  expect (broken is none) == (role is :business and name == "DUKA")
}

test "a sender has at most 5,000 templates" {
  (count, template) = (each(5000, 5001), submitted("Karibu"))
  broken = broken_rule(State {}, :business, "DUKA", state => {
    for id in 0..count { state.templates.put(("DUKA", "{id}"), copy template) }
  })

  expect (broken is none) == (count == 5000)
}
