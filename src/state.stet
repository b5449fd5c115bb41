// The stored data, and the rules that every change to it has to follow.
import error
import server/saved_state { Tx }
import server/store
import ./coverage
import ./looseness
import ./role { Role }
import ./template { Category, Signature, Status, Template }
import ./times
import ./wording { Wording }

// The name that a phone shows a message to be from.
pub type SenderId = Text
  where is_sender_id(it),
    "must be 1 to 15 letters, digits, spaces or . _ - and begin and end with a letter or digit"

fn is_sender_id(id: Str) -> Bool {
  1 <= id.size <= 15
    and id.trim_chars(separators) == id
    and id.bytes.all(byte => byte.is_letter() or byte.is_digit() or separators.has(byte))
}

const separators = ascii_set(" ._-")

pub data Sender {
  key_hash: Text,
  // How many templates it had when its key was last replaced. Those don't count toward its quota.
  templates_before_key: Size = 0,
}

pub data SenderIndexes { key_hash: store.Index<Text>, lower_case_id: store.Index<Text> }

pub SenderIndexes is store.Indexes<Text, Sender> {
  fn add_keys(edit self, id: Text, sender: Sender) {
    @key_hash.add_unique(sender.key_hash)
    @lower_case_id.add_unique(id.lower_ascii())  // so that "Duka" can't pose as "DUKA"
  }
}

// A template's sender, and then its id. A sender's ids sort in the order of submission.
pub type TemplateKey = (Text, Text)

pub data TemplateIndexes {
  // An id only breaks ties, since a sender's ids stay ahead once a fast clock is put right.
  queue: store.Index<(Moment, Text)>,
  // What was returned or revoked, by its sender and its wording's fingerprint.
  objected: store.Index<(Text, u64)>,
  // Approvals by sender, and by sender and category. A sender may hold any number of other
  // templates, such as those that a stolen key left, and they mustn't slow a search.
  approved: store.Index<Text>,
  approved_as: store.Index<(Text, Text)>,
}

pub TemplateIndexes is store.Indexes<TemplateKey, Template> {
  fn add_keys(edit self, key: TemplateKey, template: Template) {
    if template.status is :pending { @queue.add((template.submitted_at, key.1)) }
    if template.status is :approved {
      @approved.add(key.0)
      @approved_as.add((key.0, template.category.name))
    }

    if template.status is :returned(_) | :revoked(_) {
      @objected.add((key.0, wording.fingerprint(template.wording.parts)))
    }
  }
}

const max_templates_per_key = 5000

pub type State {
  pub senders: store.Table<Text, Sender, store.InMemory, SenderIndexes> = store.Table(),
  pub templates: store.Table<TemplateKey, Template, store.InMemory, TemplateIndexes> =
    store.Table(),
}

pub State is store.Tables

pub const database = saved_state.Database<State>.new()

pub fn State.sender_with_key(self, key_hash: Str) -> Text? {
  (sender, _) = try @senders.find(it => it.key_hash, key_hash)
  sender
}

// Templates are never removed, so this counts those since the key was replaced, and needs no clock.
fn State.quota_used(self, sender: Str) -> Int {
  @templates.count_under(sender) - (@senders.get(sender)?.templates_before_key else 0)
}

pub fn State.newest_id(self, sender: Str) -> Text? {
  claim if result is some(newest) { @templates.row((sender, newest)) is not none }
  claim every id: Text {
    if @templates.row((sender, id)) is not none { result is some(newest) and id <= newest }
  }

  for row in @templates.all().under(sender).reversed() { return row.key().1 }
  none
}

pub fn State.vouches_for(self, approval: TemplateKey, new: Wording, category: Category) -> Bool {
  // The rules and the route both call this, so only this claim would notice a mistake in it.
  claim if result {
    @templates.row(approval) is some(template)
      and template.status is :approved
      and coverage.covers(template.wording.parts, new.parts)
      and (category is :transactional or template.category is :promotion)
  }

  @templates.get(approval) is some(template) and template.vouches_for(new, category)
}

// A lapsed template is still saved as covered, so only its cover's status tells the two apart.
pub fn State.is_still_covered(self, sender: Str, status: Status) -> Bool {
  :covered(approval_id) = status else return false
  approval = @templates.get((sender, approval_id)) else panic("templates are never removed")
  approval.status is :approved
}

// Every change keeps this true, so approving a covered template needs no second comparison.
pub spec fn State.covers_are_right(self) -> Bool {
  every key: TemplateKey {
    if @templates.row(key) is some(template) and template.status is :covered(approval_id) {
      @templates.row((key.0, approval_id)) is some(approval)
        and coverage.covers(approval.wording.parts, template.wording.parts)
    }
  }
}

pub proof fn covers_start_right() { claim State {}.covers_are_right() }

pub State is saved_state.Stored {
  // A key may be replaced while a request that used it is still running.
  fn check_caller(self, user: saved_state.AppUser, _now: Moment) {
    key_hash = user.key_hash else return
    if @sender_with_key(key_hash) is none { fail error.new(401, code: "key_replaced") }
  }

  // Each rule is checked at every change, and the first that's broken is reported. One that has a
  // `proved require` is also proved of every route. Their conditions follow, in the same order.
  fn rules(before: State, after: State, edit tx: Tx) {
    // A loose template gets nowhere.
    kept_from_queue =
      tx.keeps_rule("a loose template never reaches a reviewer", queues_none_loose(before, after))
    proved require kept_from_queue
    kept_unapproved =
      tx.keeps_rule("a loose template is never approved", approves_none_loose(before, after))
    proved require kept_unapproved

    // A covered template depends on its cover.
    kept_covered =
      tx.keeps_rule("only a covered template skips review", new_covers_hold(before, after))
    proved require kept_covered
    kept_lapsed =
      tx.keeps_rule("a lapsed template is never signed", changes_none_lapsed(before, after))
    proved require kept_lapsed

    // This speaks of every row and every message, so it's only proved. The `if` leaves out
    // state.tests, which breaks rules on purpose. package.stet lets no route skip a proof.
    if not tx.skips_proof {
      proved require if before.covers_are_right() { after.covers_are_right() }
    }

    // A review only goes forward.
    kept_unaltered = tx.keeps_rule(
      "a template is never reworded, relabeled or removed",
      alters_none(before, after),
    )
    proved require kept_unaltered
    kept_in_order = tx.keeps_rule("a review's steps come in order", steps_in_order(before, after))
    proved require kept_in_order

    // Each role makes its own changes.
    tx.guard_rule("only an admin can change a sender", senders_by_admin(before, after, tx))
    tx.guard_rule(
      "only a sender's business can submit its templates",
      submissions_by_business(before, after, tx),
    )
    tx.guard_rule(
      "only a reviewer can decide, and only in their own name",
      decisions_by_reviewer(before, after, tx),
    )

    // Each key has a quota.
    tx.guard_rule(
      "a sender submits at most 5,000 templates with one key",
      is_within_quota(before, after),
      message: "This sender has too many templates.",
    )
    kept_renewed = tx.keeps_rule("a new key has the whole quota", renews_quota(before, after))
    proved require kept_renewed
  }
}

// ## A loose template gets nowhere

fn queues_none_loose(before: State, after: State) -> Bool {
  after.templates.all_changes(before.templates, (_, was, now) => {
    was is not none or not is_loose_and(:pending, now)
  })
}

// A pending template may have been saved by a release that let more through.
fn approves_none_loose(before: State, after: State) -> Bool {
  after.templates.all_changes(before.templates, (_, _, now) => not is_loose_and(:approved, now))
}

fn is_loose_and(status: Status, row: Template?) -> Bool {
  row is some(template)
    and template.status == status
    and not looseness.problems(template.wording.parts).is_empty()
}

// ## A covered template depends on its cover

fn new_covers_hold(before: State, after: State) -> Bool {
  after.templates.all_changes(before.templates, ((sender, _), was, now) => {
    if was is none and now is some(template) and template.status is :covered(approval_id) {
      before.vouches_for((sender, approval_id), template.wording, template.category)
    } else {
      true
    }
  })
}

fn changes_none_lapsed(before: State, after: State) -> Bool {
  after.templates.all_changes(before.templates, ((sender, _), was, _) => {
    if was is some(template) and template.status is :covered(approval_id) {
      before.templates.get((sender, approval_id))?.status == :approved
    } else {
      true
    }
  })
}

// ## A review only goes forward

fn alters_none(before: State, after: State) -> Bool {
  after.templates.all_changes(before.templates, (_, was, now) => {
    was is none or (now?.wording == was?.wording and now?.category == was?.category)
  })
}

fn steps_in_order(before: State, after: State) -> Bool {
  after.templates.all_changes(before.templates, (_, was, now) => {
    is_next_status(was?.status, now?.status)
  })
}

fn is_next_status(was: Status?, now: Status?) -> Bool {
  match (was, now) {
    (none, some(:covered(_) | :too_loose | :pending)) => true
    (some(:pending), some(:approved | :returned(_))) => true
    (some(:covered(_)), some(:approved)) => true
    (some(:approved), some(:revoked(_))) => true
    else => was == now
  }
}

// ## Each role makes its own changes

fn senders_by_admin(before: State, after: State, tx: Tx) -> Bool {
  after.senders.all_changes(before.senders, (_, _, _) => tx.role == Role.admin.number)
}

fn submissions_by_business(before: State, after: State, tx: Tx) -> Bool {
  after.templates.all_changes(before.templates, ((sender, _), was, _) => {
    was is not none or tx.user_id == Role.business.caller_id(sender)
  })
}

fn decisions_by_reviewer(before: State, after: State, tx: Tx) -> Bool {
  after.templates.all_changes(before.templates, (_, was, now) => {
    if now is some(template) { is_decided_by_caller(was, template, tx) } else { true }
  })
}

fn is_decided_by_caller(was: Template?, now: Template, tx: Tx) -> Bool {
  earlier = was else return now.signatures.is_empty()
  tx.role == Role.reviewer.number
    and if now.objection() is some(objection) {
      is_callers(objection.by, tx) and now.signatures == earlier.signatures
    } else {
      now.signatures.last() is some(added)
        and is_callers(added, tx)
        and now.signatures == earlier.signatures + [added]
    }
}

fn is_callers(signature: Signature, tx: Tx) -> Bool {
  signature.reviewer == tx.user_id and times.is_current(signature.at, tx.now)
}

// ## Each key has a quota

fn is_within_quota(before: State, after: State) -> Bool {
  after.templates.all_changes(before.templates, ((sender, _), was, _) => {
    was is not none or after.quota_used(sender) <= max_templates_per_key
  })
}

// Whatever was done with an old key, the business isn't locked out by it.
fn renews_quota(before: State, after: State) -> Bool {
  after.senders.all_changes(before.senders, (sender, was, now) => {
    was is none or now?.key_hash == was?.key_hash or after.quota_used(sender) == 0
  })
}
