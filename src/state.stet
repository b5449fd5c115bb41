// The stored data, and the rules that every change to it has to follow.
import error
import server/saved_state { Tx }
import server/store
import ./role { Role }
import ./template { Template }

// The name that a phone shows a message to be from.
pub type SenderId = Text
  where is_sender_id(it),
    "must be 1 to 15 letters, digits, spaces or . _ - and begin and end with a letter or digit"

fn is_sender_id(id: Str) -> Bool {
  1 <= id.size <= 15
    and id.trim_chars(separators) == id
    and id.bytes.all(byte => byte.is_letter() or byte.is_digit() or separators.has(byte))
}

const separators = ascii_set(" ._-")

pub data Sender { key_hash: Text }
pub data SenderIndexes { key_hash: store.Index<Text>, lower_case_id: store.Index<Text> }

pub SenderIndexes is store.Indexes<Text, Sender> {
  fn add_keys(edit self, id: Text, sender: Sender) {
    @key_hash.add_unique(sender.key_hash)
    @lower_case_id.add_unique(id.lower_ascii())  // so that "Duka" can't pose as "DUKA"
  }
}

// A template's sender, and then its id. Ids sort by the time of submission.
pub type TemplateKey = (Text, Text)

const max_templates_per_sender = 5000

pub type State {
  pub senders: store.Table<Text, Sender, store.InMemory, SenderIndexes> = store.Table(),
  pub templates: store.Table<TemplateKey, Template> = store.Table(),
}

pub State is store.Tables

pub const database = saved_state.Database<State>.new()

pub fn State.sender_with_key(self, key_hash: Str) -> Text? {
  (sender, _) = try @senders.find(it => it.key_hash, key_hash)
  sender
}

pub State is saved_state.Stored {
  // A key may be replaced while a request that used it is still running.
  fn check_caller(self, user: saved_state.AppUser, _now: Moment) {
    key_hash = user.key_hash else return
    if @sender_with_key(key_hash) is none { fail error.new(401, code: "key_replaced") }
  }

  fn rules(before: State, after: State, edit tx: Tx) {
    State { senders, templates } = after

    by_admin = senders.all_changes(before.senders, (_, _, _) => tx.role == Role.admin.number)
    tx.guard_rule("only an admin can change a sender", by_admin)

    by_own_business = templates.all_changes(before.templates, ((sender, _), was, _) => {
      was is not none or tx.user_id == Role.business.caller_id(sender)
    })

    tx.guard_rule("only a sender's business can submit its templates", by_own_business)

    within_quota = templates.all_changes(before.templates, ((sender, _), was, _) => {
      was is not none or templates.count_under(sender) <= max_templates_per_sender
    })

    tx.guard_rule(
      "a sender has at most 5,000 templates",
      within_quota,
      message: "This sender has too many templates.",
    )
  }
}
