// The stored data, and the rules that every change to it has to follow.
import server/saved_state { Tx }
import server/store
import ./role { Role }

// The name that a phone shows a message to be from.
pub type SenderId = Text
  where is_sender_id(it),
    "must be 1 to 15 letters, digits, spaces or . _ - and begin and end with a letter or digit"

fn is_sender_id(id: Str) -> Bool {
  1 <= id.size <= 15
    and id.trim_chars(separators) == id
    and id.bytes.all(byte => byte.is_letter() or byte.is_digit() or separators.has(byte))
}

const separators = ascii_set(" ._-")

pub data Sender { key_hash: Text }
pub data SenderIndexes { key_hash: store.Index<Text>, lower_case_id: store.Index<Text> }

pub SenderIndexes is store.Indexes<Text, Sender> {
  fn add_keys(edit self, id: Text, sender: Sender) {
    @key_hash.add_unique(sender.key_hash)
    @lower_case_id.add_unique(id.lower_ascii())  // so that "Duka" can't pose as "DUKA"
  }
}

pub type State {
  pub senders: store.Table<Text, Sender, store.InMemory, SenderIndexes> = store.Table(),
}

pub State is store.Tables

pub const database = saved_state.Database<State>.new()

pub State is saved_state.Stored {
  fn rules(before: State, after: State, edit tx: Tx) {
    State { senders } = after

    by_admin = senders.all_changes(before.senders, (_, _, _) => tx.role == Role.admin.number)
    tx.guard_rule("only an admin can change a sender", by_admin)
  }
}
