// The admin's routes, which register senders and issue their keys.
import codec
import error
import json { Json }
import server/auth
import server/http { Request, Response }
import server/verbs { Verbs }
import ./access { Admin }
import ./state { database, Sender, SenderId }

pub fn add_routes(edit router: http.Router<Text>) {
  router.write("POST /senders", register)
  router.write("POST /senders/:sender/key", replace_key)
}

data NewSender is Json { sender: SenderId }
data SenderReply is Json { sender: Text }

fn register(admin: Admin, request: Request, new: NewSender) -> Response {
  key = auth.new_token()
  database.write(request, admin.caller, (state, _) => {
    if state.senders.find(it => it.lower_case_id, new.sender.lower_ascii()) is not none {
      fail error.conflict("That sender ID is already registered.", code: "taken")
    }

    state.senders.insert(new.sender, Sender { key_hash: codec.hex(key.hash) })
    http.json_of(201, SenderReply { sender: new.sender }).with_token("key", key)
  })
}

fn replace_key(admin: Admin, request: Request, sender: Str) -> Response {
  key = auth.new_token()
  database.write(request, admin.caller, (state, tx) => {
    tx.allow_when_full()  // A stolen key has to be stopped, even if it has filled the disk.
    var row = error.found(state.senders.get(sender))
    row.key_hash = codec.hex(key.hash)
    row.templates_before_key = state.templates.count_under(sender)
    state.senders.put(sender, row)
    http.json_of(200, SenderReply { sender }).with_token("key", key)
  })
}
