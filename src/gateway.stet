// The route by which the gateway asks which approval covers a message.
import json { Json }
import server/http { Request }
import server/verbs { Verbs }
import ./access { Gateway }
import ./approvals { Approval }
import ./state { database }

// It saves nothing, but it's a POST, to keep customers' messages out of URLs.
pub fn add_routes(edit router: http.Router<Text>) { router.read("POST /check", check_message) }

data Question is Json { sender: Text, message: Text }
data Verdict is Json { passes: Bool, approval: Approval? }

fn check_message(_: Gateway, request: Request, question: Question) -> Verdict {
  database.read(request, state => {
    approval = approvals.for_message(state, question.sender, question.message.char_list())
    Verdict { passes: approval is not none, approval }
  })
}
