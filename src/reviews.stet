// The reviewers' routes.
import error
import json { Json }
import server/http { Request, Response }
import server/verbs { Verbs }
import ./access { Reviewer }
import ./replies { Paging, TemplatePage, TemplateReply }
import ./state { TemplateKey, database }
import ./template { Objection, Reason, Signature }
import ./times

pub fn add_routes(edit router: http.Router<Text>) {
  router.read("GET /queue", queue)
  router.write("POST /senders/:sender/templates/:id/approve", approve)
  router.write("POST /senders/:sender/templates/:id/return", send_back)
  router.write("POST /senders/:sender/templates/:id/revoke", revoke)
}

fn queue(_: Reviewer, request: Request, paging: Paging) -> TemplatePage {
  database.read(request, state => {
    oldest_first = state.templates.all_by(it => it.queue)
    page = oldest_first.page(
      paging.from,
      paging.limit,
      (key, template) => TemplateReply(state, key, template),
    )
    TemplatePage { templates: page.items, next: page.next }
  })
}

fn approve(reviewer: Reviewer, request: Request, sender: Str, id: Str) -> Response {
  decide(reviewer, request, (sender, id), :approve)
}

data Why is Json { reason: Reason }

fn send_back(reviewer: Reviewer, request: Request, sender: Str, id: Str, why: Why) -> Response {
  decide(reviewer, request, (sender, id), :send_back(why.reason))
}

fn revoke(reviewer: Reviewer, request: Request, sender: Str, id: Str, why: Why) -> Response {
  decide(reviewer, request, (sender, id), :revoke(why.reason))
}

type Decision = approve | send_back(Reason) | revoke(Reason)

fn decide(reviewer: Reviewer, request: Request, key: TemplateKey, decision: Decision) -> Response {
  database.write(request, reviewer.caller, (state, tx) => {
    // A bad approval has to be stopped, even if the disk is nearly full.
    if decision is :revoke(_) { tx.allow_when_full() }

    var template = error.found(state.templates.get(key))
    by = Signature { reviewer: tx.user_id, at: times.now() }
    match decision {
      :approve => template.sign(by)
      :send_back(reason) => template.send_back(Objection { by, reason })
      :revoke(reason) => template.revoke(Objection { by, reason })
    } catch refusal {
      fail error.conflict("{refusal.reason}", code: "{refusal}")
    }

    state.templates.put(key, template)
    http.json_of(200, TemplateReply(state, key, template))
  })
}
