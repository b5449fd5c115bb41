// The reviewers' routes.
import error
import json { Json }
import server/http { Request, Response }
import server/saved_state { Tx }
import server/verbs { Verbs }
import ./access { Reviewer }
import ./approvals { passes }
import ./looseness
import ./remaining { Search, Side }
import ./replies { Paging, TemplatePage, TemplateReply }
import ./state { State, TemplateKey, database }
import ./template { Objection, Reason, Signature, Template }
import ./times
import ./wording { Message, fits }

pub fn add_routes(edit router: http.Router<Text>) {
  router.read("GET /queue", queue)
  router.write("POST /senders/:sender/templates/:id/approve", approve)
  router.write("POST /senders/:sender/templates/:id/return", send_back)
  router.write("POST /senders/:sender/templates/:id/revoke", revoke)
}

fn queue(_: Reviewer, request: Request, paging: Paging) -> TemplatePage {
  database.read(request, state => {
    oldest_first = state.templates.all_by(it => it.queue)
    page = oldest_first.page(
      paging.from,
      paging.limit,
      (key, template) => TemplateReply(state, key, template),
    )
    TemplatePage { templates: page.items, next: page.next }
  })
}

fn approve(reviewer: Reviewer, request: Request, sender: Str, id: Str) -> Response {
  database.write(request, reviewer.caller, (state, tx) => {
    http.json_of(200, decide(edit state, edit tx, (sender, id), :approve))
  })
}

data Why is Json { reason: Reason }

fn send_back(reviewer: Reviewer, request: Request, sender: Str, id: Str, why: Why) -> Response {
  refuse(reviewer, request, (sender, id), :send_back(why.reason), sides: [:wider])
}

// The wider side goes first, so that the other can't use up the search's time.
fn revoke(reviewer: Reviewer, request: Request, sender: Str, id: Str, why: Why) -> Response {
  refuse(reviewer, request, (sender, id), :revoke(why.reason), sides: [:wider, :narrower])
}

type Decision = approve | send_back(Reason) | revoke(Reason)

// Returns or revokes a template. The reply names the approvals that are left on these sides.
fn refuse(
  reviewer: Reviewer,
  request: Request,
  key: TemplateKey,
  decision: Decision,
  sides: [Side],
) -> Response {
  var search = Search(key, sides)
  loop {
    if try_to_refuse(reviewer, request, key, decision, search) is some(response) { return response }
    search.go_on()
  }
}

// Returns none, and saves nothing, if the search has to go on first. The reply is made inside the
// change, so that it's true as the decision is saved, and a repeated request gets it again.
fn try_to_refuse(
  reviewer: Reviewer,
  request: Request,
  key: TemplateKey,
  decision: Decision,
  search: Search,
) -> Response? {
  database.write(request, reviewer.caller, (state, tx) => {
    reply = decide(edit state, edit tx, key, decision)
    findings = search.findings(state) else {
      // A request may only write again after a rollback and a failure.
      tx.rollback()
      fail error.conflict(code: "search_unfinished")
    }

    http.json_of(200, reply.with_findings(findings))
  }) catch error.Error { code: "search_unfinished", .. } {
    return none
  }
}

fn decide(edit state: State, edit tx: Tx, key: TemplateKey, decision: Decision) -> TemplateReply {
  // A bad approval has to be stopped, even if the disk is nearly full.
  if decision is :revoke(_) { tx.allow_when_full() }

  template = save(edit state, key, decision, Signature { reviewer: tx.user_id, at: times.now() })
  TemplateReply(state, key, template)
}

// Returns the template as the decision leaves it.
fn save(edit state: State, key: TemplateKey, decision: Decision, by: Signature) -> Template {
  spec was = (old state).templates.row(key)
  claim if succeeds { state.templates.row(key) == result }
  claim every other: TemplateKey {
    if other != key {
      identical(state.templates.row(other), (old state).templates.row(other))
    }
  }

  claim if decision is :approve and was is some(template) and template.status is :covered(id) {
    succeeds
      == ((old state).templates.row((key.0, id))?.status == :approved
        and not template.is_signed_by(by.reviewer)
        and looseness.problems(template.wording.parts).is_empty())
  }

  // No decision on a covered template lets a message pass that was stopped.
  claim every message: Message {
    if (old state).covers_are_right()
        and was?.status is some(:covered(_))
        and passes(state, key.0, message.chars) {
      passes(old state, key.0, message.chars)
    }
  }

  // An approval's messages outlive any decision on another template, such as its old cover.
  claim every id: Text {
    every message: Message {
      if id != key.1
          and (old state).templates.row((key.0, id)) is some(other)
          and other.status is :approved
          and fits(other.wording.parts, message.chars) {
        passes(state, key.0, message.chars)
      }
    }
  }

  var template = error.found(state.templates.get(key))
  match decision {
    :approve => template.sign(by, state.is_still_covered(key.0, template.status))
    :send_back(reason) => template.send_back(Objection { by, reason })
    :revoke(reason) => template.revoke(Objection { by, reason })
  } catch refusal {
    fail error.conflict("{refusal.reason}", code: "{refusal}")
  }

  state.templates.put(key, template)
  template
}
