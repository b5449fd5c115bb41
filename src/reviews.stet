// The reviewers' routes.
import cores
import error
import json { Json }
import tasks
import server/http { Request, Response }
import server/verbs { Verbs }
import ./access { Reviewer }
import ./approvals { passes }
import ./looseness
import ./remaining { Comparisons, Side }
import ./replies { Paging, TemplatePage, TemplateReply }
import ./state { State, TemplateKey, database }
import ./template { Objection, Reason, Signature, Template }
import ./times
import ./wording { Message, fits }

pub fn add_routes(edit router: http.Router<Text>) {
  router.read("GET /queue", queue)
  router.write("POST /senders/:sender/templates/:id/approve", approve)
  router.write("POST /senders/:sender/templates/:id/return", send_back)
  router.write("POST /senders/:sender/templates/:id/revoke", revoke)
}

fn queue(_: Reviewer, request: Request, paging: Paging) -> TemplatePage {
  database.read(request, state => {
    oldest_first = state.templates.all_by(it => it.queue)
    page = oldest_first.page(
      paging.from,
      paging.limit,
      (key, template) => TemplateReply(state, key, template),
    )
    TemplatePage { templates: page.items, next: page.next }
  })
}

fn approve(reviewer: Reviewer, request: Request, sender: Str, id: Str) -> Response {
  decide(reviewer, request, (sender, id), :approve)
}

data Why is Json { reason: Reason }

fn send_back(reviewer: Reviewer, request: Request, sender: Str, id: Str, why: Why) -> Response {
  decide(reviewer, request, (sender, id), :send_back(why.reason))
}

fn revoke(reviewer: Reviewer, request: Request, sender: Str, id: Str, why: Why) -> Response {
  decide(reviewer, request, (sender, id), :revoke(why.reason))
}

type Decision = approve | send_back(Reason) | revoke(Reason)

// A sender's contrived approvals could take minutes to compare, and mustn't prevent a decision.
const max_search_time = 5s

data Search {
  wider: Comparisons = Map(),
  narrower: Comparisons = Map(),
  has_given_up: Bool = false,
}

// The status with which `try_to_decide` undoes a decision whose search has to go on. It's never
// sent.
const too_early = 425

// The reply to a return or a revocation says which approvals still pass the template's messages.
fn decide(reviewer: Reviewer, request: Request, key: TemplateKey, decision: Decision) -> Response {
  deadline = Clock.monotonic() + max_search_time
  var search = Search {}
  loop {
    response = try_to_decide(reviewer, request, key, decision, search)
    if response.status != too_early { return response }

    // The wider side goes first, so that the other can't use up its time.
    is_finished = tasks.limit_waits(deadline - Clock.monotonic(), () => {
      search_side(key, :wider, edit search.wider)
        and (decision is not :revoke(_) or search_side(key, :narrower, edit search.narrower))
    })

    if not is_finished {
      Log.line("gave up comparing a template that's being refused with its sender's approvals")
      search.has_given_up = true
    }
  }
}

// Returns false if it runs out of time or room. `known` then still has the approvals found so far.
fn search_side(key: TemplateKey, side: Side, edit known: Comparisons) -> Bool {
  state = database.state()
  template = state.templates.get(key) else panic("templates are never removed")
  parts = template.wording.parts
  var last_found = ""
  for _ in 0..side.max_named {
    (more, found) = cores.compute(
      () => remaining.compare_more(state, key, parts, side, last_found, copy known)
    ) else return false

    known = more
    last_found = found else break
  }

  true
}

fn try_to_decide(
  reviewer: Reviewer,
  request: Request,
  key: TemplateKey,
  decision: Decision,
  search: Search,
) -> Response {
  database.write(request, reviewer.caller, (state, tx) => {
    // A bad approval has to be stopped, even if the disk is nearly full.
    if decision is :revoke(_) { tx.allow_when_full() }

    template = save(edit state, key, decision, Signature { reviewer: tx.user_id, at: times.now() })
    var reply = TemplateReply(state, key, template)
    if decision is :approve { return http.json_of(200, reply) }

    wider = remaining.oldest(state, key, template.wording.parts, :wider, search.wider)
    reply.still_covered_by = wider.ids.first()
    var is_certain = wider.is_certain
    if decision is :revoke(_) {
      narrower = remaining.oldest(state, key, template.wording.parts, :narrower, search.narrower)
      reply.narrower_approvals = narrower.ids
      is_certain = is_certain and narrower.is_certain
    }

    if search.has_given_up {
      reply.search_cut_short = true
    } else if not is_certain {
      tx.rollback()  // This lets the request write again.
      return http.empty(too_early)
    }

    http.json_of(200, reply)
  })
}

// Returns the template as the decision leaves it.
fn save(edit state: State, key: TemplateKey, decision: Decision, by: Signature) -> Template {
  spec was = (old state).templates.row(key)
  claim if succeeds { state.templates.row(key) == result }
  claim every other: TemplateKey {
    if other != key {
      identical(state.templates.row(other), (old state).templates.row(other))
    }
  }

  claim if decision is :approve and was is some(template) and template.status is :covered(id) {
    succeeds
      == ((old state).templates.row((key.0, id))?.status == :approved
        and not template.is_signed_by(by.reviewer)
        and looseness.problems(template.wording.parts).is_empty())
  }

  // No decision on a covered template lets a message pass that was stopped.
  claim every message: Message {
    if (old state).covers_are_right()
        and was?.status is some(:covered(_))
        and passes(state, key.0, message.chars) {
      passes(old state, key.0, message.chars)
    }
  }

  // An approval's messages outlive any decision on another template, such as its old cover.
  claim every id: Text {
    every message: Message {
      if id != key.1
          and (old state).templates.row((key.0, id)) is some(other)
          and other.status is :approved
          and fits(other.wording.parts, message.chars) {
        passes(state, key.0, message.chars)
      }
    }
  }

  var template = error.found(state.templates.get(key))
  match decision {
    :approve => template.sign(by, state.is_still_covered(key.0, template.status))
    :send_back(reason) => template.send_back(Objection { by, reason })
    :revoke(reason) => template.revoke(Objection { by, reason })
  } catch refusal {
    fail error.conflict("{refusal.reason}", code: "{refusal}")
  }

  state.templates.put(key, template)
  template
}
