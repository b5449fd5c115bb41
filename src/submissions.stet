// The routes by which a business submits templates and follows their review.
import error
import json { Json }
import server/http { Request, Response }
import server/verbs { Verbs }
import ./access { Business, Viewer }
import ./approvals
import ./ids
import ./replies { Paging, TemplatePage, TemplateReply }
import ./state { TemplateKey, database }
import ./template { Category, Template }
import ./wording { Wording }

pub fn add_routes(edit router: http.Router<Text>) {
  router.write("POST /senders/:sender/templates", submit)
  router.read("GET /senders/:sender/templates", list)
  router.read("GET /senders/:sender/templates/:id", show)
}

// The category has no default, since it decides how many signatures are needed.
data Submission is Json { text: Text, category: Category }

fn submit(business: Business, request: Request, new: Submission) -> Response {
  wording = Wording.parse(new.text) catch e {
    fail error.with_field(error.bad_request("{e.reason}", code: "{e}"), "text")
  }

  // The search may be long, so it's kept out of the change, which checks just the one that's found.
  approval_id = database.read(
    request,
    state => approvals.for_template(state, business.sender, wording, new.category),
  )

  database.write(request, business.caller, (state, tx) => {
    new_id = ids.after(state.newest_id(business.sender), Clock.now(), ids.random_digits())
    key: TemplateKey = (business.sender, new_id)
    template = match approval_id {
      some(id) if state.vouches_for((business.sender, id), wording, new.category) =>
        Template.covered(wording, new.category, tx.now, id)
      else => Template(wording, new.category, tx.now)
    }

    state.templates.insert(key, template)
    http.json_of(201, TemplateReply(state, key, template))
  })
}

fn list(viewer: Viewer, request: Request, paging: Paging) -> TemplatePage {
  database.read(request, state => {
    newest_first = state.templates.all().under(viewer.sender).reversed()
    page = newest_first.page(
      paging.from,
      paging.limit,
      (key, template) => TemplateReply(state, key, template),
    )
    TemplatePage { templates: page.items, next: page.next }
  })
}

fn show(viewer: Viewer, id: Str) -> TemplateReply {
  key: TemplateKey = (viewer.sender, id)
  state = database.state()
  TemplateReply(state, key, error.found(state.templates.get(key)))
}
