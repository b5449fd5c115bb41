// The routes by which a business submits templates and follows their review. privacy.stet covers
// the functions that these handlers pass the State to, so a handler shouldn't read it itself.
import error
import json { Json }
import server/http { Request, Response }
import server/verbs { Verbs }
import ./access { Business, Viewer }
import ./approvals
import ./ids
import ./looseness
import ./replies { Paging, TemplatePage, TemplateReply }
import ./state { State, TemplateKey, database }
import ./template { Category, Template }
import ./times
import ./wording { Wording }

pub fn add_routes(edit router: http.Router<Text>) {
  router.write("POST /senders/:sender/templates", submit)
  router.read("GET /senders/:sender/templates", list)
  router.read("GET /senders/:sender/templates/:id", show)
}

// The category has no default, since it decides how many signatures are needed.
data Submission is Json { text: Text, category: Category }

fn submit(business: Business, request: Request, new: Submission) -> Response {
  wording = Wording.parse(new.text) catch e {
    fail error.with_field(error.bad_request("{e.reason}", code: "{e}"), "text")
  }

  // The search may be long, so it's kept out of the change, which checks just the one that's found.
  approval_id = database.read(
    request,
    state => approvals.for_template(state, business.sender, wording, new.category),
  )

  database.write(request, business.caller, (state, _) => {
    parsed = NewTemplate { sender: business.sender, wording, category: new.category, approval_id }
    http.json_of(201, save(edit state, parsed, times.now(), ids.draw()))
  })
}

// A well-formed submission, and the approval that was found to cover it.
pub data NewTemplate { sender: Text, wording: Wording, category: Category, approval_id: Text? }

pub fn save(edit state: State, new: NewTemplate, now: Moment, fresh_id: Str) -> TemplateReply {
  // The rules on the State would also be kept by saving another wording, or by ignoring the cover.
  claim state.templates.row((new.sender, result.id)) is some(saved)
    and saved.wording == new.wording
    and saved.category == new.category
    and (saved.status is :covered(_)
      or (saved.status is :pending) == looseness.problems(new.wording.parts).is_empty())
    and (saved.status is :covered(_))
      == (new.approval_id is some(id)
        and approvals.is_cover(old state, (new.sender, id), new.wording, new.category)
        and approvals.is_decided(old state, (new.sender, id), new.wording))

  key: TemplateKey = (new.sender, ids.after(state.newest_id(new.sender), fresh_id))
  template = match new.approval_id {
    some(id) if state.vouches_for((new.sender, id), new.wording, new.category) =>
      Template.covered(new.wording, new.category, now, id)
    else => Template(new.wording, new.category, now)
  }

  state.templates.insert(key, template)
  TemplateReply(state, key, template)
}

fn list(viewer: Viewer, request: Request, paging: Paging) -> TemplatePage {
  database.read(request, state => replies.page_of(state, viewer.sender, paging))
}

fn show(viewer: Viewer, id: Str) -> TemplateReply {
  replies.template_of(database.state(), viewer.sender, id)
}
