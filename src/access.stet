// Who is calling, and what they may do. A handler takes one of the callers below, and doesn't test
// roles itself.
import codec
import error
import server/auth
import server/config
import server/http { SignedIn }
import server/verbs { NoDatabase }
import ./role { Role }
import ./state { database }

// The operator lists everyone but the businesses in the environment. So no route can make a
// reviewer, and nobody can give themselves a second signature.
pub type StaffTokens { by_role: List<(Role, config.Tokens)> }

pub fn StaffTokens.from_env() -> StaffTokens {
  StaffTokens {
    by_role: [
      (:admin, config.tokens_from_env("ADMIN_TOKENS")),
      (:reviewer, config.tokens_from_env("REVIEWER_TOKENS")),
      (:gateway, config.tokens_from_env("GATEWAY_TOKENS")),
    ],
  }
}

pub fn sign_in(staff: StaffTokens, request: http.SignInRequest) -> auth.SignIn<Text> {
  for (role, tokens) in staff.by_role {
    if auth.verify_token(request.bearer(), tokens) is some(proof) {
      return auth.by_proof_lookup(proof, holder => :found(role.caller_id(holder.id), role.number))
    }
  }

  auth.by_hash(request.bearer(), hash => {
    sender = database.state().sender_with_key(codec.hex(hash)) else return :unknown
    :found(Role.business.caller_id(sender), Role.business.number)
  })
}

fn permit(is_allowed: Bool) {
  if not is_allowed {
    fail error.forbidden("Your role can't do this.", code: "not_allowed")
  }
}

pub check Admin { pub caller: SignedIn<Text> }

pub Admin is verbs.Caller<Text> {
  checks = ["admin"]

  fn admit(take by: SignedIn<Text>, _given: (), edit _tx: NoDatabase) -> Admin {
    permit(by.role == Role.admin.number)
    Admin { caller: by }
  }
}

pub check Reviewer { pub caller: SignedIn<Text> }

pub Reviewer is verbs.Caller<Text> {
  checks = ["reviewer"]

  fn admit(take by: SignedIn<Text>, _given: (), edit _tx: NoDatabase) -> Reviewer {
    permit(by.role == Role.reviewer.number)
    Reviewer { caller: by }
  }
}

pub check Gateway {}

pub Gateway is verbs.Caller<Text> {
  checks = ["gateway"]

  fn admit(take by: SignedIn<Text>, _given: (), edit _tx: NoDatabase) -> Gateway {
    permit(by.role == Role.gateway.number)
    Gateway {}
  }
}

data SenderInPath { sender: Text }

spec fn is_business(by: SignedIn<Text>, sender: Str) -> Bool {
  by.role == Role.business.number and by.id == "business:" + sender
}

// Another business's sender gets 404, as if it didn't exist.
fn permit_own_business(by: SignedIn<Text>, sender: Str) {
  permit(by.role == Role.business.number)
  if by.id != Role.business.caller_id(sender) { fail error.not_found() }
}

// The business whose sender is in the path.
pub check Business { pub caller: SignedIn<Text>, pub sender: Text }

pub Business is verbs.Caller<Text> {
  checks = ["own business"]

  fn admit(take by: SignedIn<Text>, given: SenderInPath, edit _tx: NoDatabase) -> Business {
    claim succeeds == is_business(old by, given.sender)
    claim if succeeds { result.sender == given.sender }

    permit_own_business(by, given.sender)
    Business { caller: by, sender: given.sender }
  }
}

// Someone who may see the templates of the sender in the path.
pub check Viewer { pub sender: Text }

pub Viewer is verbs.Caller<Text> {
  checks = ["own business or reviewer"]

  fn admit(take by: SignedIn<Text>, given: SenderInPath, edit _tx: NoDatabase) -> Viewer {
    claim succeeds == ((old by).role == Role.reviewer.number or is_business(old by, given.sender))
    claim if succeeds { result.sender == given.sender }

    if by.role != Role.reviewer.number { permit_own_business(by, given.sender) }
    Viewer { sender: given.sender }
  }
}
