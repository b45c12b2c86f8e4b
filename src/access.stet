// Who is calling. Staff send tokens from the settings, and a pay point sends the one it was issued.
import codec
import error
import server/auth
import server/config
import server/http
import server/verbs
import ./state { database }

pub const pay_point_role = 0
pub const officer_role = 1
pub const supervisor_role = 2

// A supervisor may also do all that an officer may.
pub type Officer = verbs.HasRole<Text, officer_role>
pub type Supervisor = verbs.HasRole<Text, supervisor_role>

// A pay point, whose id is `caller.id`. Staff can't act as one.
pub check AtPayPoint { pub caller: http.SignedIn<Text> }

pub AtPayPoint is verbs.Caller<Text> {
  checks = ["pay point"]
  fn admit(take by: http.SignedIn<Text>, _given: (), edit _tx: verbs.NoDatabase) -> AtPayPoint {
    if by.role != pay_point_role { fail error.forbidden("only a pay point may do this") }
    AtPayPoint { caller: by }
  }
}

pub type StaffTokens { officers: config.Tokens, supervisors: config.Tokens }

pub fn StaffTokens.from_settings() -> StaffTokens {
  StaffTokens {
    officers: config.tokens_from_env("OFFICER_TOKENS"),
    supervisors: config.tokens_from_env("SUPERVISOR_TOKENS"),
  }
}

// Staff ids have a prefix, so that none can be a pay point's.
pub fn sign_in(staff: StaffTokens, request: http.SignInRequest) -> auth.SignIn<Text> {
  if auth.verify_token(request.bearer(), staff.officers) is some(proof) {
    return auth.by_proof_lookup(proof, found => :found("officer:{found.subject}", officer_role))
  }

  if auth.verify_token(request.bearer(), staff.supervisors) is some(proof) {
    return auth.by_proof_lookup(
      proof,
      found => :found("supervisor:{found.subject}", supervisor_role),
    )
  }

  auth.by_hash(request.bearer(), hash => {
    (id, _) = database.state().pay_points.find(it => it.token, codec.hex(hash)) else return :unknown
    :found(id, pay_point_role)
  })
}
