// Who is calling, and what they may do. A handler's first parameter is one of the callers here.
import codec
import error
import keys
import settings
import server/auth
import server/http { SignedIn }
import server/verbs { NoDatabase }
import ./state { database, Grant }

pub const operator_role = 1
const key_role = 0

// The airport's own staff, who may do everything.
pub type Operator = http.Staff<Text>

pub fn operator_token() -> keys.Key {
  token = Keys.get("OPERATOR_TOKEN") else fail settings.invalid("OPERATOR_TOKEN", "is required")
  if not keys.has_min_size(token, 16) {
    fail settings.invalid("OPERATOR_TOKEN", "must have at least 16 bytes")
  }

  token
}

// Anyone but the operator is known by the id of their key.
pub fn sign_in(request: http.SignInRequest, token: keys.Key) -> auth.SignIn<Text> {
  proof = auth.verify_key("OPERATOR_TOKEN", request.bearer(), token) catch e {
    return auth.key_unavailable(e)
  }

  if proof is not none { return auth.by_proof(proof, operator_role) }
  auth.by_hash(request.bearer(), hash => {
    (id, _) = database.state().keys.find(it => it.hash, codec.hex(hash)) else return :unknown
    :found(id, key_role)
  })
}

fn permit(caller: SignedIn<Text>, needed: Grant) {
  if caller.role >= operator_role { return }
  if database.state().keys.get(caller.id)?.grant != needed {
    fail error.forbidden(code: "not_allowed")
  }
}

data InAirline { airline: Text }

// Someone who may read about the airline in the path.
pub check Manager { pub readonly airline: Text }

pub Manager is verbs.Caller<Text> {
  checks = ["manager"]
  may_write = false
  fn admit(take by: SignedIn<Text>, given: InAirline, edit _tx: NoDatabase) -> Manager {
    permit(by, :manager(given.airline))
    _ = error.found(database.state().airlines.get(given.airline))
    Manager { airline: given.airline }
  }
}

data InLot { lot: Text }

// Something that may report the entries and exits of the lot in the path.
pub check Gate { pub readonly by: SignedIn<Text>, pub readonly lot: Text }

pub Gate is verbs.Caller<Text> {
  checks = ["gate"]
  fn admit(take by: SignedIn<Text>, given: InLot, edit _tx: NoDatabase) -> Gate {
    permit(by, :gate(given.lot))
    _ = error.found(database.state().lots.get(given.lot))
    Gate { by, lot: given.lot }
  }
}

// Someone who may check the lot in the path.
pub check Attendant { pub readonly by: SignedIn<Text>, pub readonly lot: Text }

pub Attendant is verbs.Caller<Text> {
  checks = ["attendant"]
  fn admit(take by: SignedIn<Text>, given: InLot, edit _tx: NoDatabase) -> Attendant {
    permit(by, :attendant(given.lot))
    _ = error.found(database.state().lots.get(given.lot))
    Attendant { by, lot: given.lot }
  }
}
