// Who is calling, and what they may do.
import keys
import settings
import server/auth
import server/http

pub const operator_role = 1

// The airport's own staff, who may do everything.
pub type Operator = http.Staff<Text>

pub fn operator_token() -> keys.Key {
  token = Keys.get("OPERATOR_TOKEN") else fail settings.invalid("OPERATOR_TOKEN", "is required")
  if not keys.has_min_size(token, 16) {
    fail settings.invalid("OPERATOR_TOKEN", "must have at least 16 bytes")
  }

  token
}

pub fn sign_in(request: http.SignInRequest, token: keys.Key) -> auth.SignIn<Text> {
  proof = auth.verify_key("OPERATOR_TOKEN", request.bearer(), token) catch e {
    return auth.key_unavailable(e)
  }

  auth.by_proof(proof, operator_role)
}
