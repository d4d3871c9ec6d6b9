// Who the instructor is: whoever sends INSTRUCTOR_KEY as their bearer token.
import keys { Key, Keys }
import settings
import server/auth
import server/http

// Every player's role is 0.
pub const role = 1

const min_key_length = 16

// Only routes with these options take the key. A player's token gets as far as a 403.
pub const routes = http.Options { caller_kinds: ["instructor", "_"] }

pub data Access { key: Key? }

// `Keys.get` would only tell the key's size in bytes, and the limit is on its characters.
pub fn access_from_env() -> Access {
  secret = settings.secret("INSTRUCTOR_KEY") else return Access { key: none }
  key = secret.expose().trim()  // as a bearer token is
  if key.char_count() < min_key_length {
    fail settings.invalid("INSTRUCTOR_KEY", "it needs at least {min_key_length} characters")
  }

  Access { key: Keys.from_bytes(key) }
}

// Returns none if the caller isn't the instructor.
pub fn Access.sign_in(self, request: http.SignInRequest) -> auth.SignIn<Text>? {
  proof = auth.verify_key("INSTRUCTOR_KEY", request.bearer(), try @key) catch e {
    return auth.key_unavailable(e)
  }

  if proof is none { return none }
  auth.restrict_to_routes_of_kind("instructor", auth.by_proof(proof, role))
}
