// The code that an operator can require of anyone who signs up.
import error
import settings { Secret }
import sha256
import server/http { Request }

// With no secret, sign-up is open.
pub type JoinCode { secret: Secret? }

pub fn from_settings() -> JoinCode {
  // std/settings takes an empty value for a missing one, which would leave sign-up open.
  if Env.get_hidden("JOIN_CODE") is none { return JoinCode { secret: none } }
  if settings.secret("JOIN_CODE") is some(secret) and is_valid(secret.expose()) {
    return JoinCode { secret }
  }

  fail settings.invalid("JOIN_CODE", "must be 16 to 200 printable ASCII characters, without spaces")
}

fn is_valid(code: Str) -> Bool {
  16 <= code.size <= 200 and code.bytes.all(byte => byte is '!'..='~')
}

// Fails unless this request may sign up.
pub fn JoinCode.admit(self, request: Request) {
  claim if @secret is some(code) {
    succeeds == any Request.header_bytes returned some(sent) { sent == code.expose().bytes }
  } else {
    succeeds
  }

  secret = @secret else return
  if request.header_bytes("join-code") is some(sent)
      and sha256.constant_time_eq(sent, secret.expose()) {
    return
  }

  fail error.forbidden("Signing up needs the right Join-Code header.", code: "bad_join_code")
}
