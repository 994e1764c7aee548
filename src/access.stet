// Who may call the service. Every caller sends a bearer token. A device may only check in, and a
// technician may do everything else.
import server/auth
import server/config
import server/http

pub const device_role = 0
pub const technician_role = 1

pub type Technician = http.Staff<Text>

pub type Tokens { technicians: config.Tokens, devices: config.Tokens }

pub fn tokens_from_env() -> Tokens {
  Tokens {
    technicians: config.tokens_from_env("TECHNICIAN_TOKENS"),
    devices: config.tokens_from_env("DEVICE_TOKENS"),
  }
}

// A token that's in both lists gets the lesser role.
pub fn sign_in(tokens: Tokens, request: http.SignInRequest) -> auth.SignIn<Text> {
  if auth.verify_token(request.bearer(), tokens.devices) is some(proof) {
    return auth.by_proof(proof, device_role)
  }

  auth.by_proof(auth.verify_token(request.bearer(), tokens.technicians), technician_role)
}
