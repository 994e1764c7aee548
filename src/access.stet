// Who may call the service. Every caller sends a bearer token.
import server/auth
import server/config
import server/http

pub const technician_role = 1

pub type Technician = http.Staff<Text>

pub type Tokens { technicians: config.Tokens }

pub fn tokens_from_env() -> Tokens {
  Tokens { technicians: config.tokens_from_env("TECHNICIAN_TOKENS") }
}

pub fn sign_in(tokens: Tokens, request: http.SignInRequest) -> auth.SignIn<Text> {
  auth.by_proof(auth.verify_token(request.bearer(), tokens.technicians), technician_role)
}
