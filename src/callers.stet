// Tells who sent a datagram. A computer is known by its token and by nothing that it says about
// itself, so a faulty one can't vote under a second name.
import server/auth
import server/config
import ./computer { Computer }

// The operator is whoever runs the test.
pub type Caller = computer(Computer) | operator

pub type Callers { tokens: config.Tokens }

fn caller_named(name: Str) -> Caller? {
  if name == "operator" { :operator } else { :computer(try Computer.from_name(name)) }
}

pub fn from_env() -> Callers {
  tokens = config.tokens_from_env("TOKENS")
  if tokens.names().sorted() != ["a", "b", "c", "operator"] {
    fail config.exit_error(2, "TOKENS must name a, b, c and operator, and nobody else")
  }

  Callers { tokens }
}

pub fn Callers.identify(self, token: [u8]) -> Caller? {
  proof = try auth.verify_token_text(try token.utf8(), @tokens)
  caller_named(proof.subject)
}
