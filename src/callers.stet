// Tells who sent a datagram. A computer is known by its token and by nothing that it says about
// itself, so a faulty one can't vote under a second name.
import server/auth
import server/config
import ./computer { Computer }

// The operator is whoever runs the test.
pub type Caller = computer(Computer) | operator

pub type Callers { tokens: config.Tokens }

spec fn name_of(caller: Caller) -> [u8] {
  match caller {
    :computer(:a) => "a"
    :computer(:b) => "b"
    :computer(:c) => "c"
    :operator => "operator"
  }
}

fn caller_named(name: Str) -> Caller? {
  claim every caller: Caller { (result == caller) == (name == name_of(caller)) }

  if name == "operator" { :operator } else { :computer(try Computer.from_name(name)) }
}

pub fn from_env() -> Callers {
  tokens = config.tokens_from_env("TOKENS")
  if tokens.names().sorted() != ["a", "b", "c", "operator"] {
    fail config.exit_error(2, "TOKENS must name a, b, c and operator, and nobody else")
  }

  Callers { tokens }
}

pub fn Callers.identify(self, token: [u8]) -> Caller? {
  // The caller is whoever TOKENS lists for this token.
  claim before auth.verify_token_text(text, tokens) {
    text.bytes == token and identical(tokens, @tokens)
  }

  claim if result is some(caller) {
    last auth.verify_token_text returned some(verified) and verified.subject == name_of(caller)
  }

  proof = try auth.verify_token_text(try token.utf8(), @tokens)
  caller_named(proof.subject)
}
