// Tells who sent a datagram. A computer is known by its token and by nothing that it says about
// itself, so a faulty one can't vote under a second name.
import json
import settings
import server/auth
import server/config
import ./computer { Computer }

// The operator is whoever runs the test.
pub type Caller = computer(Computer) | operator

pub type Callers { tokens: config.Tokens }

spec fn name_of(caller: Caller) -> [u8] {
  match caller {
    :computer(:a) => "a"
    :computer(:b) => "b"
    :computer(:c) => "c"
    :operator => "operator"
  }
}

fn caller_named(name: Str) -> Caller? {
  claim every caller: Caller { (result == caller) == (name == name_of(caller)) }

  if name == "operator" { :operator } else { :computer(try Computer.from_name(name)) }
}

// Half of a datagram, which leaves the rest for the request.
const max_token_size = 512

table Flaw  | complaint: Literal {
  has_space | "has a space"
  too_long  | "is too long: the limit is 512 bytes"
}

fn flaw_in(token: [u8]) -> Flaw? {
  // No other token is turned down.
  claim (result is none) == (token.size <= 512 and not token.has(' '))

  // The server reads 1,024 bytes and takes the token to end at the first space.
  claim every request: List<u8> {
    if result is none and request.size <= 511 {
      spec datagram = token + " " + request
      datagram.size <= 1024 and datagram.cut(' ').0 == token
    }
  }

  if token.has(' ') { :has_space } else if token.size > max_token_size { :too_long } else { none }
}

table possessive(caller: Caller) -> Literal {
  :computer(:a) => "a's"
  :computer(:b) => "b's"
  :computer(:c) => "c's"
  :operator     => "the operator's"
}

data Listing { name: Text, token: Text }

// The library keeps only the tokens' hashes, so this reads the same two forms that it does: a JSON
// object from token to name, and name:token pairs. What can't be read is the library's to refuse.
fn listings_in(bytes: [u8]) -> List<Listing> {
  setting = bytes.utf8() else return []
  if setting.trim().starts_with("\{") {
    names = json.try_decode<Map<Text, Text>>(setting.trim()) else return []
    return names.map((token, name) => Listing { name, token })
  }

  setting.split(',').filter_map(pair => {
    (name, token) = pair.cut(':')
    Listing { name, token: try token }
  })
}

// Fails if a caller couldn't send its token. A name that isn't a caller's is never shown, since it
// may be a token in the wrong place.
fn check_tokens(setting: [u8]) {
  for listing in listings_in(setting) {
    if caller_named(listing.name) is some(owner) and flaw_in(listing.token) is some(flaw) {
      fail config.invalid("TOKENS", "{possessive(owner)} token {flaw.complaint}")
    }
  }
}

pub fn from_env() -> Callers {
  // This comes first, since the library refuses some of the same tokens without saying whose.
  if settings.secret("TOKENS") is some(secret) { check_tokens(secret.expose().exact_bytes()) }

  tokens = config.tokens_from_env("TOKENS")
  if tokens.names().sorted() != ["a", "b", "c", "operator"] {
    fail config.exit_error(2, "TOKENS must name a, b, c and operator, and nobody else")
  }

  Callers { tokens }
}

pub fn Callers.identify(self, token: [u8]) -> Caller? {
  // The caller is whoever TOKENS lists for this token.
  claim before auth.verify_token_text(text, tokens) {
    text.bytes == token and identical(tokens, @tokens)
  }

  claim if result is some(caller) {
    last auth.verify_token_text returned some(verified) and verified.subject == name_of(caller)
  }

  proof = try auth.verify_token_text(try token.utf8(), @tokens)
  caller_named(proof.subject)
}
