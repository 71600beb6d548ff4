// Decides who a connection belongs to, from its first line.
import net
import settings
import server/auth
import server/auth_throttle
import server/config
import ./protocol
import ./reply { Refusal }
import ./show { Name }

pub type Tokens { captains: config.Tokens, cast: config.Tokens }

pub fn read_tokens() -> Tokens {
  captains = config.tokens_from_env("CAPTAIN_TOKENS")
  cast = if settings.has("CAST_TOKENS") {
    config.tokens_from_env("CAST_TOKENS")
  } else {
    config.empty_tokens()
  }

  if cast.overlaps(captains) {
    fail config.exit_error(2, "CAST_TOKENS has a captain's token")
  }

  if cast.names().any(name => Name.of(name) is none) {
    fail config.exit_error(2, "each name in CAST_TOKENS has to be a performer's, in lower case")
  }

  Tokens { captains, cast }
}

pub type Caller = captain(Text) | performer(Name)

pub fn identify(socket: net.Conn, line: [u8], tokens: Tokens) -> Caller {
  claim if succeeds {
    match result {
      :captain(name) => has_shown_token(line, tokens.captains, name)
      :performer(name) => has_shown_token(line, tokens.cast, name)
    }
  }

  token = protocol.parse_login(line) else fail Refusal(:denied, "begin with LOGIN token")

  // A miss in `owner` counts against the client's address, so this picks the one list to ask.
  if auth.verify_token_text(token, tokens.captains) is not none {
    :captain(owner(socket, token, tokens.captains))
  } else {
    :performer(Name(owner(socket, token, tokens.cast)))
  }
}

// The library found the line's token in this list, under this name.
spec fn has_shown_token(line: [u8], list: config.Tokens, name: Str) -> Bool {
  any auth_throttle.verify_token_text(_, token, searched) returned :valid(found) {
    protocol.parse_login(line) == token and identical(searched, list) and found == name
  }
}

fn owner(socket: net.Conn, token: Str, tokens: config.Tokens) -> Text {
  match auth_throttle.verify_token_text(socket, token, tokens) {
    :valid(name) => name
    :invalid => fail Refusal(:denied, "that token is wrong")
    :try_later => fail Refusal(:denied, "there have been too many wrong tokens, so try later")
  }
}
