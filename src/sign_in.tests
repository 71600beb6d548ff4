// The library doesn't limit wrong tokens from this machine, so these clients have a public address.
import fake_net
import random
import system { FakeEnv }

with fake_net.Network = fake_net.new_fake_network(fake_net.no_faults),
  Net = fake_net.FakeNet {},
  Env = FakeEnv.new()

fn short_tokens() -> Tokens {
  Env.vars["CAPTAIN_TOKENS"] = "kim:for-kim"
  Env.vars["CAST_TOKENS"] = "sam:for-sam"
  read_tokens()
}

// Returns who signed in, or why they were refused.
fn log_in(token: Str, tokens: Tokens) -> Text {
  :ok(door) = Net.listen("127.0.0.1", 7400) else panic("can't listen")
  fake_net.at("93.184.216.34")
  :ok(_client) = Net.connect("127.0.0.1", 7400) else panic("can't connect")
  :ok(socket) = Net.accept(door) else panic("can't accept")
  caller = identify(socket, "LOGIN {token}", tokens) catch refusal { return refusal.detail }
  match caller {
    :captain(name) => "captain {name}"
    :performer(name) => "performer {name}"
  }
}

test "a whole company can sign in from the theater's one address, and then their captain" {
  tokens = short_tokens()
  for _ in 0..100 { expect log_in("for-sam", tokens) == "performer sam" }
  expect log_in("for-kim", tokens) == "captain kim"
}

test "an address is locked out by its 30th wrong token, whoever else signs in from it" (seed: u32) {
  tokens = short_tokens()
  var rng = random.new(seed), wrong = 0
  while wrong < 30 {
    match rng.below(3) {
      0 => expect log_in("for-kim", tokens) == "captain kim"
      1 => expect log_in("for-sam", tokens) == "performer sam"
      else => {
        expect log_in("guess", tokens) == "that token is wrong"
        wrong += 1
      }
    }
  }

  for token in ["for-kim", "for-sam", "guess"] {
    expect log_in(token, tokens) == "there have been too many wrong tokens, so try later"
  }
}

test "other people's guesses don't lock out a token of 16 bytes" {
  Env.vars["CAPTAIN_TOKENS"] = "kim:0123456789ab-kim"
  Env.vars["CAST_TOKENS"] = "sam:0123456789ab-sam"
  tokens = read_tokens()
  for _ in 0..100 { _ = log_in("guess", tokens) }
  expect log_in("0123456789ab-kim", tokens) == "captain kim"
  expect log_in("0123456789ab-sam", tokens) == "performer sam"
}
