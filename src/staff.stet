// Who works at the office. Nothing else can make a Staff, so having one means that a token was
// right.
import json
import net
import settings
import server/auth_throttle
import server/config
import ./rejection { Rejection }

const min_token_size = 16

pub type Role = clerk | reception

pub type Staff { pub readonly name: Text, pub readonly role: Role }

pub type Roster { clerks: config.Tokens, reception: config.Tokens }

pub fn Roster.from_env() -> Roster {
  clerks = read_tokens("CLERKS")
  reception = read_tokens("RECEPTION")
  if clerks.overlaps(reception) {
    fail settings.invalid("RECEPTION", "has a token that is also in CLERKS")
  }

  Roster { clerks, reception }
}

// The library only warns of a short token, and keeps nothing but hashes, so this reads the setting
// again to measure them.
fn read_tokens(setting: Literal) -> config.Tokens {
  tokens = config.tokens_from_env(setting)
  listed = settings.secret(setting) else panic("the library has just read it")
  if token_sizes(listed.expose()).any(size => size < min_token_size) {
    fail settings.invalid(setting, "has a token that is under {min_token_size} bytes")
  }

  tokens
}

// Takes either form that the library accepts: name:token pairs, or JSON from tokens to names.
fn token_sizes(listed: Str) -> List<Int> {
  if json.try_decode<Map<Text, Text>>(listed) is some(names) {
    return names.map((token, _) => token.size)
  }

  listed.split(',').map(pair => pair.cut(':').1?.size else panic("the library accepted the pair"))
}

pub fn Roster.authenticate(self, socket: net.Conn, role: Role, token: Str) -> Staff {
  // A token that's short enough to guess never lets anyone in.
  claim if token.size < 16 { fails }

  if token.size < min_token_size { fail Rejection.auth }
  tokens = match role {
    :clerk => @clerks
    :reception => @reception
  }

  match auth_throttle.verify_token_text(socket, token, tokens) {
    :valid(name) => Staff { name, role }
    :invalid => fail Rejection.auth
    :try_later => fail Rejection.try_later
  }
}
