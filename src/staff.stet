// Who works at the office. Nothing else can make a Staff, so having one means that a token was
// right.
import net
import settings
import server/auth_throttle
import server/config
import ./rejection { Rejection }

pub type Role = clerk | reception

pub type Staff { pub readonly name: Text, pub readonly role: Role }

pub type Roster { clerks: config.Tokens, reception: config.Tokens }

pub fn Roster.from_env() -> Roster {
  clerks = config.tokens_from_env("CLERKS")
  reception = config.tokens_from_env("RECEPTION")
  if clerks.overlaps(reception) {
    fail settings.invalid("RECEPTION", "has a token that is also in CLERKS")
  }

  Roster { clerks, reception }
}

pub fn Roster.authenticate(self, socket: net.Conn, role: Role, token: Str) -> Staff {
  // A token that's short enough to guess never lets anyone in.
  claim if token.size < 16 { fails }

  tokens = match role {
    :clerk => @clerks
    :reception => @reception
  }

  match auth_throttle.verify_token_text(socket, token, tokens) {
    :valid(name) => Staff { name, role }
    :invalid => fail Rejection.auth
    :try_later => fail Rejection.try_later
  }
}
