// Who may connect, and what each role may ask for.
import net
import server/auth_throttle
import server/config
import ./protocol { Request }

pub type Role = clerk | reviewer

// Only signing in makes a User.
pub type User { pub readonly role: Role, pub readonly name: Text }

pub type Directory { clerks: config.Tokens, reviewers: config.Tokens }

pub fn Directory.from_environment() -> Directory {
  Directory {
    clerks: config.tokens_from_env("CLERK_TOKENS"),
    reviewers: config.tokens_from_env("REVIEWER_TOKENS"),
  }
}

// Checks a connection's first line, which is `AUTH role token`.
pub fn Directory.sign_in(self, socket: net.Conn, line: Str) -> User? {
  [verb, role_name, token] = line.words().list() else return none
  if verb.upper_ascii() != "AUTH" { return none }

  role = try Role.from_name(role_name.lower_ascii())
  tokens = match role {
    :clerk => @clerks
    :reviewer => @reviewers
  }

  :valid(name) = auth_throttle.verify_token_text(socket, token, tokens) else return none
  User { role, name }
}

pub fn User.may_send(self, request: Request) -> Bool {
  match request {
    :check(_) | :follow_reviews => true
    :publish(_, _) | :correct(_, _) | :locate(_, _) | :dismiss(_) => @role is :clerk
    :watch(_, _) | :unwatch(_) | :parcels | :pending | :acknowledge(_) => @role is :reviewer
  }
}
