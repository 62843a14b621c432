// Who a client is. Only this module can make a Feeder or a Developer, so a function that takes one
// can't be reached without that kind of token.
import net
import server/auth_throttle
import server/config

// The roles, as the file of tokens gives them.
const developer_role = 1
const feeder_role = 2

pub check Feeder { pub name: Text }
pub check Developer { pub name: Text }
pub type Caller = feeder(Feeder) | developer(Developer)

pub type Accounts { tokens: config.Tokens, feeders: Set<Text> }

// The library tells us only the name that a token belongs to, so each name must have one role.
pub fn read_accounts(file: Path) -> Accounts {
  tokens = config.tokens_from_file(file)
  feeders = Set.of(tokens.names_with(feeder_role))
  developers = Set.of(tokens.names_with(developer_role))
  if tokens.names().any(name => feeders.has(name) == developers.has(name)) {
    fail config.exit_error(2, "each name needs one role: 1 for a developer, or 2 for a feeder")
  }

  Accounts { tokens, feeders }
}

pub fn Accounts.sign_in(self, socket: net.Conn, token: Str) -> Caller? {
  :valid(name) = auth_throttle.verify_token_text(socket, token, @tokens) else return none
  if @feeders.has(name) { :feeder(Feeder { name }) } else { :developer(Developer { name }) }
}
