// Asks a new connection for a name and a password. A name that nobody has is signed up.
import error
import server/account
import server/credentials
import server/listener
import server/rate
import server/rules
import ./state { database, Diver, max_divers }
import ./world

pub const max_line_size = 256

const sign_ups = rate.Rate { name: "sign-ups", n: 200, per: 24h }
const try_later = "The dive log can't be signed just now. Try again later."

data TurnedAway { message: Text }

// Returns the diver's name, or none if the client was turned away and told why.
pub fn identify(edit connection: listener.Connection) -> Text? {
  ask_who(edit connection) catch TurnedAway(refusal) {
    connection.send("{refusal.message}\n")
    return none
  }
}

fn ask_who(edit connection: listener.Connection) -> Text {
  name = parse_name(ask(edit connection, "What name do you dive under?")) else fail TurnedAway {
    message: "A name is 2 to 16 letters or digits, and starts with a letter.",
  }

  if database.state().divers.has(name) {
    log_in(edit connection, name)
  } else {
    sign_up(edit connection, name)
  }

  name
}

fn ask(edit connection: listener.Connection, question: Str) -> List<u8> {
  connection.send("{question}\n")
  connection.mark_idle()
  connection.read_line(max_line_size)
}

// Names are capitalized, so that each has one spelling.
fn parse_name(line: [u8]) -> Text? {
  name = try line.trim().utf8()
  if not (2 <= name.size <= 16 and name[0].is_letter()) { return none }
  if not name.bytes.all(byte => byte.is_letter() or byte.is_digit()) { return none }
  name[..1].upper_ascii() + name[1..].lower_ascii()
}

expect parse_name(" aNN2 ") == "Ann2"
expect parse_name(each("", "a", "2b", "ann lee", "zoë", "abcdefghijklmnopq")) is none

fn log_in(edit connection: listener.Connection, name: Str) {
  password = credentials.wrap_password(name, ask(edit connection, "Your password, {name}?"))
  outcome = account.authenticate_conn(connection.socket, password, claimed => {
    diver = try database.state().divers.get(claimed)
    (claimed, diver.password_hash, 0)
  })

  match outcome {
    :known(_) => {}
    :down | :failed(_) => fail TurnedAway { message: try_later }
    :unknown | :bad | :expired | :bad_with_reason(_) => {
      fail TurnedAway { message: "That isn't {name}'s password." }
    }
  }
}

fn sign_up(edit connection: listener.Connection, name: Str) {
  line = ask(edit connection, "You're new here. Choose a password that you use nowhere else.")
  password = line.utf8() else fail TurnedAway { message: "A password has to be UTF-8 text." }
  if not rate.spend(sign_ups, "{connection.source()}", 1) { fail TurnedAway { message: try_later } }

  register(name, password) catch error.Error(failure) {
    if failure.status == 400 {
      fail TurnedAway {
        message: "A password needs 8 characters or more, and can't be a common one.",
      }
    }

    Log.line("can't sign a diver up: {failure}")
    fail TurnedAway { message: try_later }
  }
}

fn register(name: Str, password: Str) {
  password_hash = account.check_and_hash(password, account.PasswordRules {})
  database.change(rules.no_caller(), (state, _) => {
    // Cord is marked with its diver's name, so the first explorer's is taken too.
    if state.divers.has(name) or world.is_first_explorer(name) {
      fail TurnedAway { message: "Someone has just taken that name." }
    }

    if state.divers.size() >= max_divers { fail TurnedAway { message: "The dive log is full." } }
    state.divers.insert(name, Diver { password_hash })
  })
}
