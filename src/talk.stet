// Handles one connection. A write gets its reply only once it's on disk, and a read sees only
// what's on disk.
import cores
import error
import net
import tasks
import server/listener
import ./access { Accounts, Developer, Feeder }
import ./changes { ChangeNumber }
import ./following { Follower }
import ./memory
import ./notices
import ./paths
import ./protocol { Query, Request }
import ./refusal { Refusal }
import ./replies
import ./saving
import ./state { database }
import ./watches

pub const options: listener.Options = listener.Options {
  files_per_connection: 0,
  read_timeout: 30s,
  shutdown_timeout: 4s,
  // A move that rewrites thousands of long lists of rules takes seconds. If it were stopped, the
  // feeder could never get past that change.
  limits: tasks.Limits { cpu: :per_slice(60s) },
}

pub data Settings { accounts: Accounts, max_log_footprint: Int }

// The feeders' sockets, by which `send_goodbye` knows a feeder whose session is gone.
pub shared port Feeders = Sockets { add, remove }

pub data Sockets { keys: Set<net.ConnKey> = Set() }

pub fn Sockets.add(edit self, key: net.ConnKey) { @keys.add(key) }

pub fn Sockets.remove(edit self, key: net.ConnKey) -> Bool { @keys.swap_remove(key) }

pub fn handle_connection(edit connection: listener.Connection, settings: Settings) {
  connection.mark_idle()  // A shutdown doesn't wait for a connection that is between requests.
  line = connection.read_line(protocol.max_login_size)
  token = protocol.parse_login(line) else return connection.send(Refusal.denied.reply())
  caller = settings.accounts.sign_in(connection.socket, token)
    else return connection.send(Refusal.denied.reply())

  // A repository can be quiet for days. TCP keepalive drops a client that's gone.
  connection.idle_timeout = forever
  match caller {
    :feeder(feeder) => serve_feeder(edit connection, feeder, settings)
    :developer(developer) => serve_developer(edit connection, developer)
  }
}

fn serve_feeder(edit connection: listener.Connection, feeder: Feeder, settings: Settings) {
  Feeders.add(connection.socket.key())
  connection.send("OK feeder {paths.escape(feeder.name)}\n")
  loop {
    connection.mark_idle()
    line = connection.read_line(protocol.max_line_size)
    reply = if protocol.begins_change(line) {
      body = read_change_body(edit connection)
      or_error(() => {
        number = saving.publish(feeder, line, body, settings.max_log_footprint)
        "OK {number}\n"
      })
    } else {
      or_error(() => {
        :query(query) = protocol.parse_request(line) else fail Refusal.forbidden
        answer(query)
      })
    }

    connection.send(reply)
  }
}

fn serve_developer(edit connection: listener.Connection, developer: Developer) {
  connection.send("OK developer {paths.escape(developer.name)}\n")
  var follower: Follower? = none
  loop {
    connection.mark_idle()
    line = if edit follower is some(active) {
      active.push_until_line(edit connection, developer)
    } else {
      connection.read_line(protocol.max_line_size)
    }

    // This closes the connection, so that the change's lines aren't taken for commands.
    if protocol.begins_change(line) { return connection.send(Refusal.forbidden.reply()) }
    connection.send(
      or_error(
        () => respond(edit connection, developer, edit follower, protocol.parse_request(line))
      )
    )
  }
}

fn or_error(make_reply: fn() -> Text fails Refusal | error.Error | listener.EndReason) -> Text {
  make_reply() catch e {
    match e {
      listener.EndReason(reason) => fail reason
      Refusal(why) => why.reply()
      error.Error(failure) => {
        Log.line("can't save: {failure}")
        saving.refusal_for(failure).reply()
      }
    }
  }
}

fn read_change_body(edit connection: listener.Connection) -> List<List<u8>> {
  var lines = List<List<u8>>(), size = 0
  loop {
    line = connection.read_line(protocol.max_line_size)
    if protocol.ends_change(line) { return lines }

    size += line.size
    if lines.size == protocol.max_change_lines or size > protocol.max_change_size {
      fail listener.EndReason.too_long
    }

    // If the runtime stopped the session instead, the feeder would have no time to finish sending.
    if not memory.has_room_to_save(lines.size, size) { fail listener.EndReason.full }
    lines.push(line)
  }
}

fn respond(
  edit connection: listener.Connection,
  developer: Developer,
  edit follower: Follower?,
  request: Request,
) -> Text {
  match request {
    :query(query) => answer(query)
    :list_rules => replies.rule_list(database.state().rules_of(developer.name).value)
    :add_rule(rule) => {
      saving.edit_rules(developer, list => watches.add(edit list, rule))
      "OK\n"
    }
    :drop_rule(rule) => {
      saving.edit_rules(developer, list => watches.drop(edit list, rule))
      "OK\n"
    }
    :show(number) => show(edit connection, developer, number)
    :follow(after) => {
      latest = database.state().latest
      if (after else latest) > latest { fail Refusal.missing }
      follower = Follower(after else latest)
      "OK {latest}\n"
    }
  }
}

fn show(edit connection: listener.Connection, developer: Developer, number: ChangeNumber) -> Text {
  if not 1 <= number <= database.state().latest { fail Refusal.missing }
  delivery = database.state().delivery(developer.name, number) else fail Refusal.expired

  memory.reserve(edit connection, [delivery], :shown)
  cores.compute(
    () => replies.shown(notices.notice_of(delivery, max_listed: protocol.max_change_lines))
  ) else fail listener.EndReason.aborted
}

fn answer(query: Query) -> Text {
  match query {
    :latest => {
      state = database.state()
      change = state.change(state.latest) else return "OK 0\n"
      "OK {change.number} {change.label}\n"
    }
    :owners_of(path) => replies.team_list(database.state().owners.owners_of(path))
    :file_count(folder) => "OK {database.state().inventory.count_in(folder)}\n"
  }
}

// The listener calls this whenever a connection ends, unless handle_connection returned normally.
pub fn send_goodbye(socket: net.Conn, reason: listener.EndReason) {
  was_feeder = Feeders.remove(socket.id().key())
  line = refusal.goodbye(reason, was_feeder) else return
  _ = Net.write(socket, line)
}
