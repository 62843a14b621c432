// What the scripts share: starting the built broker, and talking to it.
import exec
import io
import net
import unix
import server/listener

pub type Client { socket: net.Conn, connection: listener.Connection }

fn token_of(name: Str) -> Text { "a-long-enough-token-for-{name}" }

pub fn Client.new(port: net.Port, name: Str) -> Client {
  socket = net.connect("127.0.0.1", port)
  connection = listener.wrap_outgoing(socket.id(), 120s)
  var client = Client { socket, connection }
  client.send("LOGIN {token_of(name)}")
  if not client.read().ends_with(" {name}") { panic("{name} couldn't sign in") }
  client
}

pub fn Client.send(edit self, lines: Str) {
  @connection.send("{lines}\n")
  @connection.flush()
}

pub fn Client.read(edit self) -> Text { @connection.read_line(1 << 16).utf8_lossy() }

pub fn Client.receive(edit self, expected: Str) {
  line = @read()
  if line != expected { panic("expected {expected}, but got {line}") }
}

// All that a feeder sends for a change. As in the scenes, change 7 has the label "c7".
pub fn change_text(number: Int, lines: [Text]) -> Text {
  "PUBLISH {number} c{number}\n{lines.join("\n")}\nEND"
}

// Returns how long it took to be confirmed.
pub fn Client.publish(edit self, number: Int, lines: [Text]) -> Duration {
  change = change_text(number, lines)
  started = Clock.monotonic()
  @send(change)
  @receive("OK {number}")
  Clock.monotonic() - started
}

// The feeder is called "ci".
pub fn save_tokens(developers: [Text]) {
  accounts = developers.map(name => "{name} 1 {token_of(name)}\n")
  io.save("tokens", "ci 2 {token_of("ci")}\n{accounts.join("")}")
}

pub fn with_broker<E>(
  port: net.Port,
  data: Str,
  limit: Literal,
  scenario: fn() fails E,
  flags: [Text] = [],
) {
  program = Env.get("PROGRAM") else panic("PROGRAM isn't set")
  words: List<Text> = ["--listen", "127.0.0.1:{port}", "--tokens", "tokens", "--data", data]
  memory = exec.EnvVar { name: "STET_MEMORY", value: "{limit}" }
  start = exec.Start { output: :pipe, error: :inherit, settings: [memory] }
  :started(server) = exec.start(exec.any_program(program, words + flags), start)
    else panic("the broker didn't start")
  if Exec.stream(server, :output)?.next() is none { panic("the broker didn't start") }

  scenario()

  // On Windows, :term is a kill.
  stopped = exec.stop(server, :term, 10s)
  if stopped is not :exited(0) and Process.system() is not :windows {
    panic("the broker didn't stop cleanly")
  }
}
