// Starts the built broker, asks it a question over a real socket, and stops it.
import exec
import io
import net
import settings
import unix

fn main() {
  program = Env.get("PROGRAM") else panic("PROGRAM isn't set")
  port = settings.port("PORT") else panic("PORT isn't set")
  io.save("tokens", "ci 2 the-token-of-the-feeder\n")
  command = exec.any_program(program, ["--listen", "127.0.0.1:{port}", "--tokens", "tokens"])
  :started(server) = exec.start(command, exec.Start { output: :pipe, error: :inherit })
    else panic("the server didn't start")
  if Exec.stream(server, :output)?.next() is none { panic("the server didn't start") }

  feeder = net.connect("127.0.0.1", port)
  feeder.add("LOGIN the-token-of-the-feeder\n".bytes)
  if (feeder.next() else []).utf8_lossy() != "OK feeder ci\n" { panic("wrong reply") }

  // On Windows, :term is a kill.
  stopped = exec.stop(server, :term, 10s)
  if stopped is not :exited(0) and Process.system() is not :windows {
    panic("the server didn't stop cleanly")
  }
}
