// What the scripts share: starting and stopping the built server, and calling it.
import exec
import net
import settings
import server/listener

// Starts a server, with a limit such as "48M" if it's given one, and stops it after the work.
pub fn with_server<E>(memory: Setting?, work: fn(net.Port) fails E) {
  program = Env.get("PROGRAM") else panic("PROGRAM isn't set")
  port = settings.port("PORT") else panic("PORT isn't set")
  command = exec.any_program(program, ["--listen", "127.0.0.1:{port}"])
  var start = exec.Start { output: :pipe, error: :inherit }
  if memory is some(value) {
    start.settings.push(exec.EnvVar { name: "STET_MEMORY", value })
  }

  :started(server) = exec.start(command, start) else panic("the server didn't start")
  if Exec.stream(server, :output)?.next() is none { panic("the server didn't start") }

  work(port)

  if exec.stop(server, :term, 10s) is not :exited(0) { panic("the server didn't stop cleanly") }
}

// A connection to the server, which stays open until this is dropped.
pub type Caller { socket: net.Conn, connection: listener.Connection }

pub fn Caller.new(take socket: net.Conn) -> Caller {
  connection = listener.wrap_outgoing(socket.id(), 60s)
  Caller { socket, connection }
}

pub fn connect(port: net.Port) -> Caller { Caller(net.connect("127.0.0.1", port)) }

// Sends a request on each line.
pub fn Caller.send(edit self, requests: Str) { @connection.send("{requests}\n") }

pub fn Caller.read_line(edit self) -> Text { @connection.read_line(256).utf8_lossy() }

// Returns the first line of the reply.
pub fn Caller.ask(edit self, request: Str) -> Text {
  @send(request)
  @read_line()
}

pub fn Caller.check(edit self, request: Str, expected: Str) { expect_text(@ask(request), expected) }

pub fn expect_text(text: Str, expected: Str) {
  if text != expected { panic("expected `{expected}`, but got `{text}`") }
}
