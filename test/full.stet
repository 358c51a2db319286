// Fills a server that only has the memory for four callers. A scene can't, since it has no limit.
import exec
import net
import settings
import sockets { Sockets }
import tasks
import server/listener

const addresses: List<net.Host> = ["127.0.0.2", "127.0.0.1"]

fn main() {
  with_server(port => keep_places(port, 4))
  with_server(port => fill(port, 4))
}

fn with_server<E>(work: fn(net.Port) fails E) {
  program = Env.get("PROGRAM") else panic("PROGRAM isn't set")
  port = settings.port("PORT") else panic("PORT isn't set")
  command = exec.any_program(program, ["--listen", "127.0.0.1:{port}"])
  memory = exec.EnvVar { name: "STET_MEMORY", value: "48M" }
  start = exec.Start { output: :pipe, error: :inherit, settings: [memory] }
  :started(server) = exec.start(command, start) else panic("the server didn't start")
  if Exec.stream(server, :output)?.next() is none { panic("the server didn't start") }

  work(port)

  if exec.stop(server, :term, 10s) is not :exited(0) { panic("the server didn't stop cleanly") }
}

// A caller keeps its place even if it hasn't spoken yet, and a new address gets no place beyond
// those that there's memory for.
fn keep_places(port: net.Port, free_places: Int) {
  if free_places == 0 {
    _ = tasks.sleep(6s)  // A listener's own rule is to give a silent caller's place away after 5 s.
    for address in addresses { expect_turned_away(address, port) }
    return
  }

  socket = net.connect("127.0.0.1", port)
  var caller = listener.wrap_outgoing(socket.id(), 60s)

  // allow(may-not-terminate): each call takes one of the free places
  keep_places(port, free_places - 1)
  check(edit caller, "LIVE", "OK")
}

fn expect_turned_away(address: net.Host, port: net.Port) {
  :ok(socket) = Sockets.open(:ipv4) else panic("no socket")
  if Sockets.bind(socket, address, 0) is not :done { panic("can't call from that address") }
  if Sockets.connect(socket, "127.0.0.1", port) is not :connected { panic("can't connect") }
  var caller = listener.wrap_outgoing(socket.id(), 60s)
  check(edit caller, "STATUS", "ERR server_full")
}

// Each caller holds a trial with all of its reports while the later ones connect.
fn fill(port: net.Port, free_places: Int) {
  socket = net.connect("127.0.0.1", port)
  var caller = listener.wrap_outgoing(socket.id(), 60s)
  if free_places == 0 {
    check(edit caller, "STATUS", "ERR server_full")
    _ = caller.read_line(256) catch :closed { return }
    panic("the connection stayed open")
  }

  check(edit caller, "TRIAL", "OK")
  check(edit caller, "SPEED 10", "OK")
  check(edit caller, "LOAD 20000 red", "OK first=1 last=20000")
  check(edit caller, "RUN 86400", "OK time=86400 good=0 spoiled=14320 left=5680")
  check(edit caller, "FINISH", "OK time=120480 good=0 spoiled=5680 left=0")

  // allow(may-not-terminate): each call takes one of the free places
  fill(port, free_places - 1)

  // Turning a caller away didn't cost this one its trial.
  check(edit caller, "LOAD 1 red", "OK first=20001 last=20001")

  if free_places == 1 { remake_for_days(edit caller) }
}

// Beside the other callers' trials, there's room for the shared line to keep an order's reports.
fn remake_for_days(edit caller: listener.Connection) {
  check(edit caller, "LIVE", "OK")
  check(edit caller, "SPEED 10", "OK")
  check(edit caller, "ORDER twenty-letters-in-it 20000 red 0", "OK place=1")
  check(edit caller, "FINISH", "OK time=86400 good=0 spoiled=14320 left=20000")
  for day in 2..=4 {
    check(edit caller, "FINISH", "OK time={day * 86_400} good=0 spoiled=14400 left=20000")
  }
}

fn check(edit caller: listener.Connection, request: Str, expected: Str) {
  caller.send("{request}\n")
  reply = caller.read_line(256).utf8_lossy()
  if reply != expected { panic("expected `{expected}`, but got `{reply}`") }
}
