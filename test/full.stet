// Checks who gets a place on a server that only has the memory for four callers. A scene can't,
// since it has no limit on memory. memory.stet checks that they can all use their share of it.
import net
import sockets { Sockets }
import tasks
import ./harness { Caller, connect, with_server }

const memory: Setting = "48M"
const places = 4
const addresses: List<net.Host> = ["127.0.0.2", "127.0.0.1"]

fn main() {
  with_server(memory, port => keep_silent_callers(port))
  with_server(memory, port => keep_trials(port))
}

// A caller keeps its place even if it hasn't spoken yet, and a new address gets no place beyond
// those that there's memory for.
fn keep_silent_callers(port: net.Port) {
  var callers = List.filled_by(places, _ => connect(port))
  _ = tasks.sleep(6s)  // A listener's own rule is to give a silent caller's place away after 5 s.
  for address in addresses { expect_turned_away(address, port) }
  for edit caller in callers { caller.check("LIVE", "OK") }
}

// Turning a caller away doesn't cost the others their trials.
fn keep_trials(port: net.Port) {
  var callers = List<Caller>()
  for _ in 0..places {
    var caller = connect(port)
    caller.check("TRIAL", "OK")
    caller.check("SPEED 10", "OK")
    caller.check("LOAD 20000 red", "OK first=1 last=20000")
    caller.check("RUN 86400", "OK time=86400 good=0 spoiled=14320 left=5680")
    caller.check("FINISH", "OK time=120480 good=0 spoiled=5680 left=0")
    callers.push(caller)
  }

  expect_turned_away("127.0.0.1", port)
  for edit caller in callers { caller.check("LOAD 1 red", "OK first=20001 last=20001") }
}

fn expect_turned_away(address: net.Host, port: net.Port) {
  :ok(socket) = Sockets.open(:ipv4) else panic("no socket")
  if Sockets.bind(socket, address, 0) is not :done { panic("can't call from that address") }
  if Sockets.connect(socket, "127.0.0.1", port) is not :connected { panic("can't connect") }
  var caller = Caller(socket)
  caller.check("STATUS", "ERR server_full")
  _ = caller.read_line() catch :closed { return }
  panic("the connection stayed open")
}
