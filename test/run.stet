// Tries the built server over real sockets, with its largest requests and many callers.
import exec
import net
import settings
import tasks
import server/listener

fn main() {
  program = Env.get("PROGRAM") else panic("PROGRAM isn't set")
  port = settings.port("PORT") else panic("PORT isn't set")
  command = exec.any_program(program, ["--listen", "127.0.0.1:{port}"])
  :started(server) = exec.start(command, exec.Start { output: :pipe, error: :inherit })
    else panic("the server didn't start")
  if Exec.stream(server, :output)?.next() is none { panic("the server didn't start") }

  // The trials go first, so that they all start from an empty line.
  _ = tasks.map_index(8, _ => run_largest_schedule(port, "TRIAL"))
  run_largest_schedule(port, "LIVE")
  load_from_many_callers(port)
  _ = tasks.map_index(4, _ => run_largest_book(port, "TRIAL"))
  run_largest_book(port, "LIVE")

  if exec.stop(server, :term, 10s) is not :exited(0) { panic("the server didn't stop cleanly") }
}

// Fills the queue, runs whole days at top speed, and reads every report that's kept.
fn run_largest_schedule(port: net.Port, which_line: Str) {
  socket = net.connect("127.0.0.1", port)
  var caller = listener.wrap_outgoing(socket.id(), 60s)
  for (request, expected) in [
    (which_line, "OK"),
    ("SPEED 10", "OK"),
    ("HEAT 220", "OK"),
    ("LOAD 20000 silver", "OK first=1 last=20000"),
    ("LOAD 1 silver", "ERR queue_full"),
    ("RUN 86400", "OK time=86400 good=0 spoiled=14320 left=5680"),
    ("LOAD 14400 silver", "OK first=20001 last=34400"),
    ("FINISH", "OK time=172800 good=0 spoiled=14400 left=5680"),
    ("FINISH", "OK time=206880 good=0 spoiled=5680 left=0"),
    ("RESULTS 14400", "ERR forgotten oldest=14401"),
  ] {
    check(ask(edit caller, request), expected)
  }

  for first in 14_401..=34_400 by 250 {
    check(ask(edit caller, "RESULTS {first}"), "OK lines=250")
    for number in first..first + 250 {
      check(caller.read_line(256).utf8_lossy().cut(' ').0, "panel={number}")
    }
  }
}

fn load_from_many_callers(port: net.Port) {
  replies = tasks.map_index(100, _ => {
    socket = net.connect("127.0.0.1", port)
    var caller = listener.wrap_outgoing(socket.id(), 60s)
    ask(edit caller, "LOAD 1 red")
  })

  for i, reply in replies.sorted() { check(reply, "OK first={34_401 + i} last={34_401 + i}") }
}

// Fills the book, and remakes its last order for two days, so that every search goes to the end.
// The line is still at top speed, and has the 100 panels that many callers loaded.
fn run_largest_book(port: net.Port, which_line: Str) {
  socket = net.connect("127.0.0.1", port)
  var caller = listener.wrap_outgoing(socket.id(), 60s)
  check(ask(edit caller, which_line), "OK")
  names = List.filled_by(250, i => i.zero_pad(20))
  for i, name in names {
    check(ask(edit caller, "ORDER {name} 20000 red 1000000000"), "OK place={i + 1}")
  }

  for name in names {
    check(ask(edit caller, "RESIZE {name} 1"), "OK waiting=1")
    check(ask(edit caller, "RESIZE {name} 20000"), "OK waiting=20000")
  }

  for name in names[1..] { check(ask(edit caller, "CANCEL {name}"), "OK dropped=20000") }
  check(ask(edit caller, "MOVE {names[0]} 250"), "OK place=250")
  check(ask(edit caller, "RUN 86400"), "OK time=293280 good=0 spoiled=14320 left=20000")
  check(ask(edit caller, "FINISH"), "OK time=379680 good=0 spoiled=14400 left=20000")

  // At this speed, a panel is ruined as it leaves the washer.
  check(ask(edit caller, "RESIZE {names[0]} 8"), "ERR count_too_low least=9")
  check(ask(edit caller, "RESIZE {names[0]} 9"), "OK waiting=0")
  check(ask(edit caller, "RESIZE {names[0]} 20000"), "OK waiting=19920")

  terms = "color=red count=20000 due=1000000000"
  canceled = "state=canceled waiting=0 hanging=0 good=0 spoiled=0 gap_hooks=0"
  open = "state=open waiting=19920 hanging=80 good=0 spoiled=28620 gap_hooks=0"
  check(ask(edit caller, "ORDERS"), "OK lines=250")
  for name in names[1..] {
    check(caller.read_line(256).utf8_lossy(), "order={name} {terms} {canceled}")
  }

  check(caller.read_line(256).utf8_lossy(), "order={names[0]} {terms} {open}")
  check(ask(edit caller, "PURGE"), "OK purged=249")
}

fn ask(edit caller: listener.Connection, request: Str) -> Text {
  caller.send("{request}\n")
  caller.read_line(256).utf8_lossy()
}

fn check(reply: Str, expected: Str) {
  if reply != expected { panic("expected `{expected}`, but got `{reply}`") }
}
