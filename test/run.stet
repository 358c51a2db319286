// Tries the built server over real sockets, with its largest requests and many callers.
import net
import tasks
import ./harness { connect, expect_text, with_server }

fn main() {
  with_server(memory: none, port => {
    // The trials go first, so that they all start from an empty line.
    _ = tasks.map_index(8, _ => run_largest_schedule(port, "TRIAL"))
    run_largest_schedule(port, "LIVE")
    load_from_many_callers(port)
    _ = tasks.map_index(4, _ => run_largest_book(port, "TRIAL"))
    run_largest_book(port, "LIVE")
  })
}

// Fills the queue, runs whole days at top speed, and reads every report that's kept.
fn run_largest_schedule(port: net.Port, which_line: Str) {
  var caller = connect(port)
  caller.check(which_line, "OK")
  caller.check("SPEED 10", "OK")
  caller.check("HEAT 220", "OK")
  caller.check("LOAD 20000 silver", "OK first=1 last=20000")
  caller.check("LOAD 1 silver", "ERR queue_full")
  caller.check("RUN 86400", "OK time=86400 good=0 spoiled=14320 left=5680")
  caller.check("LOAD 14400 silver", "OK first=20001 last=34400")
  caller.check("FINISH", "OK time=172800 good=0 spoiled=14400 left=5680")
  caller.check("FINISH", "OK time=206880 good=0 spoiled=5680 left=0")
  caller.check("RESULTS 14400", "ERR forgotten oldest=14401")

  for first in 14_401..=34_400 by 250 {
    caller.check("RESULTS {first}", "OK lines=250")
    for number in first..first + 250 {
      expect_text(caller.read_line().cut(' ').0, "panel={number}")
    }
  }
}

fn load_from_many_callers(port: net.Port) {
  replies = tasks.map_index(100, _ => {
    var caller = connect(port)
    caller.ask("LOAD 1 red")
  })

  for i, reply in replies.sorted() {
    expect_text(reply, "OK first={34_401 + i} last={34_401 + i}")
  }
}

// Fills the book, and remakes its last order for two days, so that every search goes to the end.
// The line is still at top speed, and has the 100 panels that many callers loaded.
fn run_largest_book(port: net.Port, which_line: Str) {
  var caller = connect(port)
  caller.check(which_line, "OK")
  names = List.filled_by(250, i => i.zero_pad(20))
  for i, name in names {
    caller.check("ORDER {name} 20000 red 1000000000", "OK place={i + 1}")
  }

  for name in names {
    caller.check("RESIZE {name} 1", "OK waiting=1")
    caller.check("RESIZE {name} 20000", "OK waiting=20000")
  }

  for name in names[1..] { caller.check("CANCEL {name}", "OK dropped=20000") }
  caller.check("MOVE {names[0]} 250", "OK place=250")
  caller.check("RUN 86400", "OK time=293280 good=0 spoiled=14320 left=20000")
  caller.check("FINISH", "OK time=379680 good=0 spoiled=14400 left=20000")

  // At this speed, a panel is ruined as it leaves the washer.
  caller.check("RESIZE {names[0]} 8", "ERR count_too_low least=9")
  caller.check("RESIZE {names[0]} 9", "OK waiting=0")
  caller.check("RESIZE {names[0]} 20000", "OK waiting=19920")

  terms = "color=red count=20000 due=1000000000"
  canceled = "state=canceled waiting=0 hanging=0 good=0 spoiled=0 gap_hooks=0"
  open = "state=open waiting=19920 hanging=80 good=0 spoiled=28620 gap_hooks=0"
  caller.check("ORDERS", "OK lines=250")
  for name in names[1..] {
    expect_text(caller.read_line(), "order={name} {terms} {canceled}")
  }

  expect_text(caller.read_line(), "order={names[0]} {terms} {open}")
  caller.check("PURGE", "OK purged=249")
}
