// Takes as many callers as the server allows, and has them use all the memory that they can. Every
// request has to be answered. A scene can't show this, since it has no limit on memory.
import exec
import net
import settings
import server/listener

const sizes: List<Setting> = ["48M", "64M", "128M"]
const tight_sizes: List<Setting> = ["48M", "60M"]  // the least for four callers, and for five
const seconds_per_book = (250 + 80) * 15           // for 250 panels to be hung and come off

fn main() {
  for memory in sizes {
    with_full_server(memory, (edit callers) => {
      callers[0].fill()
      for edit caller in callers { caller.fill_trial() }
    })

    with_full_server(memory, (edit callers) => {
      callers[0].fill()
      for edit caller in callers[1..] { caller.fill_trial() }
      callers[0].check("LOAD 20000 red", "OK first=20001 last=40000")
      callers[0].check("RUN 86400", "OK time=482400 good=5680 spoiled=0 left=14320")
    })
  }

  // Every caller does its worst, with the first on the shared line or in a trial of its own.
  for memory in tight_sizes {
    for first_in_trial in 0..=1 {
      with_full_server(memory, (edit callers) => {
        callers[0].fill()
        for edit caller in callers[first_in_trial..] { caller.fill_trial() }
        for edit caller in callers { caller.fill_book_and_queue() }
        for edit caller in callers { caller.run_longest_day() }
      })
    }
  }
}

fn with_full_server(memory: Setting, work: fn(edit List<Caller>) fails listener.EndReason) {
  program = Env.get("PROGRAM") else panic("PROGRAM isn't set")
  port = settings.port("PORT") else panic("PORT isn't set")
  command = exec.any_program(program, ["--listen", "127.0.0.1:{port}"])
  limit = exec.EnvVar { name: "STET_MEMORY", value: memory }
  start = exec.Start { output: :pipe, error: :inherit, settings: [limit] }
  :started(server) = exec.start(command, start) else panic("the server didn't start")
  if Exec.stream(server, :output)?.next() is none { panic("the server didn't start") }

  var callers = List<Caller>()
  while join(net.connect("127.0.0.1", port)) is some(caller) { callers.push(caller) }
  if callers.size < 4 { panic("the server only took {callers.size} callers") }
  work(edit callers)
  callers.clear()

  if exec.stop(server, :term, 10s) is not :exited(0) { panic("the server didn't stop cleanly") }
}

// `time` and `panels` are the clock and the last panel's number on its line, once that's filled.
type Caller { socket: net.Conn, connection: listener.Connection, time: Int = 0, panels: Int = 0 }

// Returns none if the server is full.
fn join(take socket: net.Conn) -> Caller? {
  var connection = listener.wrap_outgoing(socket.id(), 60s)
  connection.send("LIVE\n")
  match connection.read_line(256).utf8_lossy() {
    "OK" => Caller { socket, connection }
    "ERR server_full" => none
    else => panic("the server neither took the caller nor refused it")
  }
}

// The shared line has been filled by now.
fn Caller.fill_trial(edit self) {
  @check("TRIAL", "OK")
  @time = 80 * seconds_per_book
  @panels = 20_000
  @fill()
}

// Leaves the caller's line with 20,000 reports that name different orders.
fn Caller.fill(edit self) {
  for round in 1..=80 {
    @fill_book(250 * round)
    @time += seconds_per_book
    @panels += 250
    @check("FINISH", "OK time={@time} good=250 spoiled=0 left=0")
    @check("PURGE", "OK purged=250")
  }
}

fn Caller.fill_book_and_queue(edit self) {
  @fill_book(0)
  @check("LOAD 20000 red", "OK first={@panels + 1} last={@panels + 20_000}")
}

// A run gathers its reports before it keeps them, and this one has the most.
fn Caller.run_longest_day(edit self) {
  @check("SPEED 10", "OK")
  @check("RUN 86400", "OK time={@time + 86_400} good=0 spoiled=14320 left=5930")
}

fn Caller.fill_book(edit self, first_name: Int) {
  orders = List.filled_by(250, i => "ORDER {(first_name + i).zero_pad(20)} 1 red 0\n")
  @connection.send(orders.join(""))
  for place in 1..=250 { @expect_reply("OK place={place}") }
}

fn Caller.check(edit self, request: Str, expected: Str) {
  @connection.send("{request}\n")
  @expect_reply(expected)
}

fn Caller.expect_reply(edit self, expected: Str) {
  reply = @connection.read_line(256).utf8_lossy()
  if reply != expected { panic("expected `{expected}`, but got `{reply}`") }
}
