// Takes as many callers as the server allows, and has them use all the memory that they can. Every
// request has to be answered. A scene can't show this, since it has no limit on memory.
import net
import server/listener
import ./harness { Caller, connect, expect_text, with_server }

const sizes: List<Setting> = ["48M", "64M", "128M"]
const tight_sizes: List<Setting> = ["48M", "60M"]  // the least for four callers, and for five
const seconds_per_book = (250 + 80) * 15           // for 250 panels to be hung and come off

fn main() {
  for memory in sizes {
    with_full_server(memory, (edit planners) => {
      for edit planner in planners { planner.fill_trial() }
    })

    with_full_server(memory, (edit planners) => {
      for edit planner in planners[1..] { planner.fill_trial() }
      planners[0].caller.check("LOAD 20000 red", "OK first=20001 last=40000")
      planners[0].caller.check("RUN 86400", "OK time=482400 good=5680 spoiled=0 left=14320")
    })
  }

  with_full_server("48M", (edit planners) => {
    for edit planner in planners[1..] { planner.fill_trial() }
    planners[0].remake_for_days()
  })

  // Every caller does its worst, with the first in a trial of its own or on the shared line.
  for memory in tight_sizes {
    for is_first_in_trial in [true, false] {
      with_full_server(memory, (edit planners) => {
        if is_first_in_trial { planners[0].fill_trial() }
        for edit planner in planners[1..] { planner.fill_trial() }
        for edit planner in planners { planner.fill_book_and_queue() }
        for edit planner in planners { planner.run_longest_day() }
      })
    }
  }
}

// Before the work, every place is taken, and the first caller has filled the shared line's reports.
fn with_full_server(memory: Setting, work: fn(edit List<Planner>) fails listener.EndReason) {
  with_server(memory, port => {
    var planners = List<Planner>()
    while join(port) is some(planner) { planners.push(planner) }
    if planners.size < 4 { panic("the server only took {planners.size} callers") }
    planners[0].fill_reports()
    work(edit planners)
  })
}

// A caller, with the clock and the last panel's number on its line, once that's been filled.
type Planner { caller: Caller, time: Int = 0, panels: Int = 0 }

// Returns none if the server is full.
fn join(port: net.Port) -> Planner? {
  var caller = connect(port)
  match caller.ask("LIVE") {
    "OK" => Planner { caller }
    "ERR server_full" => none
    else => panic("the server neither took the caller nor refused it")
  }
}

// A trial starts with the filled shared line's clock and numbers, but none of its reports.
fn Planner.fill_trial(edit self) {
  @caller.check("TRIAL", "OK")
  @time = 80 * seconds_per_book
  @panels = 20_000
  @fill_reports()
}

// Leaves the caller's line with 20,000 reports that name different orders.
fn Planner.fill_reports(edit self) {
  for round in 1..=80 {
    @fill_book(250 * round)
    @time += seconds_per_book
    @panels += 250
    @caller.check("FINISH", "OK time={@time} good=250 spoiled=0 left=0")
    @caller.check("PURGE", "OK purged=250")
  }
}

fn Planner.fill_book_and_queue(edit self) {
  @fill_book(0)
  @caller.check("LOAD 20000 red", "OK first={@panels + 1} last={@panels + 20_000}")
}

fn Planner.fill_book(edit self, first_name: Int) {
  for i in 0..250 {
    @caller.send("ORDER {(first_name + i).zero_pad(20)} 1 red 0")
  }

  for place in 1..=250 { expect_text(@caller.read_line(), "OK place={place}") }
}

// A run gathers its reports before it keeps them, and this one has the most.
fn Planner.run_longest_day(edit self) {
  @caller.check("SPEED 10", "OK")
  @caller.check("RUN 86400", "OK time={@time + 86_400} good=0 spoiled=14320 left=5930")
}

// Each day's reports name an order, and push out as many earlier ones.
fn Planner.remake_for_days(edit self) {
  @caller.check("SPEED 10", "OK")
  @caller.check("ORDER twenty-letters-in-it 20000 red 0", "OK place=1")
  for spoiled in [14_320, 14_400, 14_400, 14_400] {
    @time += 86_400
    @caller.check("FINISH", "OK time={@time} good=0 spoiled={spoiled} left=20000")
  }
}
