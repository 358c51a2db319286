// How each command has to turn out, for the claims in commands.stet. `was` is the line before the
// command, and `line` is the line after it. None of this runs, and README.md's numbers are written
// out again, so that a slip in the code's is caught.
import ./line { Line, Report }
import ./protocol { Command }
import ./refusal { Refusal }
import ./results { count_spoiled }

// Why a command has to be refused, if it does.
pub spec fn refusal_for(command: Command, was: Line) -> Refusal? {
  match command {
    :load(count, _) => if was.queue.size + count > 20_000 { :queue_full } else { none }
    :finish => if was.is_stopped { :chain_stopped } else { none }
    :order(terms) if was.book.named(terms.name.value) is not none => :name_taken
    :order(_) => if was.book.orders.size == 250 { :book_full } else { none }
    :move(name, _) => if was.book.named(name) is none { :no_such_order } else { none }
    :resize(name, count) => was.resize_refusal(name, count)
    :cancel(name) => {
      order = was.book.named(name) else return :no_such_order
      if order.state is :open { none } else { :order_closed }
    }
    :speed(_) | :heat(_) | :stop | :start | :run(_) | :purge => none
  }
}

// Whether a command has done its own job, and nothing else.
pub spec fn has_done_its_job(command: Command, was: Line, line: Line) -> Bool {
  book = line.book
  is_rest_unchanged = line.has_only_changed_book_since(was)
  match command {
    :load(count, color) => line.has_only_loaded_since(was, List.filled(count, color))
    :speed(speed) => identical(line, was.with_speed(speed))
    :heat(target) => identical(line, was.with_heat(target))
    :stop => identical(line, was.with_stopped(true))
    :start => identical(line, was.with_stopped(false))
    :run(seconds) => line.has_only_run_since(was) and line.clock == was.clock + seconds
    :finish => line.has_only_run_since(was) and line.clock == finishing_time(was, line)
    :order(terms) =>
      is_rest_unchanged and book.has_only_added_since(was.book, terms, was.chain.moves)
    :move(name, place) => is_rest_unchanged and book.has_only_moved_since(was.book, name, place)
    :resize(name, count) => is_rest_unchanged and book.has_only_resized_since(was.book, name, count)
    :cancel(name) => is_rest_unchanged and book.has_only_canceled_since(was.book, name)
    :purge => is_rest_unchanged and book.has_only_purged_since(was.book)
  }
}

// FINISH ends as the last panel comes off, or after a day if some are still left.
spec fn finishing_time(was: Line, line: Line) -> Int {
  if line.panels_left() != 0 { return was.clock + 86_400 }
  new_reports(was, line).last()?.time else was.clock
}

spec fn new_reports(was: Line, line: Line) -> [Report] {
  line.reported[min(was.reported.size, line.reported.size)..]
}

// Whether a command's reply says what was done.
pub spec fn is_true_reply(reply: Str, command: Command, was: Line, line: Line) -> Bool {
  reports = new_reports(was, line)
  spoiled = count_spoiled(reports)
  left = line.numbered.size - line.reported.size + line.book.waiting()
  match command {
    :load(_, _) => reply == "OK first={was.numbered.size + 1} last={line.numbered.size}\n"
    :run(_) | :finish =>
      reply == "OK time={line.clock} good={reports.size - spoiled} spoiled={spoiled} left={left}\n"
    :speed(_) | :heat(_) | :stop | :start => reply == "OK\n"
    :order(_) => reply == "OK place={line.book.orders.size}\n"
    :move(_, place) => reply == "OK place={min(place, line.book.orders.size)}\n"
    :resize(name, count) => line.book.named(name) is some(order)
      and reply == "OK waiting={max(count - order.good - order.hanging, 0)}\n"
    :cancel(_) => reply == "OK dropped={was.book.waiting() - line.book.waiting()}\n"
    :purge => reply == "OK purged={was.book.orders.size - line.book.orders.size}\n"
  }
}
