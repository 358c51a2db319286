// The requests that change a plant. Each returns its reply.
import ./line { Line }
import ./plant { Plant }
import ./protocol { Command }
import ./refusal { Refusal }
import ./results { Tally, count_spoiled }

pub fn carry_out(edit plant: Plant, command: Command) -> Text fails Refusal {
  spec was = old plant.line

  // A request is only refused for these reasons, and then nothing changes.
  claim if refusal_for(command, was) is some(refusal) { fails refusal } else { succeeds }
  claim if fails { identical(plant, old plant) }

  // Each request does its own job, and nothing else.
  claim plant.is_trial == old plant.is_trial
  claim if succeeds {
    spec line = plant.line
    match command {
      :load(count, color) => line.has_only_loaded_since(was, List.filled(count, color))
      :speed(speed) => identical(line, was.with_speed(speed))
      :heat(target) => identical(line, was.with_heat(target))
      :stop => identical(line, was.with_stopped(true))
      :start => identical(line, was.with_stopped(false))
      :run(seconds) => line.has_only_run_since(was) and line.clock == was.clock + seconds
      :finish => line.has_only_run_since(was)
        and (line.panels_left() == 0 or line.clock == was.clock + 86_400)
      :order(_) | :move(_, _) | :resize(_, _) | :cancel(_) | :purge =>
        line.has_only_changed_book_since(was)
    }
  }

  claim if succeeds {
    spec book = plant.line.book
    match command {
      :order(terms) => book.has_only_added_since(was.book, terms, was.chain.moves)
      :move(name, place) => book.has_only_moved_since(was.book, name, place)
      :resize(name, count) => book.has_only_resized_since(was.book, name, count)
      :cancel(name) => book.has_only_canceled_since(was.book, name)
      :purge => book.has_only_purged_since(was.book)
      else => true  // The claim above covers the book too.
    }
  }

  // FINISH doesn't run on after the last panel.
  claim if succeeds and command is :finish and plant.line.panels_left() == 0 {
    plant.line.clock == (plant.line.reported[was.reported.size..].last()?.time else was.clock)
  }

  // Earlier reports stand, and are only forgotten once there are 20,000 later ones. No request
  // forgets a report that it made.
  claim was.reported.is_prefix_of(plant.line.reported)
  claim plant.results.forgotten
    == max(old plant.results.forgotten, plant.line.reported.size - 20_000)
  claim plant.results.forgotten <= was.reported.size

  // The reply says what was done.
  claim if succeeds {
    spec line = plant.line
    spec reports = line.reported[was.reported.size..]
    spec spoiled = count_spoiled(reports)
    spec left = line.loaded.size - line.reported.size + line.book.waiting()
    match command {
      :load(_, _) => result == "OK first={was.loaded.size + 1} last={line.loaded.size}\n"
      :run(_) | :finish => result
        == "OK time={line.clock} good={reports.size - spoiled} spoiled={spoiled} left={left}\n"
      :speed(_) | :heat(_) | :stop | :start => result == "OK\n"
      :order(_) => result == "OK place={line.book.orders.size}\n"
      :move(_, place) => result == "OK place={min(place, line.book.orders.size)}\n"
      :resize(name, count) => line.book.named(name) is some(order)
        and result == "OK waiting={max(count - order.good - order.hanging, 0)}\n"
      :cancel(_) => result == "OK dropped={was.book.waiting() - line.book.waiting()}\n"
      :purge => result == "OK purged={was.book.orders.size - line.book.orders.size}\n"
    }
  }

  match command {
    :load(count, color) => {
      first = plant.load(count, color)
      return "OK first={first} last={first + count - 1}\n"
    }
    :speed(speed) => plant.set_speed(speed)
    :heat(target) => plant.set_heat(target)
    :stop => plant.stop()
    :start => plant.start()
    :run(seconds) => return describe_run(plant.run(seconds), plant)
    :finish => return describe_run(plant.finish(), plant)
    :order(terms) => return "OK place={plant.add_order(terms)}\n"
    :move(name, place) => return "OK place={plant.move_order(name, place)}\n"
    :resize(name, count) => return "OK waiting={plant.resize_order(name, count)}\n"
    :cancel(name) => return "OK dropped={plant.cancel_order(name)}\n"
    :purge => return "OK purged={plant.purge_orders()}\n"
  }

  "OK\n"
}

fn describe_run(tally: Tally, plant: Plant) -> Text {
  Tally { good, spoiled } = tally
  "OK time={plant.line.clock} good={good} spoiled={spoiled} left={plant.line.panels_left()}\n"
}

// Why a command has to be refused, if it does.
spec fn refusal_for(command: Command, line: Line) -> Refusal? {
  match command {
    :load(count, _) => if line.waiting.size + count > 20_000 { :queue_full } else { none }
    :finish => if line.is_stopped { :chain_stopped } else { none }
    :order(terms) if line.book.named(terms.name.value) is not none => :name_taken
    :order(_) => if line.book.orders.size == 250 { :book_full } else { none }
    :move(name, _) => if line.book.named(name) is none { :no_such_order } else { none }
    :resize(name, count) => line.resize_refusal(name, count)
    :cancel(name) => {
      order = line.book.named(name) else return :no_such_order
      if order.state is :open { none } else { :order_closed }
    }
    :speed(_) | :heat(_) | :stop | :start | :run(_) | :purge => none
  }
}
