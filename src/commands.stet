// The requests that change a plant. Each returns its reply.
import ./line { least_count }
import ./plant { Plant }
import ./protocol { Command }
import ./refusal { Refusal }
import ./results { Tally, count_spoiled }

pub fn carry_out(edit plant: Plant, command: Command) -> Text fails Refusal {
  spec was = old plant.line

  // A request is only refused for these reasons, and then nothing changes.
  claim match command {
    :load(count, _) if was.waiting.size + count > 20_000 => fails Refusal.queue_full
    :finish if was.is_stopped => fails Refusal.chain_stopped
    :order(terms) if was.book.has(terms.name.value) => fails Refusal.name_taken
    :order(_) if was.book.orders.size == 250 => fails Refusal.book_full
    :move(name, _) | :resize(name, _) | :cancel(name) if not was.book.has(name) =>
      fails Refusal.no_such_order
    :resize(name, _) | :cancel(name) if not was.book.has_open(name) => fails Refusal.order_closed
    :resize(name, count)
      if was.book.named(name) is some(order) and count < least_count(was.chain, order) =>
        fails Refusal.count_too_low(least) and least == least_count(was.chain, order)
    else => succeeds
  }

  claim if fails { identical(plant, old plant) }

  // Each request does its own job, and nothing else.
  claim plant.is_trial == old plant.is_trial
  claim if succeeds {
    spec line = plant.line
    match command {
      :load(count, color) => line.has_only_loaded_since(was, List.filled(count, color))
      :speed(speed) => identical(line, was.with_speed(speed))
      :heat(target) => identical(line, was.with_heat(target))
      :stop => identical(line, was.with_stopped(true))
      :start => identical(line, was.with_stopped(false))
      :run(seconds) => line.has_only_run_since(was) and line.clock == was.clock + seconds
      :finish => line.has_only_run_since(was)
        and (line.panels_left() == 0 or line.clock == was.clock + 86_400)
      :order(_) | :move(_, _) | :resize(_, _) | :cancel(_) | :purge =>
        line.has_only_changed_book_since(was)
    }
  }

  claim if succeeds {
    spec book = plant.line.book
    match command {
      :order(terms) => book.has_only_added_since(was.book, terms, was.chain.moves)
      :move(name, place) => book.has_only_moved_since(was.book, name, place)
      :resize(name, count) => book.has_only_resized_since(was.book, name, count)
      :cancel(name) => book.has_only_canceled_since(was.book, name)
      :purge => book.has_only_purged_since(was.book)
      else => true  // The claim above covers the book too.
    }
  }

  // FINISH doesn't run on after the last panel.
  claim if succeeds and command is :finish and plant.line.panels_left() == 0 {
    plant.line.clock == (plant.line.reported[was.reported.size..].last()?.time else was.clock)
  }

  // Earlier reports stand, and are only forgotten once there are 20,000 later ones. No request
  // forgets a report that it made.
  claim was.reported.is_prefix_of(plant.line.reported)
  claim plant.results.forgotten
    == max(old plant.results.forgotten, plant.line.reported.size - 20_000)
  claim plant.results.forgotten <= was.reported.size

  // The reply says what was done.
  claim if succeeds {
    spec line = plant.line
    spec reports = line.reported[was.reported.size..]
    spec spoiled = count_spoiled(reports)
    spec left = line.loaded.size - line.reported.size + line.book.waiting()
    match command {
      :load(_, _) => result == "OK first={was.loaded.size + 1} last={line.loaded.size}\n"
      :run(_) | :finish => result
        == "OK time={line.clock} good={reports.size - spoiled} spoiled={spoiled} left={left}\n"
      :speed(_) | :heat(_) | :stop | :start => result == "OK\n"
      :order(_) => result == "OK place={line.book.orders.size}\n"
      :move(_, place) => result == "OK place={min(place, line.book.orders.size)}\n"
      :resize(name, count) => line.book.named(name) is some(order)
        and result == "OK waiting={max(count - order.good - order.hanging, 0)}\n"
      :cancel(_) => result == "OK dropped={was.book.waiting() - line.book.waiting()}\n"
      :purge => result == "OK purged={was.book.orders.size - line.book.orders.size}\n"
    }
  }

  // Names are unique, so the order that a name finds is the one that's open.
  prove if command is :resize(name, _) and was.book.named(name) is some(order) {
    was.book.has(name) and was.book.has_open(name) == (order.state is :open)
  }

  match command {
    :load(count, color) => {
      first = plant.load(count, color)
      return "OK first={first} last={first + count - 1}\n"
    }
    :speed(speed) => plant.set_speed(speed)
    :heat(target) => plant.set_heat(target)
    :stop => plant.stop()
    :start => plant.start()
    :run(seconds) => return describe_run(plant.run(seconds), plant)
    :finish => return describe_run(plant.finish(), plant)
    :order(terms) => return "OK place={plant.add_order(terms)}\n"
    :move(name, place) => return "OK place={plant.move_order(name, place)}\n"
    :resize(name, count) => {
      waiting = plant.resize_order(name, count)

      // Without this step, the claim about the book takes a long search.
      prove plant.line.book.has_only_resized_since(was.book, name, count)
      return "OK waiting={waiting}\n"
    }
    :cancel(name) => return "OK dropped={plant.cancel_order(name)}\n"
    :purge => return "OK purged={plant.purge_orders()}\n"
  }

  "OK\n"
}

fn describe_run(tally: Tally, plant: Plant) -> Text {
  Tally { good, spoiled } = tally
  "OK time={plant.line.clock} good={good} spoiled={spoiled} left={plant.line.panels_left()}\n"
}
