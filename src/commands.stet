// The requests that change a plant. Each returns its reply.
import ./outcomes { has_done_its_job, is_true_reply, refusal_for }
import ./plant { Plant }
import ./protocol { Command }
import ./refusal { Refusal }
import ./results { Tally }

pub fn carry_out(edit plant: Plant, command: Command) -> Text fails Refusal {
  spec was = old plant.line

  // A command is only refused for its own reasons, and then nothing changes.
  claim if refusal_for(command, was) is some(refusal) { fails refusal } else { succeeds }
  claim if fails { identical(plant, old plant) }

  claim if succeeds { has_done_its_job(command, was, plant.line) }
  claim if succeeds { is_true_reply(result, command, was, plant.line) }
  claim plant.is_trial == old plant.is_trial

  // Earlier reports stand, and are only forgotten once there are 20,000 later ones. No request
  // forgets a report that it made.
  claim was.reported.is_prefix_of(plant.line.reported)
  claim plant.results.forgotten
    == max(old plant.results.forgotten, plant.line.reported.size - 20_000)
  claim plant.results.forgotten <= was.reported.size

  match command {
    :load(count, color) => {
      first = plant.load(count, color)
      return "OK first={first} last={first + count - 1}\n"
    }
    :speed(speed) => plant.set_speed(speed)
    :heat(target) => plant.set_heat(target)
    :stop => plant.stop()
    :start => plant.start()
    :run(seconds) => return describe_run(plant.run(seconds), plant)
    :finish => return describe_run(plant.finish(), plant)
    :order(terms) => return "OK place={plant.add_order(terms)}\n"
    :move(name, place) => return "OK place={plant.move_order(name, place)}\n"
    :resize(name, count) => return "OK waiting={plant.resize_order(name, count)}\n"
    :cancel(name) => return "OK dropped={plant.cancel_order(name)}\n"
    :purge => return "OK purged={plant.purge_orders()}\n"
  }

  "OK\n"
}

fn describe_run(tally: Tally, plant: Plant) -> Text {
  Tally { good, spoiled } = tally
  "OK time={plant.line.clock} good={good} spoiled={spoiled} left={plant.line.panels_left()}\n"
}
