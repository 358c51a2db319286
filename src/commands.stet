// The requests that change a plant. Each returns its reply.
import ./plant { Plant }
import ./protocol { Command }
import ./refusal { Refusal }
import ./results { Tally }

pub fn carry_out(edit plant: Plant, command: Command) -> Text fails Refusal {
  match command {
    :load(count, color) => {
      first = plant.load(count, color)
      return "OK first={first} last={first + count - 1}\n"
    }
    :speed(speed) => plant.set_speed(speed)
    :heat(target) => plant.set_heat(target)
    :stop => plant.stop()
    :start => plant.start()
    :run(seconds) => return describe_run(plant.run(seconds), plant)
    :finish => return describe_run(plant.finish(), plant)
  }

  "OK\n"
}

fn describe_run(tally: Tally, plant: Plant) -> Text {
  Tally { good, spoiled } = tally
  "OK time={plant.line.clock} good={good} spoiled={spoiled} left={plant.line.panels_left()}\n"
}
