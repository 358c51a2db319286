// The requests that change a plant. Each returns its reply.
import ./line { Report }
import ./plant { Plant }
import ./protocol { Command }
import ./refusal { Refusal }

pub fn carry_out(edit plant: Plant, command: Command) -> Text fails Refusal {
  match command {
    :load(count, color) => {
      first = plant.line.load(count, color)
      return "OK first={first} last={first + count - 1}\n"
    }
    :speed(speed) => plant.line.set_speed(speed)
    :heat(target) => plant.line.set_heat(target)
    :stop => plant.line.stop()
    :start => plant.line.start()
    :run(seconds) => return record_run(edit plant, plant.line.run(seconds))
    :finish => return record_run(edit plant, plant.line.finish())
  }

  "OK\n"
}

fn record_run(edit plant: Plant, reports: [Report]) -> Text {
  spoiled = plant.record(reports)
  good = reports.size - spoiled
  "OK time={plant.line.clock} good={good} spoiled={spoiled} left={plant.line.panels_left()}\n"
}
