// The requests that change a plant. Each returns its reply.
import ./plant { Plant }
import ./protocol { Command }
import ./refusal { Refusal }

pub fn carry_out(edit plant: Plant, command: Command) -> Text fails Refusal {
  match command {
    :load(count, color) => {
      first = plant.line.load(count, color)
      return "OK first={first} last={first + count - 1}\n"
    }
    :speed(speed) => plant.line.set_speed(speed)
    :heat(target) => plant.line.set_heat(target)
    :stop => plant.line.stop()
    :start => plant.line.start()
    :run(seconds) => {
      reports = plant.line.run(seconds)
      spoiled = plant.record(reports)
      return "OK time={plant.line.clock} good={reports.size - spoiled} spoiled={spoiled}\n"
    }
  }

  "OK\n"
}
