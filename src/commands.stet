// The requests that change a plant. Each returns its reply.
import ./plant { Plant }
import ./protocol { Command }
import ./refusal { Refusal }

pub fn carry_out(edit plant: Plant, command: Command) -> Text fails Refusal {
  match command {
    :load(count, color) => {
      first = plant.line.load(count, color)
      "OK first={first} last={first + count - 1}\n"
    }
    :run(seconds) => {
      reports = plant.line.run(seconds)
      spoiled = plant.record(reports)
      "OK time={plant.line.clock} good={reports.size - spoiled} spoiled={spoiled}\n"
    }
  }
}
