// The requests that change a plant. Each returns its reply.
import ./line { Refusal }
import ./plant { Plant }
import ./protocol { Command }

pub fn carry_out(edit plant: Plant, command: Command) -> Text fails Refusal {
  match command {
    :load(count, color) => {
      first = plant.line.load(count, color)
      "OK first={first} last={first + count - 1}\n"
    }
    :run(seconds) => {
      finished = plant.line.run(seconds)
      good = finished.count(panel => panel.defects().is_empty())
      "OK time={plant.line.clock} good={good} spoiled={finished.size - good}\n"
    }
  }
}
