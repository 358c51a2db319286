import ./line { Speed }
import ./model { ColorIndex, Model, color_name }
import ./oven { Temperature }
import ./protocol
import ./queries

type Batch = Int where 1 <= it <= 12
type Seconds = Int where 1 <= it <= 1000
type Step = load(Batch, ColorIndex) | speed(Speed) | heat(Temperature) | stop | start | run

// Time passes after every step, so that most steps find panels on the chain.
type Steps = List<(Step, Seconds)> where it.size <= 12

fn ask(edit plant: Plant, request: Str) -> Text {
  match protocol.parse(request) {
    :change(command) => carry_out(edit plant, command)
    :read(query) => queries.answer(plant, query)
    :trial | :live => panic("those belong to a connection")
  }
}

fn take_step(edit plant: Plant, edit model: Model, step: Step, seconds: Int) {
  match step {
    :load(count, color) => {
      _ = ask(edit plant, "LOAD {count} {color_name(color)}")
      for _ in 0..count { model.load(color) }
    }
    :speed(speed) => {
      _ = ask(edit plant, "SPEED {speed}")
      model.speed = speed
    }
    :heat(target) => {
      _ = ask(edit plant, "HEAT {target}")
      model.target = target
    }
    :stop | :start => {
      _ = ask(edit plant, if step is :stop { "STOP" } else { "START" })
      model.is_stopped = step is :stop
    }
    :run => {}
  }

  _ = ask(edit plant, "RUN {seconds}")
  for _ in 0..seconds { model.pass_second() }
  expect ask(edit plant, "STATUS") == model.status()
}

test "the plant agrees with a plain model" (first: ColorIndex, steps: Steps) {
  set_time_limit(120s)
  var plant = Plant.new(), model = Model.new()
  take_step(edit plant, edit model, :load(12, first), 1)
  for (step, seconds) in steps { take_step(edit plant, edit model, step, seconds) }
  take_step(edit plant, edit model, :start, 5000)

  expect model.reports.size > 0
  for i, report in model.reports { expect ask(edit plant, "PANEL {i + 1}") == report }
}
