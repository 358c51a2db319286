// Sends generated requests from two callers, and compares every reply with a plain model's.
import ./line { Speed }
import ./model { ColorIndex, Model, color_name }
import ./oven { Temperature }

type Batch = Int where 1 <= it <= 12
type Seconds = Int where 1 <= it <= 1000
type CallerIndex = Int where 0 <= it < 2

type Step =
  | load(Batch, ColorIndex)
  | speed(Speed)
  | heat(Temperature)
  | stop
  | start
  | run
  | finish
  | trial
  | live

// Time passes after every step, so that most steps find panels on the chain.
type Steps = List<(CallerIndex, Step, Seconds)> where it.size <= 12

// With so few names, requests often name the same order, or one that has been purged.
type Name = a | b | c | d
type Place = Int where 1 <= it <= 5
type Due = Int where 0 <= it <= 5000
type Margin = Int where -1 <= it <= 1

type BookStep =
  | order(Name, Batch, ColorIndex, Due)
  | move(Name, Place)
  | resize(Name, Batch)
  | cut(Name, Margin)  // a RESIZE to about the lowest count, which a random one would seldom hit
  | cancel(Name)
  | purge

type OrderSteps = List<(CallerIndex, BookStep, Step, Seconds)> where it.size <= 12

// A connection's trial, if it has one, and the model of that trial.
type Caller { trial: Plant? = none, model: Model? = none }

fn ask(edit trial: Plant?, request: Str) -> Text {
  respond(edit trial, protocol.parse(request) catch _ { panic("bad request") }) catch refusal {
    refusal.reply()
  }
}

fn Caller.take_step(edit self, edit live: Model, step: Step, seconds: Int) {
  if step is :trial { @model = live.for_trial() }
  if step is :live { @model = none }
  if edit @model is some(own) {
    compare_step(edit @trial, edit own, step, seconds)
  } else {
    compare_step(edit @trial, edit live, step, seconds)
  }
}

fn Caller.take_book_step(edit self, edit live: Model, step: BookStep) {
  if edit @model is some(own) {
    compare_book_step(edit @trial, edit own, step)
  } else {
    compare_book_step(edit @trial, edit live, step)
  }
}

fn compare_book_step(edit trial: Plant?, edit model: Model, step: BookStep) {
  match step {
    :order(name, count, color, due) => expect ask(
      edit trial,
      "ORDER {name.name} {count} {color_name(color)} {due}",
    ) == model.order(name.name, count, color, due)
    :move(name, place) =>
      expect ask(edit trial, "MOVE {name.name} {place}") == model.move(name.name, place)
    :resize(name, count) => compare_resize(edit trial, edit model, name, count)
    :cut(name, margin) =>
      compare_resize(edit trial, edit model, name, max(model.least_for(name.name) + margin, 1))
    :cancel(name) => expect ask(edit trial, "CANCEL {name.name}") == model.cancel(name.name)
    :purge => expect ask(edit trial, "PURGE") == model.purge()
  }
}

fn compare_resize(edit trial: Plant?, edit model: Model, name: Name, count: Int) {
  expect ask(edit trial, "RESIZE {name.name} {count}") == model.resize(name.name, count)
}

// At settings that spoil every panel, FINISH would remake them for a whole day, which is too slow
// here. So this goes back to good ones first. main.tests has the remakes without end.
fn Caller.finish_orders(edit self, edit live: Model) {
  for step in [Step.speed(4), :heat(180), :finish] { @take_step(edit live, step, 1) }
}

fn compare_step(edit trial: Plant?, edit model: Model, step: Step, seconds: Int) {
  match step {
    :load(count, color) =>
      expect ask(edit trial, "LOAD {count} {color_name(color)}") == model.load(count, color)
    :speed(speed) => {
      expect ask(edit trial, "SPEED {speed}") == "OK\n"
      model.speed = speed
    }
    :heat(target) => {
      expect ask(edit trial, "HEAT {target}") == "OK\n"
      model.target = target
    }
    :stop | :start => {
      expect ask(edit trial, if step is :stop { "STOP" } else { "START" }) == "OK\n"
      model.is_stopped = step is :stop
    }
    :run => {}
    :finish => expect ask(edit trial, "FINISH") == model.finish()
    :trial => expect ask(edit trial, "TRIAL") == "OK\n"
    :live => expect ask(edit trial, "LIVE") == "OK\n"
  }

  compare_views(edit trial, model)
  expect ask(edit trial, "RUN {seconds}") == model.run(seconds)
  compare_views(edit trial, model)
}

// Asks about every panel, whatever its state, and about one that hasn't been loaded.
fn compare_views(edit trial: Plant?, model: Model) {
  expect ask(edit trial, "STATUS") == model.status()
  expect ask(edit trial, "CHAIN") == model.chain()
  expect ask(edit trial, "ORDERS") == model.list_orders()
  for number in 1..=model.loaded + 1 {
    expect ask(edit trial, "PANEL {number}") == model.panel(number)
  }

  for first in 1..=model.loaded + 1 by 5 {
    expect ask(edit trial, "RESULTS {first}") == model.results(first)
  }
}

test "every reply agrees with a plain model" (first: ColorIndex, steps: Steps)
    with Shared = plant.new() {
  set_time_limit(120s)
  var live = Model.new(), callers = [Caller {}, Caller {}]
  callers[0].take_step(edit live, :load(12, first), 1)
  for (who, step, seconds) in steps { callers[who].take_step(edit live, step, seconds) }

  // Run out any trials, and then the shared line, which they must have left alone.
  for edit caller in callers {
    for step in [Step.start, :finish, :live] { caller.take_step(edit live, step, 1) }
  }

  for step in [Step.start, :finish] { callers[0].take_step(edit live, step, 1) }
  expect live.status().contains("waiting=0 hanging=0")
}

test "every reply agrees with the model when there are orders too" (
  colors: [ColorIndex; 3],
  steps: OrderSteps,
) with Shared = plant.new() {
  set_time_limit(120s)
  var live = Model.new(), callers = [Caller {}, Caller {}]
  for i, name in [Name.a, :b, :c] {
    callers[0].take_book_step(edit live, :order(name, 2 + 5 * i, colors[i], 1500))
  }

  for (who, book_step, step, seconds) in steps {
    edit caller = callers[who]
    caller.take_book_step(edit live, book_step)
    if step is :finish {
      caller.finish_orders(edit live)
    } else {
      caller.take_step(edit live, step, seconds)
    }
  }

  // Each caller runs out its trial, if it has one, and then the shared line.
  for edit caller in callers {
    for step in [Step.start, :live, :start] {
      caller.take_step(edit live, step, 1)
      if step is :start { caller.finish_orders(edit live) }
    }
  }

  expect not live.list_orders().contains("state=open")
}

type Mishap = stop | speed(Speed) | heat(Temperature)

// Two orders take turns to fill the chain, so a mishap finds panels at every position.
test "after any mishaps, an order can be cut to its unruined panels, and gets just that many" (
  color: ColorIndex,
  mishaps: [(Mishap, Seconds); 3],
) with Shared = plant.new() {
  set_time_limit(120s)
  var model = Model.new(), trial: Plant? = none
  for name in [Name.a, :b] {
    expect ask(edit trial, "ORDER {name.name} 200 {color_name(color)} 0")
      == model.order(name.name, 200, color, 0)
  }

  for place in [2, 1, 2, 1] {
    expect ask(edit trial, "RUN 300") == model.run(300)
    compare_book_step(edit trial, edit model, :move(:a, place))
  }

  for (mishap, seconds) in mishaps {
    step: Step = match mishap {
      :stop => :stop
      :speed(speed) => :speed(speed)
      :heat(target) => :heat(target)
    }

    compare_step(edit trial, edit model, step, seconds)
    compare_step(edit trial, edit model, :start, 1)
    compare_book_step(edit trial, edit model, :cut(:a, -1))
  }

  for name in [Name.a, :b] { compare_book_step(edit trial, edit model, :cut(name, 0)) }
  for step in [Step.speed(4), :heat(180), :finish] { compare_step(edit trial, edit model, step, 1) }
  expect not model.list_orders().contains("state=open")
}
