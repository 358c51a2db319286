// Sends generated requests from two callers, and compares every reply with a plain model's.
import ./line { Speed }
import ./model { ColorIndex, Model, color_name }
import ./oven { Temperature }

type Batch = Int where 1 <= it <= 12
type Seconds = Int where 1 <= it <= 1000
type CallerIndex = Int where 0 <= it < 2

// With so few names, requests often name the same order, or one that has been purged.
type Name = a | b | c | d
type Place = Int where 1 <= it <= 5
type Due = Int where 0 <= it <= 5000
type Margin = Int where -1 <= it <= 1

// One request.
type Step =
  | load(Batch, ColorIndex)
  | speed(Speed)
  | heat(Temperature)
  | stop
  | start
  | run(Seconds)
  | finish
  | trial
  | live
  | order(Name, Batch, ColorIndex, Due)
  | move(Name, Place)
  | resize(Name, Batch)
  | cut(Name, Margin)  // a RESIZE to about the lowest count, which a random one would seldom hit
  | cancel(Name)
  | purge

fn Step.is_about_orders(self) -> Bool {
  self is :order(_, _, _, _) | :move(_, _) | :resize(_, _) | :cut(_, _) | :cancel(_) | :purge
}

// Each test chooses which steps to generate.
type LineStep = Step where not it.is_about_orders()
type BookStep = Step where it.is_about_orders()
type Mishap = Step where it is :stop | :speed(_) | :heat(_)

// Time passes in every turn, so that most steps find panels on the chain.
type Turns = List<(CallerIndex, LineStep, Seconds)> where it.size <= 12
type TurnsWithOrders = List<(CallerIndex, BookStep, LineStep, Seconds)> where it.size <= 12

// Takes a step in the model. Returns its request, and the reply that the model expects.
fn exchange(edit model: Model, step: Step) -> (Text, Text) {
  match step {
    :load(count, color) => ("LOAD {count} {color_name(color)}", model.load(count, color))
    :speed(speed) => {
      model.speed = speed
      ("SPEED {speed}", "OK\n")
    }
    :heat(target) => {
      model.target = target
      ("HEAT {target}", "OK\n")
    }
    :stop | :start => {
      model.is_stopped = step is :stop
      (if step is :stop { "STOP" } else { "START" }, "OK\n")
    }
    :run(seconds) => ("RUN {seconds}", model.run(seconds))
    :finish => ("FINISH", model.finish())
    :trial => ("TRIAL", "OK\n")
    :live => ("LIVE", "OK\n")
    :order(name, count, color, due) => (
      "ORDER {name.name} {count} {color_name(color)} {due}",
      model.order(name.name, count, color, due),
    )
    :move(name, place) => ("MOVE {name.name} {place}", model.move(name.name, place))
    :resize(name, count) => ("RESIZE {name.name} {count}", model.resize(name.name, count))
    :cut(name, margin) => {
      count = max(model.least_for(name.name) + margin, 1)
      ("RESIZE {name.name} {count}", model.resize(name.name, count))
    }
    :cancel(name) => ("CANCEL {name.name}", model.cancel(name.name))
    :purge => ("PURGE", model.purge())
  }
}

fn ask(edit trial: Plant?, request: Str) -> Text {
  respond(edit trial, protocol.parse(request) catch _ { panic("bad request") }) catch refusal {
    refusal.reply()
  }
}

// Compares a step's reply, and then every view of the line. That includes each panel, whatever its
// state, and one that has no number yet.
fn compare(edit trial: Plant?, edit model: Model, step: Step) {
  (request, reply) = exchange(edit model, step)
  expect ask(edit trial, request) == reply

  expect ask(edit trial, "STATUS") == model.status()
  expect ask(edit trial, "CHAIN") == model.chain()
  expect ask(edit trial, "ORDERS") == model.list_orders()
  for number in 1..=model.numbered + 1 {
    expect ask(edit trial, "PANEL {number}") == model.panel(number)
  }

  for first in 1..=model.numbered + 1 by 5 {
    expect ask(edit trial, "RESULTS {first}") == model.results(first)
  }
}

fn has_open_order(model: Model) -> Bool { model.list_orders().contains("state=open") }

// A connection's trial, if it has one, and the model of that trial.
type Caller { trial: Plant? = none, model: Model? = none }

fn Caller.play(edit self, edit live: Model, steps: [Step]) {
  for step in steps {
    if step is :trial { @model = live.for_trial() }
    if step is :live { @model = none }
    edit model = if edit @model is some(own) { own } else { live }

    // At settings that spoil every panel, FINISH would remake an order for a whole day. That's too
    // slow here, so it's left to scenes/orders.tests, and this goes back to good settings first.
    if step is :finish and has_open_order(model) {
      for setting in [Step.speed(4), :heat(180)] { compare(edit @trial, edit model, setting) }
    }

    compare(edit @trial, edit model, step)
  }
}

// Runs out the caller's trial, if it has one, and then the shared line, which that must have left
// alone.
fn Caller.run_out(edit self, edit live: Model) {
  @play(edit live, [:start, :finish, :run(1), :live, :start, :finish, :run(1)])
  expect live.status().contains("waiting=0 hanging=0") and not has_open_order(live)
}

test "every reply agrees with a plain model" (first: ColorIndex, turns: Turns)
    with Shared = plant.new() {
  set_time_limit(120s)
  var live = Model.new(), callers = [Caller {}, Caller {}]
  callers[0].play(edit live, [:load(12, first), :run(1)])
  for (who, step, seconds) in turns { callers[who].play(edit live, [step, :run(seconds)]) }
  for edit caller in callers { caller.run_out(edit live) }
}

test "every reply agrees with the model when there are orders too" (
  colors: [ColorIndex; 3],
  turns: TurnsWithOrders,
) with Shared = plant.new() {
  set_time_limit(120s)
  var live = Model.new(), callers = [Caller {}, Caller {}]
  for i, name in [Name.a, :b, :c] {
    callers[0].play(edit live, [:order(name, 2 + 5 * i, colors[i], 1500)])
  }

  for (who, book_step, line_step, seconds) in turns {
    callers[who].play(edit live, [book_step, line_step, :run(seconds)])
  }

  for edit caller in callers { caller.run_out(edit live) }
}

// Two orders take turns to fill the chain, so a mishap finds panels at every position.
test "after any mishaps, an order can be cut to its unruined panels, and gets just that many" (
  color: ColorIndex,
  mishaps: [(Mishap, Seconds); 3],
) with Shared = plant.new() {
  set_time_limit(120s)
  var live = Model.new(), caller = Caller {}
  for name in [Name.a, :b] {
    expect ask(edit caller.trial, "ORDER {name.name} 200 {color_name(color)} 0")
      == live.order(name.name, 200, color, 0)
  }

  for place in [2, 1, 2, 1] { caller.play(edit live, [:run(300), :move(:a, place)]) }
  for (mishap, seconds) in mishaps {
    caller.play(edit live, [mishap, :run(seconds), :start, :run(1), :cut(:a, -1)])
  }

  caller.play(edit live, [:cut(:a, 0), :cut(:b, 0)])
  caller.run_out(edit live)
}
