// A slow, plain paint line, written from README.md. It has a slot for each hook, and shares no code
// with the real one. Each public method that returns text gives the reply to one request.

const colors: List<Text> = ["white", "silver", "red", "blue", "black"]
const overbaked_at = [130, 150, 140, 160, 200]
const gaps = [[0, 3, 3, 3, 3], [5, 0, 3, 3, 3], [7, 5, 0, 3, 3], [9, 7, 5, 0, 3], [11, 9, 7, 5, 0]]

pub type ColorIndex = Int where 0 <= it < 5

pub fn color_name(color: ColorIndex) -> Text { colors[color] }

data ModelPanel {
  number: Int,
  color: ColorIndex,
  order: Int? = none,
  seconds_at: [Int; 80] = [0; 80],
  heat: Int = 0,
}

data ModelOrder {
  name: Text,
  count: Int,
  color: ColorIndex,
  due: Int,
  is_canceled: Bool = false,
  good_times: List<Int> = [],
  spoiled: Int = 0,
  gap_hooks: Int = 0,
}

pub type Model {
  pub speed: Int = 4,
  pub target: Int = 180,
  pub is_stopped: Bool = false,
  pub readonly numbered: Int = 0,  // how many panels have a number
  is_trial: Bool = false,
  reports: List<Text> = [],
  forgotten: Int = 0,  // how many of the reports came before this trial
  time: Int = 0,
  travel: Int = 0,
  temperature: Int = 180,
  queue: List<ModelPanel> = [],
  hooks: List<ModelPanel?> = List.filled(80, none),
  last_hung: ColorIndex? = none,
  empty_since_hung: Int = 0,
  last_sprayed: Text = "clean",
  gap_hooks: Int = 0,
  orders: List<ModelOrder> = [],  // every order that was ever taken, which is known by its index
  book: List<Int> = [],
}

pub fn Model.new() -> Model { Model {} }

pub fn Model.for_trial(self) -> Model { Model { ..self, is_trial: true, forgotten: @reports.size } }

pub fn Model.load(edit self, count: Int, color: ColorIndex) -> Text {
  first = @numbered + 1
  for _ in 0..count {
    @numbered += 1
    @queue.push(ModelPanel { number: @numbered, color })
  }

  "OK first={first} last={@numbered}\n"
}

pub fn Model.order(edit self, name: Str, count: Int, color: ColorIndex, due: Int) -> Text {
  if @find(name) is not none { return "ERR name_taken\n" }
  @book.push(@orders.size)
  @orders.push(ModelOrder { name, count, color, due })
  "OK place={@book.size}\n"
}

pub fn Model.move(edit self, name: Str, place: Int) -> Text {
  id = @find(name) else return "ERR no_such_order\n"
  others = @book.filter(other => other != id)
  ahead = others.first_items(place - 1)
  @book = ahead + [id] + others[ahead.size..]
  "OK place={ahead.size + 1}\n"
}

pub fn Model.resize(edit self, name: Str, count: Int) -> Text {
  id = @find(name) else return "ERR no_such_order\n"
  if @state(id) != "open" { return "ERR order_closed\n" }
  if count < @least_for(name) { return "ERR count_too_low least={@least_for(name)}\n" }
  @orders[id].count = count
  "OK waiting={@waiting_for(id)}\n"
}

// The good panels of the order of that name, and its hanging ones that aren't ruined.
pub fn Model.least_for(self, name: Str) -> Int {
  id = @find(name) else return 0
  var least = @orders[id].good_times.size
  for position, hook in @hooks {
    if hook is some(panel) and panel.order == id and not is_ruined(panel, position) { least += 1 }
  }

  least
}

pub fn Model.cancel(edit self, name: Str) -> Text {
  id = @find(name) else return "ERR no_such_order\n"
  if @state(id) != "open" { return "ERR order_closed\n" }
  reply = "OK dropped={@waiting_for(id)}\n"
  @orders[id].is_canceled = true
  reply
}

pub fn Model.purge(edit self) -> Text {
  purged = @book.filter(id => @state(id) != "open" and @hanging_for(id) == 0)
  @book.retain(id => not purged.has(id))
  "OK purged={purged.size}\n"
}

fn Model.find(self, name: Str) -> Int? { @book.filter(id => @orders[id].name == name).first() }

fn Model.state(self, id: Int) -> Text {
  order = @orders[id]
  if order.is_canceled { return "canceled" }
  if order.good_times.size == order.count { "done" } else { "open" }
}

fn Model.hanging_for(self, id: Int) -> Int {
  @hooks.count(hook => hook is some(panel) and panel.order == id)
}

fn Model.waiting_for(self, id: Int) -> Int {
  if @state(id) != "open" { return 0 }
  max(@orders[id].count - @orders[id].good_times.size - @hanging_for(id), 0)
}

fn Model.waiting(self) -> Int { @queue.size + @book.sum(id => @waiting_for(id)) }

fn Model.left(self) -> Int { @waiting() + @hooks.count(hook => hook is not none) }

pub fn Model.run(edit self, seconds: Int) -> Text {
  earlier = @reports.size
  for _ in 0..seconds { @pass_second() }
  @summary_after(earlier)
}

pub fn Model.finish(edit self) -> Text {
  if @is_stopped { return "ERR chain_stopped\n" }
  earlier = @reports.size
  deadline = @time + 86_400
  while (@reports.size < @numbered or @waiting() > 0) and @time < deadline { @pass_second() }
  @summary_after(earlier)
}

fn Model.summary_after(self, earlier: Int) -> Text {
  "OK time={@time} {totals(@reports[earlier..])} left={@left()}\n"
}

fn totals(reports: [Text]) -> Text {
  good = reports.count(each => each.contains("state=good"))
  "good={good} spoiled={reports.size - good}"
}

fn Model.pass_second(edit self) {
  heat = heat_at(@temperature)
  for position in 0..80 {
    if edit @hooks[position] is some(panel) {
      panel.seconds_at[position] += 1
      if 32 <= position < 72 { panel.heat += heat }
    }
  }

  @time += 1
  if @time % 6 == 0 and @temperature < @target { @temperature += 1 }
  if @time % 6 == 0 and @temperature > @target { @temperature -= 1 }
  if not @is_stopped { @travel += @speed }
  if @travel >= 60 {
    @travel -= 60
    @move_chain()
  }
}

fn Model.move_chain(edit self) {
  if @hooks.remove(79) is some(panel) { @take_off(panel) }
  @hooks.insert(0, none)
  if @hooks[19] is some(panel) { @last_sprayed = colors[panel.color] }

  if @next_panel() is some(next) {
    needed = if @last_hung is some(last) { gaps[last][next.color] } else { 0 }
    if @empty_since_hung >= needed {
      @last_hung = next.color
      @empty_since_hung = 0
      @hooks[0] = next
      if next.order is none { _ = @queue.remove(0) } else { @numbered += 1 }
      return
    }

    @gap_hooks += 1
    if next.order is some(id) { @orders[id].gap_hooks += 1 }
  }

  @empty_since_hung += 1
}

fn Model.take_off(edit self, panel: ModelPanel) {
  text = @with_order(panel, report(panel, @time))
  @reports.push(text)
  id = panel.order else return
  if text.contains("state=good") {
    @orders[id].good_times.push(@time)
  } else {
    @orders[id].spoiled += 1
  }
}

fn Model.next_panel(self) -> ModelPanel? {
  if not @queue.is_empty() { return @queue[0] }
  for id in @book {
    if @waiting_for(id) > 0 {
      return ModelPanel { number: @numbered + 1, color: @orders[id].color, order: id }
    }
  }

  none
}

fn Model.with_order(self, panel: ModelPanel, line: Str) -> Text {
  id = panel.order else return line
  line.replace("\n", " order={@orders[id].name}\n")
}

pub fn Model.list_orders(self) -> Text {
  listing(@book.map(id => {
    ModelOrder { name, count, color, due, good_times, spoiled, gap_hooks, .. } = @orders[id]
    var fields = [
      "order={name} color={colors[color]} count={count} due={due} state={@state(id)}",
      "waiting={@waiting_for(id)} hanging={@hanging_for(id)}",
      "good={good_times.size} spoiled={spoiled} gap_hooks={gap_hooks}",
    ].join(" ")
    if @state(id) == "done" {
      finished = good_times[count - 1]
      fields.add(" finished={finished} late={if finished < due { 0 } else { finished - due }}")
    }

    "{fields}\n"
  }))
}

pub fn Model.status(self) -> Text {
  [
    "OK line={if @is_trial { "trial" } else { "live" }}",
    "time={@time} chain={if @is_stopped { "stopped" } else { "running" }}",
    "speed={@speed} heat={@target} temperature={@temperature} booth={@last_sprayed}",
    "waiting={@waiting()} hanging={@hooks.count(hook => hook is not none)}",
    "gap_hooks={@gap_hooks} {totals(@reports)}\n",
  ].join(" ")
}

pub fn Model.panel(self, number: Int) -> Text {
  if number <= @forgotten { return "ERR forgotten oldest={@forgotten + 1}\n" }
  if number <= @reports.size { return "OK {@reports[number - 1]}" }
  for position, hook in @hooks {
    if hook is some(panel) and panel.number == number {
      return "OK {@with_order(panel, hanging(panel, position))}"
    }
  }

  ahead = @queue.find_where(panel => panel.number == number) else return "ERR no_such_panel\n"
  "OK panel={number} color={colors[@queue[ahead].color]} state=waiting ahead={ahead}\n"
}

pub fn Model.chain(self) -> Text {
  var rows = List<Text>()
  for position, hook in reverse @hooks {
    if hook is some(panel) { rows.push(@with_order(panel, hanging(panel, position))) }
  }

  listing(rows)
}

pub fn Model.results(self, first: Int) -> Text {
  if first <= @forgotten { return "ERR forgotten oldest={@forgotten + 1}\n" }
  listing(@reports[min(first - 1, @reports.size)..].first_items(250))
}

fn listing(rows: [Text]) -> Text { "OK lines={rows.size}\n{rows.join("")}" }

// A straight line between each two of the points at 120, 140, 160, 180, 200 and 220 °C.
fn heat_at(temperature: Int) -> Int {
  if temperature <= 120 { return 0 }
  points = [0, 20, 40, 80, 160, 320]
  below = (temperature - 121) / 20
  points[below] + (points[below + 1] - points[below]) * (temperature - 120 - 20 * below) / 20
}

const zones: List<(Int, Text)> = [
  (0, "loading"),
  (1, "wash"),
  (9, "dryer"),
  (19, "booth"),
  (20, "flash_off"),
  (32, "oven"),
  (72, "cooling"),
]

data Figures { wash: Int, dryer: Int, booth: Int, flash_off: Int, oven: Int, bake: Int }

fn figures(panel: ModelPanel) -> Figures {
  Figures {
    wash: panel.seconds_at[1..9].sum(),
    dryer: panel.seconds_at[9..19].sum(),
    booth: panel.seconds_at[19],
    flash_off: panel.seconds_at[20..32].sum(),
    oven: panel.seconds_at[32..72].sum(),
    bake: panel.heat / 480,
  }
}

fn hanging(panel: ModelPanel, position: Int) -> Text {
  (_, zone) = zones.last_where(((start, _)) => start <= position) else panic("no zone")
  row(panel, "hanging position={position} zone={zone}")
}

fn is_ruined(panel: ModelPanel, position: Int) -> Bool {
  reasons_for(panel).any(reason => match reason {
    "dirty" => position >= 9
    "wet" => position >= 19
    "blistered" => position >= 32
    "underbaked" => position >= 72
    else => true
  })
}

fn reasons_for(panel: ModelPanel) -> List<Text> {
  Figures { wash, dryer, booth, flash_off, bake, .. } = figures(panel)
  var reasons = List<Text>()
  if wash < 50 { reasons.push("dirty") }
  if wash > 600 { reasons.push("etched") }
  if dryer < 80 { reasons.push("wet") }
  if booth > 90 { reasons.push("runs") }
  if flash_off < 120 { reasons.push("blistered") }
  if flash_off > 900 { reasons.push("dusty") }
  if bake < 90 { reasons.push("underbaked") }
  if bake >= overbaked_at[panel.color] { reasons.push("overbaked") }
  reasons
}

fn report(panel: ModelPanel, time: Int) -> Text {
  reasons = reasons_for(panel)
  state = if reasons.is_empty() { "good" } else { "spoiled reasons={reasons.join(",")}" }
  row(panel, "{state} time={time}")
}

fn row(panel: ModelPanel, state: Str) -> Text {
  Figures { wash, dryer, booth, flash_off, oven, bake } = figures(panel)
  [
    "panel={panel.number} color={colors[panel.color]} state={state}",
    "wash={wash} dryer={dryer} booth={booth} flash_off={flash_off} oven={oven} bake={bake}\n",
  ].join(" ")
}
