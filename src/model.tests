// A slow, plain paint line, written from README.md. It has a slot for each hook, and shares no code
// with the real one.

const colors: List<Text> = ["white", "silver", "red", "blue", "black"]
const overbaked_at = [130, 150, 140, 160, 200]
const gaps = [[0, 3, 3, 3, 3], [5, 0, 3, 3, 3], [7, 5, 0, 3, 3], [9, 7, 5, 0, 3], [11, 9, 7, 5, 0]]

pub type ColorIndex = Int where 0 <= it < 5

pub fn color_name(color: ColorIndex) -> Text { colors[color] }

data ModelPanel { number: Int, color: ColorIndex, seconds_at: [Int; 80] = [0; 80], heat: Int = 0 }

pub type Model {
  pub speed: Int = 4,
  pub target: Int = 180,
  pub is_stopped: Bool = false,
  pub readonly reports: List<Text> = [],
  time: Int = 0,
  travel: Int = 0,
  temperature: Int = 180,
  loaded: Int = 0,
  queue: List<ModelPanel> = [],
  hooks: List<ModelPanel?> = List.filled(80, none),
  last_hung: ColorIndex? = none,
  empty_since_hung: Int = 0,
  last_sprayed: Text = "clean",
  gap_hooks: Int = 0,
}

pub fn Model.new() -> Model { Model {} }

pub fn Model.load(edit self, color: ColorIndex) {
  @loaded += 1
  @queue.push(ModelPanel { number: @loaded, color })
}

pub fn Model.pass_second(edit self) {
  heat = heat_at(@temperature)
  for position in 0..80 {
    if edit @hooks[position] is some(panel) {
      panel.seconds_at[position] += 1
      if 32 <= position < 72 { panel.heat += heat }
    }
  }

  @time += 1
  if @time % 6 == 0 and @temperature < @target { @temperature += 1 }
  if @time % 6 == 0 and @temperature > @target { @temperature -= 1 }
  if not @is_stopped { @travel += @speed }
  if @travel >= 60 {
    @travel -= 60
    @move_chain()
  }
}

fn Model.move_chain(edit self) {
  if @hooks.remove(79) is some(panel) { @reports.push(report(panel, @time)) }
  @hooks.insert(0, none)
  if @hooks[19] is some(panel) { @last_sprayed = colors[panel.color] }

  if @queue.first() is some(next) {
    needed = if @last_hung is some(last) { gaps[last][next.color] } else { 0 }
    if @empty_since_hung >= needed {
      @last_hung = next.color
      @empty_since_hung = 0
      @hooks[0] = @queue.remove(0)
      return
    }

    @gap_hooks += 1
  }

  @empty_since_hung += 1
}

pub fn Model.status(self) -> Text {
  good = @reports.count(each => each.contains("state=good"))
  [
    "OK line=live time={@time} chain={if @is_stopped { "stopped" } else { "running" }}",
    "speed={@speed} heat={@target} temperature={@temperature} booth={@last_sprayed}",
    "waiting={@queue.size} hanging={@hooks.count(hook => hook is not none)}",
    "gap_hooks={@gap_hooks} good={good} spoiled={@reports.size - good}\n",
  ].join(" ")
}

// A straight line between each two of the points at 120, 140, 160, 180, 200 and 220 °C.
fn heat_at(temperature: Int) -> Int {
  if temperature <= 120 { return 0 }
  points = [0, 20, 40, 80, 160, 320]
  below = (temperature - 121) / 20
  points[below] + (points[below + 1] - points[below]) * (temperature - 120 - 20 * below) / 20
}

fn report(panel: ModelPanel, time: Int) -> Text {
  wash = panel.seconds_at[1..9].sum()
  dryer = panel.seconds_at[9..19].sum()
  booth = panel.seconds_at[19]
  flash_off = panel.seconds_at[20..32].sum()
  oven = panel.seconds_at[32..72].sum()
  bake = panel.heat / 480

  var reasons = List<Text>()
  if wash < 50 { reasons.push("dirty") }
  if wash > 600 { reasons.push("etched") }
  if dryer < 80 { reasons.push("wet") }
  if booth > 90 { reasons.push("runs") }
  if flash_off < 120 { reasons.push("blistered") }
  if flash_off > 900 { reasons.push("dusty") }
  if bake < 90 { reasons.push("underbaked") }
  if bake >= overbaked_at[panel.color] { reasons.push("overbaked") }

  state = if reasons.is_empty() { "good" } else { "spoiled reasons={reasons.join(",")}" }
  [
    "OK panel={panel.number} color={colors[panel.color]} state={state} time={time}",
    "wash={wash} dryer={dryer} booth={booth} flash_off={flash_off} oven={oven} bake={bake}\n",
  ].join(" ")
}
