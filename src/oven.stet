// The oven, and how fast it bakes paint.

pub type Temperature = Int where 20 <= it <= 220  // in °C

// The heat that bakes a panel 100%, which is ten minutes at 180 °C.
pub const full_bake = 48_000

// The heat that a panel receives in one second. Paint doesn't bake at 120 °C or less, and from
// 140 °C on, it bakes twice as fast for every 20 °C.
pub fn heat_per_second(temperature: Temperature) -> Size {
  // The claims about heat all call this, so it's held to README.md's curve.
  spec quarter = full_bake / 600 / 4
  spec points = [0, quarter, 2 * quarter, 4 * quarter, 8 * quarter, 16 * quarter]
  claim if temperature <= 120 { result == 0 }
  claim every i in 0..5 {
    spec above = temperature - (120 + 20 * i)
    if 0 <= above <= 20 {
      20 * result == points[i] * (20 - above) + points[i + 1] * above
    }
  }

  match temperature {
    ..=120 => 0
    121..=160 => temperature - 120
    161..=180 => 40 + 2 * (temperature - 160)
    181..=200 => 80 + 4 * (temperature - 180)
    else => 160 + 8 * (temperature - 200)
  }
}

claim 600 * heat_per_second(180) == full_bake

pub proof fn hotter_bakes_faster(cooler: Temperature, hotter: Temperature) {
  require cooler < hotter and hotter > 120
  claim heat_per_second(cooler) < heat_per_second(hotter)
}

// The oven is slow to follow its target, both up and down.
pub const seconds_per_degree = 6

pub type Oven { pub readonly temperature: Temperature = 180, pub target: Temperature = 180 }

pub fn Oven.new() -> Oven { Oven {} }

pub spec fn Oven.with_target(self, target: Temperature) -> Oven { Oven { ..self, target } }

pub fn Oven.step_toward_target(edit self) {
  claim (@target - @temperature).abs() == max((@target - old @temperature).abs() - 1, 0)

  @temperature += (@target - @temperature).sign()
}
