// One panel, from the moment that it's hung: what it goes through, and how it's judged.
import ./colors { Color }
import ./layout { Zone, has_left }
import ./order { OrderName }
import ./oven { Temperature, full_bake, heat_per_second }

pub data Panel {
  number: Int,  // Panels count from 1, in the order they were hung.
  color: Color,
  hook: Int,                         // How many moves the chain had made when this panel was hung.
  order: Frozen<OrderName>? = none,  // the order that it was hung for, unless it came from LOAD
  exposure: Exposure = Exposure {},
}

// The seconds that a panel has spent in each zone that can harm it, and the heat it has received.
pub data Exposure {
  wash: Size = 0,
  dryer: Size = 0,
  booth: Size = 0,
  flash_off: Size = 0,
  oven: Size = 0,
  heat: Size = 0,
}

pub fn Exposure.add_second(edit self, zone: Zone, temperature: Temperature) {
  match zone {
    :loading | :cooling => {}
    :wash => @wash += 1
    :dryer => @dryer += 1
    :booth => @booth += 1
    :flash_off => @flash_off += 1
    :oven => {
      @oven += 1
      @heat += heat_per_second(temperature)
    }
  }
}

// Rounded down, so that it's under a limit exactly when the true figure is.
pub fn Exposure.bake_percent(self) -> Int { @heat * 100 / full_bake }

// The ways to spoil a panel, in the order that it meets them.
pub type Defect = dirty | etched | wet | runs | blistered | dusty | underbaked | overbaked

fn Panel.has_defect(self, defect: Defect) -> Bool {
  match defect {
    :dirty => @exposure.wash < 50
    :etched => @exposure.wash > 600
    :wet => @exposure.dryer < 80
    :runs => @exposure.booth > 90
    :blistered => @exposure.flash_off < 120
    :dusty => @exposure.flash_off > 900
    :underbaked => @exposure.bake_percent() < 90
    :overbaked => @exposure.bake_percent() >= @color.overbaked_at
  }
}

// Whether all of a panel's times, and its heat, are within README.md's limits.
pub spec fn Panel.is_good(self) -> Bool {
  50 <= @exposure.wash <= 600
    and @exposure.dryer >= 80
    and @exposure.booth <= 90
    and 120 <= @exposure.flash_off <= 900
    and 90 * full_bake <= 100 * @exposure.heat < @color.overbaked_at * full_bake
}

// What README.md means by "ruined": a panel that hangs at `position` has had too much of some zone,
// or too little of one that it has left. The numbers are written out again, so that a slip in
// `is_ruined_at` is caught.
pub spec fn Panel.counts_as_ruined_at(self, position: Int) -> Bool {
  @exposure.wash > 600
    or @exposure.booth > 90
    or @exposure.flash_off > 900
    or 100 * @exposure.heat >= @color.overbaked_at * full_bake
    or (position > 8 and @exposure.wash < 50)
    or (position > 18 and @exposure.dryer < 80)
    or (position > 31 and @exposure.flash_off < 120)
    or (position > 71 and 100 * @exposure.heat < 90 * full_bake)
}

// Judges a panel that has come off the line. It's good if this is empty.
pub fn Panel.defects(self) -> List<Defect> {
  // **Judging.** Every reason is given, by README.md's limits, and the bake is judged on the exact
  // heat.
  claim result.has(:underbaked) == (10 * @exposure.heat < 9 * full_bake)
    and result.has(:overbaked) == (100 * @exposure.heat >= @color.overbaked_at * full_bake)
  claim result.has(:dirty) == (@exposure.wash < 50)
    and result.has(:etched) == (@exposure.wash > 600)
    and result.has(:wet) == (@exposure.dryer < 80)
    and result.has(:runs) == (@exposure.booth > 90)
    and result.has(:blistered) == (@exposure.flash_off < 120)
    and result.has(:dusty) == (@exposure.flash_off > 900)

  // No bad panel is shipped, and no good one is scrapped.
  claim result.is_empty() == @is_good()

  Defect.all.filter(defect => @has_defect(defect))
}

// Whether a panel that hangs at `position` already has a defect that it can't lose. Too much of a
// zone is final at once, and too little only when the panel has left that zone.
pub fn Panel.is_ruined_at(self, position: Int) -> Bool {
  claim result == @counts_as_ruined_at(position)

  Defect.all.any(
    defect => @has_defect(defect) and match defect {
      :etched | :runs | :dusty | :overbaked => true
      :dirty => has_left(position, :wash)
      :wet => has_left(position, :dryer)
      :blistered => has_left(position, :flash_off)
      :underbaked => has_left(position, :oven)
    }
  )
}
