// Where things are along the line. A position counts hooks from the loading station, which is 0.

pub const booth_position = 19
pub const unloading_position = 80

// In the order that a panel meets them.
pub type Zone = loading | wash | dryer | booth | flash_off | oven | cooling

pub table zone_at(position: Int) -> Zone {
  ..=0    => :loading
  1..=8   => :wash
  9..=18  => :dryer
  19      => :booth
  20..=31 => :flash_off
  32..=71 => :oven
  else    => :cooling
}

pub fn has_left(position: Int, zone: Zone) -> Bool { Int(zone_at(position)) > Int(zone) }

claim every position: Int {
  (zone_at(position) is :booth) == (position == booth_position)
}
