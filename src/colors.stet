// The paints, and what it costs to change from one to another.

// A higher `shade` is darker. `overbaked_at` is the percentage of a full bake that discolors the
// paint.
pub table Color | shade: Int | overbaked_at: Int {
  white         | 0          | 130
  silver        | 1          | 150
  red           | 2          | 140
  blue          | 3          | 160
  black         | 4          | 200
}

// How many empty hooks have to pass the booth between a panel of one color and the next panel.
// Traces of dark paint show in a lighter one, so that direction takes longer.
pub fn cleaning_hooks(from: Color, to: Color) -> Size {
  // No change of color is free, and staying with a color always is.
  claim if from == to { result == 0 } else { result >= 3 }

  if from == to { return 0 }
  if to.shade > from.shade { 3 } else { 3 + 2 * (from.shade - to.shade) }
}
