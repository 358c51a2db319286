// One panel, from the moment that it's hung.
import ./colors { Color }

pub data Panel {
  number: Int,  // Panels count from 1, in the order they were hung.
  color: Color,
  hook: Int,  // How many moves the chain had made when this panel was hung.
}
