// One order: what was promised, and how far the line has got with it.
import ./colors { Color }

const name_bytes = ascii_set_where(c => c is 'a'..='z' | '0'..='9' | '-')

pub type OrderName = Text where 1 <= it.size <= 20 and it.bytes.all(byte => name_bytes.has(byte))
pub type OrderCount = Int where 1 <= it <= 20_000
pub type DueTime = Int where 0 <= it <= 1_000_000_000  // on the line's clock

// What a caller asks for. The count is of good panels.
pub data Terms { name: OrderName, count: OrderCount, color: Color, due: DueTime }

pub data Order {
  terms: Terms,
  hanging: Size = 0,
  good: Size = 0,
  spoiled: Size = 0,
  gap_hooks: Size = 0,  // how many hooks its next panel has had to let pass
}

// How many more panels it wants hung.
pub fn Order.waiting(self) -> Int { @terms.count - @good - @hanging }
