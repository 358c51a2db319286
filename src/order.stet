// One order: what was promised, and how far the line has got with it.
import ./colors { Color }

const name_bytes = ascii_set_where(c => c is 'a'..='z' | '0'..='9' | '-')

pub type OrderName = Text where 1 <= it.size <= 20 and it.bytes.all(byte => name_bytes.has(byte))
pub type OrderCount = Int where 1 <= it <= 20_000
pub type DueTime = Int where 0 <= it <= 1_000_000_000  // on the line's clock

// What a caller asks for. The count is of good panels. The name is shared with the order's panels,
// since a copy in each of 20,000 reports would take more memory than a caller is given.
pub data Terms { name: Frozen<OrderName>, count: OrderCount, color: Color, due: DueTime }

pub type OrderState = open | done | canceled

pub data Order {
  terms: Terms,
  state: OrderState = :open,
  hanging: Size = 0,
  good: Size = 0,
  last_good_at: Size = 0,  // when its latest good panel came off, if it has one
  spoiled: Size = 0,
  gap_hooks: Size = 0,  // how many hooks its next panel has had to let pass
  // How many moves the chain had made when it was taken. This tells it from a purged order that had
  // the same name.
  taken_at: ProofOnly<Size>,
}

pub spec fn Order.is_named(self, name: Str) -> Bool { @terms.name.value == name }

// Whether a hook that was meant for an order of that name was meant for this one.
pub spec fn Order.owns(self, name: Frozen<OrderName>?, hook: Int) -> Bool {
  name == @terms.name and hook > @taken_at
}

// How many more panels it wants hung. A spoiled panel is neither good nor hanging, so it's remade.
// After a cut, ruined panels that still hang can take it past its count.
pub fn Order.waiting(self) -> Int {
  if @state is :open { max(@terms.count - @good - @hanging, 0) } else { 0 }
}

// Counts one of its panels, which came off at `time`.
pub fn Order.count_finished(edit self, is_good: Bool, time: Size) {
  @hanging -= 1
  if is_good {
    @good += 1
    @last_good_at = time
  } else {
    @spoiled += 1
  }

  if @state is :open and @good == @terms.count { @state = :done }
}
