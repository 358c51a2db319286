// Which panel a hook is meant for, and a record of each hook that has reached the loading station.
// None of this runs. It's for the claims in line.stet, and shares no code with what they check.
import ./book { Book }
import ./colors { Color }
import ./order { Order, OrderName }

pub spec data NextPanel { color: Color, order: Frozen<OrderName>? }

// Panels from LOAD go first, and then those of the first order that's short of panels.
pub spec fn next_panel(queue: Deque<Color>, book: Book) -> NextPanel? {
  if queue.first() is some(color) { return NextPanel { color, order: none } }
  order = try book.orders.first_where(order => is_short(order))
  NextPanel { color: order.terms.color, order: order.terms.name }
}

spec fn is_short(order: Order) -> Bool {
  order.state is :open and order.good + order.hanging < order.terms.count
}

pub spec data Arrival { hook: Int, next: NextPanel?, is_taken: Bool }

pub spec fn Arrival.is_gap(self) -> Bool { @next is not none and not @is_taken }

pub spec fn Arrival.is_gap_for(self, order: Order) -> Bool {
  not @is_taken and @next is some(next) and order.owns(next.order, @hook)
}
