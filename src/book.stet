// The book of orders, in the sequence that they're served.
import ./order { Order, OrderCount, Terms }
import ./panel { Panel }
import ./refusal { Refusal }

const max_orders = 250

pub type Place = Int where 1 <= it <= max_orders

pub type Book { pub readonly orders: List<Order> = [] }
  // This is README.md's number, written out again so that a slip in `max_orders` is caught.
  claim @orders.size <= 250
  claim every j, later in @orders {
    every i in 0..j { @orders[i].terms.name != later.terms.name }
  }
  // **Counts.** An order never gets more good panels than its count.
  claim every order in @orders { order.good <= order.terms.count }
  claim every order in @orders {
    order.state is :canceled or (order.state is :done) == (order.good == order.terms.count)
  }

pub fn Book.new() -> Book { Book {} }

// The next five say all that each request does to the book.
pub spec fn Book.has_only_added_since(self, start: Book, terms: Terms, moves: Size) -> Bool {
  @orders
    == start.orders + [
      Order {
        terms,
        state: :open,
        hanging: 0,
        good: 0,
        last_good_at: 0,
        spoiled: 0,
        gap_hooks: 0,
        taken_at: proof_only(moves),
      },
    ]
}

pub spec fn Book.has_only_moved_since(self, start: Book, name: Str, place: Place) -> Bool {
  from = start.orders.find_where(order => order.is_named(name)) else return false
  to = min(place, start.orders.size) - 1
  @orders.get(to) == start.orders[from] and @orders.without(to) == start.orders.without(from)
}

pub spec fn Book.has_only_resized_since(self, start: Book, name: Str, count: OrderCount) -> Bool {
  @orders.size == start.orders.size and every i, order in start.orders {
    @orders[i]
      == if order.is_named(name) {
        Order {
          ..order,
          terms: Terms { ..order.terms, count },
          state: if order.good == count { :done } else { :open },
        }
      } else {
        order
      }
  }
}

pub spec fn Book.has_only_canceled_since(self, start: Book, name: Str) -> Bool {
  @orders.size == start.orders.size and every i, order in start.orders {
    @orders[i] == if order.is_named(name) { Order { ..order, state: :canceled } } else { order }
  }
}

pub spec fn Book.has_only_purged_since(self, start: Book) -> Bool {
  @orders
    == start.orders.filter(order => not (order.state is :done | :canceled and order.hanging == 0))
}

// The book has the same orders as at `start`, in the same sequence. None has been canceled, and one
// that was closed still is. A done one keeps its finishing time.
pub spec fn Book.has_only_counted_since(self, start: Book) -> Bool {
  @orders.size == start.orders.size and every i, order in start.orders {
    @orders[i].terms == order.terms
      and @orders[i].taken_at == order.taken_at
      and if order.state is :open {
        @orders[i].state is not :canceled
      } else {
        @orders[i].state == order.state
      }
      and if order.state is :done { @orders[i].last_good_at == order.last_good_at }
  }
}

// Claims find an order by `named`, and code by `index_of`, so that a slip in either is caught.
pub spec fn Book.named(self, name: Str) -> Order? {
  @orders.first_where(order => order.is_named(name))
}

pub fn Book.index_of(self, name: Str) -> Size? {
  @orders.find_where(order => order.terms.name.value == name)
}

// Puts an order at the end, and returns its place.
pub fn Book.add(edit self, terms: Terms, taken_at: ProofOnly<Size>) -> Int fails Refusal {
  claim if succeeds { @has_only_added_since(old self, terms, taken_at) }

  if @index_of(terms.name.value) is not none { fail Refusal.name_taken }
  if @orders.size == max_orders { fail Refusal.book_full }
  @orders.push(Order { terms, taken_at })
  @orders.size
}

// Puts an order at a place, or last if the book is shorter, and returns the place that it got.
pub fn Book.move(edit self, name: Str, place: Place) -> Int fails Refusal {
  claim if succeeds { @has_only_moved_since(old self, name, place) }

  from = @index_of(name) else fail Refusal.no_such_order
  to = min(place, @orders.size) - 1
  order = @orders.remove(from)
  @orders.insert(to, order)
  to + 1
}

// Gives an open order a new count, and returns how many of its panels now wait.
pub fn Book.set_count(edit self, index: Size, count: OrderCount) -> Int {
  proved require index < @orders.size
  proved require @orders[index].state is :open and @orders[index].good <= count

  edit order = @orders[index]
  order.terms.count = count
  if order.good == count { order.state = :done }
  order.waiting()
}

// Hangs nothing more for an open order, and returns how many of its panels were waiting.
pub fn Book.cancel(edit self, name: Str) -> Int fails Refusal {
  claim if succeeds { @has_only_canceled_since(old self, name) }
  claim if succeeds { result == (old self).waiting() - @waiting() }

  index = @index_of(name) else fail Refusal.no_such_order
  if @orders[index].state is not :open { fail Refusal.order_closed }
  dropped = @orders[index].waiting()
  @orders[index].state = :canceled
  dropped
}

// Removes the orders that nothing more can happen to, and returns how many there were.
pub fn Book.purge(edit self) -> Int {
  claim @has_only_purged_since(old self)

  before = @orders.size
  @orders.retain(order => order.state is :open or order.hanging > 0)
  before - @orders.size
}

// How many hooks have been left empty for the orders that are in the book.
pub spec fn Book.gap_hooks(self) -> Int { @orders.sum(order => order.gap_hooks) }

// How many panels the orders want hung.
pub fn Book.waiting(self) -> Int { @orders.sum(order => order.waiting()) }

// The index of the first order that has a panel waiting.
pub fn Book.next(self) -> Size? { @orders.find_where(order => order.waiting() > 0) }

pub fn Book.count_hung(edit self, index: Size) {
  proved require index < @orders.size and @orders[index].waiting() > 0

  @orders[index].hanging += 1
}

pub fn Book.count_gap(edit self, index: Size) { @orders[index].gap_hooks += 1 }

// Counts a panel that came off at `time` for its order, if it has one.
pub fn Book.count_finished(edit self, panel: Panel, time: Size) {
  proved require every order in @orders {
    if panel.order == order.terms.name and panel.is_good() { order.good < order.terms.count }
  }

  name = panel.order else return
  index =
    @index_of(name.value) else panic("an order stays in the book while it has a panel hanging")
  @orders[index].count_finished(panel.defects().is_empty(), time)
}
