// The book of orders, in the sequence that they're served.
import ./order { Order, Terms }
import ./refusal { Refusal }

const max_orders = 250

pub type Book { pub readonly orders: List<Order> = [] }

pub fn Book.new() -> Book { Book {} }

pub spec fn Book.has(self, name: Str) -> Bool { @orders.any(order => order.terms.name == name) }

fn Book.index_of(self, name: Str) -> Size? { @orders.find_where(order => order.terms.name == name) }

// Puts an order at the end, and returns its place.
pub fn Book.add(edit self, terms: Terms) -> Int fails Refusal {
  if @index_of(terms.name) is not none { fail Refusal.name_taken }
  if @orders.size == max_orders { fail Refusal.book_full }
  @orders.push(Order { terms })
  @orders.size
}
