// The requests that change the book, and how an order's figures are tied to its panels.
part of line

// Nothing has changed since `start` but the book. So no hanging panel has.
pub spec fn Line.has_only_changed_book_since(self, start: Line) -> Bool {
  identical(self, Line { ..start, book: @book })
}

pub fn Line.add_order(edit self, terms: Terms) -> Int fails Refusal {
  @book.add(terms, proof_only(@chain.moves))
}

pub fn Line.move_order(edit self, name: Str, place: Place) -> Int fails Refusal {
  @book.move(name, place)
}

// **Cuts.** Only an open order's good and unruined panels stand in the way of a new count.
pub spec fn Line.resize_refusal(self, name: Str, count: OrderCount) -> Refusal? {
  order = @book.named(name) else return :no_such_order
  if order.state is not :open { return :order_closed }
  least = least_count(@chain, order)
  if count < least { :count_too_low(least) } else { none }
}

// Gives an open order a new count, and returns how many of its panels now wait.
pub fn Line.resize_order(edit self, name: Str, count: OrderCount) -> Int fails Refusal {
  claim if (old self).resize_refusal(name, count) is some(refusal) {
    fails refusal
  } else {
    succeeds and @book.has_only_resized_since(old @book, name, count)
  }

  claim if succeeds {
    @book.named(name) is some(resized) and result == max(count - resized.good - resized.hanging, 0)
  }

  index = @book.index_of(name) else fail Refusal.no_such_order
  order = @book.orders[index]
  if order.state is not :open { fail Refusal.order_closed }

  // A hanging panel can't be taken back, and may yet come off good unless it's ruined.
  least = order.good + order.hanging - @chain.ruined_for(name)
  if count < least { fail Refusal.count_too_low(least) }
  @book.set_count(index, count)
}

pub fn Line.cancel_order(edit self, name: Str) -> Int fails Refusal { @book.cancel(name) }

pub fn Line.purge_orders(edit self) -> Int { @book.purge() }

// An order's good panels, and its hanging ones that aren't ruined.
spec fn least_count(chain: Chain, order: Order) -> Int {
  order.good + chain.panels.count(panel => {
    order.owns(panel.order, panel.hook) and not panel.counts_as_ruined_at(chain.moves - panel.hook)
  })
}

// An order's totals are those of the reports on its panels, and so is its last good panel's time.
spec fn has_true_totals(order: Order, reported: [Report]) -> Bool {
  own = reported.filter(report => order.owns(report.panel.order, report.panel.hook))
  order.good == own.count(report => report.panel.is_good())
    and order.spoiled == own.count(report => not report.panel.is_good())
    and if own.last_where(report => report.panel.is_good()) is some(last) {
      order.last_good_at == last.time
    }
}
