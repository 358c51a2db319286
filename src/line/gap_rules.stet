// Which hooks a run may leave empty, for the claims in hanging.stet and running.stet. None of this
// runs. There are two rules, and neither follows from the other.
//
// 1. `has_offered_every_hook_since` covers every panel, but only a hook at a time. It says that no
//    hook skips `fill_hook`, and leaves it to that function's claims to say what the hook gets. An
//    order's next hook can't be told in advance, since it depends on which panels get spoiled.
// 2. `has_served_queue_first_since` only covers LOAD's panels, but for a whole run. Their colors
//    are known at its start, so it names the very hook that each must take. It doesn't mention
//    `fill_hook` or `next_panel`, so it would catch a mistake in what those are claimed to do.
part of line

// **Rule 1.** Every hook that has arrived since `start` has gone through `fill_hook`, once.
spec fn Line.has_offered_every_hook_since(self, start: Line) -> Bool {
  earlier = start.arrivals.size
  start.arrivals.is_prefix_of(@arrivals)
    and @arrivals.size - earlier == @chain.moves - start.chain.moves
    and every i in earlier..@arrivals.size {
      @arrivals[i].hook == start.chain.moves + 1 + i - earlier
    }
}

pub spec data NextPanel { color: Color, order: Frozen<OrderName>? }

// Panels from LOAD go first, and then those of the first order that's short of panels.
spec fn next_panel(queue: Deque<Color>, book: Book) -> NextPanel? {
  if queue.first() is some(color) { return NextPanel { color, order: none } }
  order = try book.orders.first_where(order => is_short(order))
  NextPanel { color: order.terms.color, order: order.terms.name }
}

spec fn is_short(order: Order) -> Bool {
  order.state is :open and order.good + order.hanging < order.terms.count
}

// A hook that has reached the loading station, the panel that it was meant for, and whether that
// was hung.
pub spec data Arrival { hook: Int, next: NextPanel?, is_taken: Bool }

spec fn Arrival.is_gap(self) -> Bool { @next is not none and not @is_taken }

spec fn Arrival.is_gap_for(self, order: Order) -> Bool {
  not @is_taken and @next is some(next) and order.owns(next.order, @hook)
}

// **Rule 2.** Since `start`, LOAD's panels have been hung as fast as cleaning allows. Any other
// panel that has been given a number was hung after them, and any other gap has counted for an
// order.
spec fn Line.has_served_queue_first_since(self, start: Line) -> Bool {
  start.numbered.is_prefix_of(@numbered)
    and @numbered.size == max(start.numbered.size, @hooks.size)
    and @has_queue_missed_no_hook_since(start)
    and @gap_hooks - start.gap_hooks
      == @queue_gaps_since(start) + @book.gap_hooks() - start.book.gap_hooks()
}

// Since `start`, each panel from LOAD has taken the first hook that it could, and none is
// still waiting after its hook has come.
spec fn Line.has_queue_missed_no_hook_since(self, start: Line) -> Bool {
  start.hooks.is_prefix_of(@hooks)
    and (@queue.is_empty() or @chain.moves < @first_usable_hook(start, @hooks.size))
    and every i in start.hooks.size..min(@hooks.size, start.numbered.size) {
      @hooks[i] == @first_usable_hook(start, i)
    }
}

// The first hook to arrive after `start` that's far enough behind the panel before this one.
spec fn Line.first_usable_hook(self, start: Line, index: Int) -> Int {
  next = start.chain.moves + 1
  if not (0 < index <= @hooks.size and index < @numbered.size) { return next }
  max(next, @hooks[index - 1] + cleaning_hooks(@numbered[index - 1], @numbered[index]) + 1)
}

// How many hooks have arrived since `start` while a panel from LOAD was waiting, and weren't given
// one.
spec fn Line.queue_gaps_since(self, start: Line) -> Int {
  if start.queue.is_empty() { return 0 }
  last_wanted = if @queue.is_empty() {
    @hooks.get(start.numbered.size - 1) else 0
  } else {
    @chain.moves
  }

  last_wanted - start.chain.moves - (start.queue.size - @queue.size)
}
