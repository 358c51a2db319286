// Which hooks a run may leave empty. None of this runs.
part of line

// The first hook to arrive after `start` that's far enough behind the panel before this one.
spec fn Line.first_usable_hook(self, start: Line, index: Int) -> Int {
  next = start.chain.moves + 1
  if not (0 < index <= @hooks.size and index < @numbered.size) { return next }
  max(next, @hooks[index - 1] + cleaning_hooks(@numbered[index - 1], @numbered[index]) + 1)
}

// **Gaps.** Since `start`, each panel from LOAD has taken the first hook that it could, and none is
// still waiting after its hook has come.
spec fn Line.has_wasted_no_hook_since(self, start: Line) -> Bool {
  start.hooks.is_prefix_of(@hooks)
    and (@queue.is_empty() or @chain.moves < @first_usable_hook(start, @hooks.size))
    and every i in start.hooks.size..min(@hooks.size, start.numbered.size) {
      @hooks[i] == @first_usable_hook(start, i)
    }
}

// How many hooks have arrived since `start` while a panel from LOAD was waiting, and weren't given
// one.
spec fn Line.gaps_since(self, start: Line) -> Int {
  if start.queue.is_empty() { return 0 }
  last_wanted = if @queue.is_empty() {
    @hooks.get(start.numbered.size - 1) else 0
  } else {
    @chain.moves
  }

  last_wanted - start.chain.moves - (start.queue.size - @queue.size)
}

// Since `start`, LOAD's panels have been hung as fast as cleaning allows. Any other panel that has
// been given a number was hung after them, and any other gap has counted for an order.
spec fn Line.has_hung_in_turn_since(self, start: Line) -> Bool {
  start.numbered.is_prefix_of(@numbered)
    and @numbered.size == max(start.numbered.size, @hooks.size)
    and @has_wasted_no_hook_since(start)
    and @gap_hooks - start.gap_hooks
      == @gaps_since(start) + @book.gap_hooks() - start.book.gap_hooks()
}

// Every hook that has arrived since `start` has gone through `fill_hook`, once.
spec fn Line.has_offered_every_hook_since(self, start: Line) -> Bool {
  earlier = start.arrivals.size
  start.arrivals.is_prefix_of(@arrivals)
    and @arrivals.size - earlier == @chain.moves - start.chain.moves
    and every i in earlier..@arrivals.size {
      @arrivals[i].hook == start.chain.moves + 1 + i - earlier
    }
}
