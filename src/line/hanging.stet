// What happens to each hook that arrives at the loading station.
part of line

// Gives the hook that has just arrived to the next panel, unless it has to stay empty for that one.
fn Line.fill_hook(edit self) {
  proved require every order in @book.orders { order.taken_at < @chain.moves }

  spec next = next_panel(old @queue, old @book)
  spec is_taken = next is some(wanted) and (old @chain).can_hang(wanted.color)

  // **Hanging.** The hook takes the next panel if cleaning allows, and never any other.
  claim if is_taken and next is some(wanted) {
    @chain.panels
      == old @chain.panels + [
        Panel {
          number: old @hooks.size + 1,
          color: wanted.color,
          hook: @chain.moves,
          order: wanted.order,
        },
      ]
  } else {
    @chain.panels == old @chain.panels
  }

  claim @arrivals == old @arrivals + [Arrival { hook: @chain.moves, next, is_taken }]

  // The rest is what `tick` needs.
  claim if next_panel(@queue, @book) is some(wanted) { not @chain.can_hang(wanted.color) }
  claim @gap_hooks == old @gap_hooks + Int(@panels_waiting() > 0 and @hooks == old @hooks)
  claim @panels_left() == old @panels_left()
  claim @book.has_only_counted_since(old @book)
  claim @hooks == old @hooks or @hooks == old @hooks + [@chain.moves]
  claim if old @queue.first() is some(color) {
    @numbered == old @numbered
      and identical(@book, old @book)
      and (@hooks.size > old @hooks.size) == (old @chain).can_hang(color)
  } else {
    @queue.is_empty()
      and (old @numbered).is_prefix_of(@numbered)
      and @gap_hooks - old @gap_hooks == @book.gap_hooks() - old @book.gap_hooks()
  }

  @arrivals = proof_only(@arrivals + [Arrival { hook: @chain.moves, next, is_taken }])
  if @queue.first() is some(color) {
    if @chain.try_hang(color) {
      @queue.pop_front()
      @hooks = proof_only(@hooks + [@chain.moves])
    } else {
      @gap_hooks += 1
    }
  } else if @book.next() is some(index) {
    Terms { name, color, .. } = @book.orders[index].terms
    if @chain.try_hang(color, name) {
      @book.count_hung(index)
      @numbered = proof_only(@numbered + [color])
      @hooks = proof_only(@hooks + [@chain.moves])
    } else {
      @book.count_gap(index)
      @gap_hooks += 1
    }
  }
}
