// What happens to each hook that arrives at the loading station.
part of line

// The panel that's next to be hung. One from LOAD has no order, and so no index in the book.
data Candidate { color: Color, order: Frozen<OrderName>? = none, book_index: Size? = none }

// Claims use `next_panel` for this choice, so that a slip here is caught.
fn Line.choose_candidate(self) -> Candidate? {
  if @queue.first() is some(color) { return Candidate { color } }
  book_index = try @book.next()
  terms = @book.orders[book_index].terms
  Candidate { color: terms.color, order: terms.name, book_index }
}

// Gives the hook that has just arrived to the next panel, unless it has to stay empty for that one.
fn Line.fill_hook(edit self) {
  proved require every order in @book.orders { order.taken_at < @chain.moves }

  spec next = next_panel(old @queue, old @book)
  spec is_taken = next is some(wanted) and (old @chain).can_hang(wanted.color)

  // **Hanging.** The hook takes the next panel if cleaning allows, and never any other.
  claim if is_taken and next is some(wanted) {
    @chain.panels
      == old @chain.panels + [
        Panel {
          number: old @hooks.size + 1,
          color: wanted.color,
          hook: @chain.moves,
          order: wanted.order,
        },
      ]
  } else {
    @chain.panels == old @chain.panels
  }

  // Every hook is recorded, with what was next and whether it was hung.
  claim @arrivals == old @arrivals + [Arrival { hook: @chain.moves, next, is_taken }]
  claim @hooks == old @hooks or @hooks == old @hooks + [@chain.moves]

  // **Gaps.** The hook isn't left free for a panel that could take it. It counts as a gap exactly
  // when it stays empty though a panel waits.
  claim if next_panel(@queue, @book) is some(wanted) { not @chain.can_hang(wanted.color) }
  claim @gap_hooks == old @gap_hooks + Int(@panels_waiting() > 0 and @hooks == old @hooks)

  // Hanging a panel leaves as many to finish, and changes no order's terms.
  claim @panels_left() == old @panels_left()
  claim @book.has_only_counted_since(old @book)

  // While the queue has a panel, the hook is for that one, and the book is left alone. After that,
  // a panel gets a new number as it's hung, and a gap counts for an order too.
  claim if old @queue.first() is some(color) {
    @numbered == old @numbered
      and identical(@book, old @book)
      and (@hooks.size > old @hooks.size) == (old @chain).can_hang(color)
  } else {
    @queue.is_empty()
      and (old @numbered).is_prefix_of(@numbered)
      and @gap_hooks - old @gap_hooks == @book.gap_hooks() - old @book.gap_hooks()
  }

  candidate = @choose_candidate()
  @arrivals = proof_only(@arrivals + [Arrival { hook: @chain.moves, next, is_taken }])
  Candidate { color, order, book_index } = candidate else return

  if not @chain.try_hang(color, order) {
    @gap_hooks += 1
    if book_index is some(index) { @book.count_gap(index) }
    return
  }

  @hooks = proof_only(@hooks + [@chain.moves])
  if book_index is some(index) {
    @book.count_hung(index)
    @numbered = proof_only(@numbered + [color])
  } else {
    @queue.pop_front()
  }
}
