// Time passing: RUN, FINISH, and each second of them.
part of line

// Lets time pass, and returns the panels that came off.
pub fn Line.run(edit self, seconds: RunSeconds) -> List<Report> {
  claim @clock == old @clock + seconds
  claim @has_only_run_since(old self)
  claim @reports_in_order(result, old @chain.finished)
  claim @reported == old @reported + result
  claim result.size <= @chain.moves - old @chain.moves <= max_run_moves
  claim every report in result { is_true_report(@chain, report) }

  // Only a panel that comes off can leave fewer to do.
  claim if result.is_empty() { @panels_left() == old @panels_left() }

  // **Stops.** A stopped chain moves nothing.
  claim if old @is_stopped { result.is_empty() and @queue == old @queue }

  var finished = List<Report>()
  for second in 0..seconds {
    invariant @clock == old @clock + second
    invariant @has_only_run_since(old self)
    invariant @reported == old @reported + finished

    spec before = self
    if @tick() is some(report) { finished.push(report) }
    proof runs_join(old self, before, self)
  }

  finished
}

// Runs until the last panel has come off, or for as long as one run can last.
pub fn Line.finish(edit self) -> List<Report> fails Refusal {
  claim fails == old @is_stopped
  claim if fails { identical(self, old self) }
  claim if succeeds {
    @panels_left() == 0 or @clock == old @clock + max_run_seconds
  }

  // It doesn't run on after the last panel, so its time is the cost of the schedule.
  claim if succeeds and @panels_left() == 0 { @clock == (result.last()?.time else old @clock) }
  claim @clock <= old @clock + max_run_seconds

  claim @has_only_run_since(old self)
  claim if succeeds { @reports_in_order(result, old @chain.finished) }
  claim if succeeds { @reported == old @reported + result }
  claim if succeeds {
    result.size <= @chain.moves - old @chain.moves <= max_run_moves
  }

  claim if succeeds {
    every report in result { is_true_report(@chain, report) }
  }

  if @is_stopped { fail Refusal.chain_stopped }
  var finished = List<Report>()
  for second in 0..max_run_seconds {
    invariant @clock == old @clock + second
    invariant @has_only_run_since(old self)
    invariant @reported == old @reported + finished
    invariant finished.size <= @chain.moves - old @chain.moves
    invariant if @panels_left() == 0 { @clock == (finished.last()?.time else old @clock) }

    // The chain is looked at first, to save adding up the book every second.
    if @chain.panels.is_empty() and @panels_waiting() == 0 { break }
    spec before = self
    finished.append(@run(1))
    proof runs_join(old self, before, self)
  }

  finished
}

// Lets one second pass, and reports on the panel that came off, if there is one.
fn Line.tick(edit self) -> Report? {
  claim @clock == old @clock + 1
  claim @has_obeyed_controls_since(old self)
  claim @has_offered_every_hook_since(old self)
  claim @has_served_queue_first_since(old self)
  claim @book.has_only_counted_since(old @book)
  claim if old @is_stopped { @queue == old @queue }
  claim if result is some(report) {
    @reported == old @reported + [report]
      and report.time == @clock
      and @chain.moves > old @chain.moves
  } else {
    @reported == old @reported and @panels_left() == old @panels_left()
  }

  // The panels get the heat that the oven really has, and one that comes off carries all of it.
  claim @chain.history
    == old @chain.history + [Second { moves: old @chain.moves, temperature: old @oven.temperature }]
  claim if result is some(report) { is_true_report(@chain, report) }

  // **Gaps.** The next panel takes the first hook that's far enough behind the one before it.
  claim if @chain.moves > old @chain.moves and next_panel(@queue, @book) is some(next) {
    not @chain.can_hang(next.color)
  }

  // A hook counts as a gap exactly when it arrives, a panel waits, and none is hung.
  claim @gap_hooks
    == old @gap_hooks
      + Int(@chain.moves > old @chain.moves and @panels_waiting() > 0 and @hooks == old @hooks)

  @chain.expose(@oven.temperature)
  @clock += 1
  if @clock % seconds_per_degree == 0 { @oven.step_toward_target() }
  if @is_stopped { return none }

  travel = @travel + @speed
  @travel = travel % 60
  if travel < 60 { return none }

  // A spoiled panel is counted first, so that its remake can take the hook that has just arrived.
  report = @move_chain()
  @fill_hook()
  report
}

// Moves the chain on by a hook, and accounts for the panel that comes off, if there is one.
fn Line.move_chain(edit self) -> Report? {
  claim identical(self, Line { ..old self, chain: @chain, book: @book, reported: @reported })
  claim @chain.moves == old @chain.moves + 1 and @chain.history == old @chain.history
  claim @book.has_only_counted_since(old @book) and @book.gap_hooks() == old @book.gap_hooks()
  claim if result is some(report) {
    @reported == old @reported + [report] and report.time == @clock
  } else {
    @reported == old @reported and @panels_left() == old @panels_left()
  }

  panel = try @chain.advance()
  @book.count_finished(panel, @clock)
  report = Report { panel, time: @clock }
  @reported = proof_only(@reported + [report])
  report
}
