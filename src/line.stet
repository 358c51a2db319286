// The whole line: its clock, its controls, and the panels that wait to be hung. Nothing here reads
// a real clock, so the same commands always give the same results.
import ./arrival { Arrival, next_panel }
import ./book { Book, Place }
import ./chain { Chain, Second, has_true_times, heat_received }
import ./colors { Color, cleaning_hooks }
import ./order { Order, OrderCount, Terms }
import ./oven { Oven, Temperature, seconds_per_degree }
import ./panel { Panel }
import ./refusal { Refusal }

pub const max_queued = 20_000
pub const max_run_seconds = 24 * 60 * 60
const max_run_moves = 24 * 60 * 10  // a day at top speed

pub type Speed = Int where 1 <= it <= 10  // hooks a minute
pub type PanelCount = Int where 1 <= it <= max_queued
pub type RunSeconds = Int where 1 <= it <= max_run_seconds

// A panel that has come off the line, and the time when it did.
pub data Report { panel: Panel, time: Size }

// How far the chain has traveled since its last move, in sixtieths of a hook.
type Travel = Int where 0 <= it < 60

pub type Line {
  pub readonly clock: Size = 0,  // in seconds
  pub readonly is_stopped: Bool = false,
  pub readonly speed: Speed = 4,
  pub readonly travel: Travel = 0,
  pub readonly oven: Oven = Oven.new(),
  pub readonly chain: Chain = Chain.new(),
  pub readonly queue: Deque<Color> = Deque(),  // LOAD's panels, which go before any order's
  pub readonly book: Book = Book.new(),
  pub readonly gap_hooks: Size = 0,  // how many hooks a waiting panel has had to let pass
  // The color of every panel that has a number, in order. A panel from LOAD gets its number at
  // once, and an order's when it's hung.
  pub readonly numbered: ProofOnly<List<Color>> = proof_only([]),
  // The hook of every panel that was ever hung, in order.
  pub readonly hooks: ProofOnly<List<Int>> = proof_only([]),
  // The report on every panel that has ever come off, in order.
  pub readonly reported: ProofOnly<List<Report>> = proof_only([]),
  // What `fill_hook` did with every hook that has ever arrived, in order.
  pub readonly arrivals: ProofOnly<List<Arrival>> = proof_only([]),
}
  claim @queue.size <= max_queued
  // No second passes without acting on the panels.
  claim @chain.history.size == @clock
  // No panel is lost or made up, and each has the color that it was loaded or ordered in.
  claim @numbered.size == @chain.finished + @chain.panels.size + @queue.size
  claim every i, panel in @chain.panels { panel.color == @numbered[@chain.finished + i] }
  claim every i in 0..@queue.size {
    @queue[i] == @numbered[@chain.finished + @chain.panels.size + i]
  }
  // Each panel that has come off has one report, which stays true however long the line runs.
  claim @reported.size == @chain.finished
  claim every i, report in @reported {
    report.panel.number == i + 1 and report.panel.color == @numbered[i]
  }
  claim every report in @reported { is_true_report(@chain, report) }
  // A panel keeps the hook that it was hung on.
  claim @hooks.size == @chain.finished + @chain.panels.size
  claim every i, report in @reported { report.panel.hook == @hooks[i] }
  claim every i, panel in @chain.panels { panel.hook == @hooks[@chain.finished + i] }
  // **Orders.** Each panel counts once, for the order that it was hung for. That order has the
  // panel's color, and stays in the book while the panel hangs.
  claim every order in @book.orders { order.taken_at <= @chain.moves }
  claim every panel in @chain.panels {
    panel.order is none or any order in @book.orders {
      order.owns(panel.order, panel.hook) and order.terms.color == panel.color
    }
  }
  claim every order in @book.orders {
    order.hanging == @chain.panels.count(panel => order.owns(panel.order, panel.hook))
  }
  claim every order in @book.orders { has_true_totals(order, @reported) }
  // **Counts.** An order never gets more good panels than its count, or has more on their way.
  claim every order in @book.orders { least_count(@chain, order) <= order.terms.count }
  // Only `fill_hook` hangs a panel or counts a gap, and a gap counts for the order that was next.
  claim every arrival in @arrivals { arrival.hook <= @chain.moves }
  claim @hooks.size == @arrivals.count(arrival => arrival.is_taken)
  claim @gap_hooks == @arrivals.count(arrival => arrival.is_gap())
  claim every order in @book.orders {
    order.gap_hooks == @arrivals.count(arrival => arrival.is_gap_for(order))
  }

// An order's totals are those of the reports on its panels, and so is its last good panel's time.
spec fn has_true_totals(order: Order, reported: [Report]) -> Bool {
  own = reported.filter(report => order.owns(report.panel.order, report.panel.hook))
  order.good == own.count(report => report.panel.is_good())
    and order.spoiled == own.count(report => not report.panel.is_good())
    and if own.last_where(report => report.panel.is_good()) is some(last) {
      order.last_good_at == last.time
    }
}

// **Heat.** The panel has gone all the way, and has all the heat that its hook received, and all
// its time in each zone. The report's time is the second when that hook got to position 80.
// That's README.md's number, written out again so that a slip in `unloading_position` is caught.
spec fn is_true_report(chain: Chain, report: Report) -> Bool {
  hook = report.panel.hook
  chain.moves - hook >= 80
    and report.panel.exposure.heat == heat_received(chain.history, hook)
    and has_true_times(chain.history, report.panel)
    and report.time == chain.history.count(second => second.moves - hook < 80)
}

// An order's good panels, and its hanging ones that aren't ruined.
spec fn least_count(chain: Chain, order: Order) -> Int {
  order.good + chain.panels.count(panel => {
    order.owns(panel.order, panel.hook) and not panel.counts_as_ruined_at(chain.moves - panel.hook)
  })
}

pub fn Line.new() -> Line { Line {} }

// The chain keeps its place between two hooks, and goes on from there when it's started.
pub fn Line.stop(edit self) { @is_stopped = true }

pub fn Line.start(edit self) { @is_stopped = false }

pub fn Line.set_speed(edit self, speed: Speed) { @speed = speed }

pub fn Line.set_heat(edit self, target: Temperature) { @oven.target = target }

// The same line with one control changed, for claims that a request changes nothing else.
pub spec fn Line.with_stopped(self, is_stopped: Bool) -> Line { Line { ..self, is_stopped } }

pub spec fn Line.with_speed(self, speed: Speed) -> Line { Line { ..self, speed } }

pub spec fn Line.with_heat(self, target: Temperature) -> Line {
  Line { ..self, oven: @oven.with_target(target) }
}

// Nothing has happened since `start`, but that panels of these colors have joined the queue.
pub spec fn Line.has_only_loaded_since(self, start: Line, colors: [Color]) -> Bool {
  @numbered == start.numbered + colors
    and identical(self, Line { ..start, queue: @queue, numbered: @numbered })
}

// Puts panels at the back of the queue, and returns the number that the first of them will have.
pub fn Line.load(edit self, count: PanelCount, color: Color) -> Int fails Refusal {
  claim succeeds == (old @queue.size + count <= max_queued)
  claim if fails { identical(self, old self) }
  claim if succeeds {
    result == old @numbered.size + 1 and @numbered == old @numbered + List.filled(count, color)
  }

  if @queue.size + count > max_queued { fail Refusal.queue_full }
  first = @chain.hung() + @queue.size + 1
  for _ in 0..count { @queue.push_back(color) }
  @numbered = proof_only(@numbered + List.filled(count, color))
  first
}

// Nothing has changed since `start` but the book. So no hanging panel has.
pub spec fn Line.has_only_changed_book_since(self, start: Line) -> Bool {
  identical(self, Line { ..start, book: @book })
}

pub fn Line.add_order(edit self, terms: Terms) -> Int fails Refusal {
  @book.add(terms, proof_only(@chain.moves))
}

pub fn Line.move_order(edit self, name: Str, place: Place) -> Int fails Refusal {
  @book.move(name, place)
}

// **Cuts.** Only an open order's good and unruined panels stand in the way of a new count.
pub spec fn Line.resize_refusal(self, name: Str, count: OrderCount) -> Refusal? {
  order = @book.named(name) else return :no_such_order
  if order.state is not :open { return :order_closed }
  least = least_count(@chain, order)
  if count < least { :count_too_low(least) } else { none }
}

// Gives an open order a new count, and returns how many of its panels now wait.
pub fn Line.resize_order(edit self, name: Str, count: OrderCount) -> Int fails Refusal {
  claim if (old self).resize_refusal(name, count) is some(refusal) {
    fails refusal
  } else {
    succeeds and @book.has_only_resized_since(old @book, name, count)
  }

  index = @book.index_of(name) else fail Refusal.no_such_order
  order = @book.orders[index]
  if order.state is not :open { fail Refusal.order_closed }

  // A hanging panel can't be taken back, and may yet come off good unless it's ruined.
  least = order.good + order.hanging - @chain.ruined_for(name)
  if count < least { fail Refusal.count_too_low(least) }
  @book.set_count(index, count)
}

pub fn Line.cancel_order(edit self, name: Str) -> Int fails Refusal { @book.cancel(name) }

pub fn Line.purge_orders(edit self) -> Int { @book.purge() }

// **Order.** Each panel that came off after the first `earlier` ones is reported once, in its turn
// and in the color that it was loaded or ordered in.
spec fn Line.reports_in_order(self, reports: [Report], earlier: Size) -> Bool {
  reports.size == @chain.finished - earlier and every i, report in reports {
    report.panel.number == earlier + i + 1 and @numbered.get(earlier + i) == report.panel.color
  }
}

// The oven's temperature at a later time, if the controls are left alone. It moves a degree toward
// its target at each multiple of six seconds.
spec fn Line.temperature_at(self, time: Int) -> Int {
  steps = time / 6 - @clock / 6
  min(max(@oven.target, @oven.temperature - steps), @oven.temperature + steps)
}

// How far the chain will have traveled by then, in sixtieths of a hook.
spec fn Line.distance_at(self, time: Int) -> Int {
  60 * @chain.moves + @travel + if @is_stopped { 0 } else { (time - @clock) * @speed }
}

// The first hook to arrive after `start` that's far enough behind the panel before this one.
spec fn Line.first_usable_hook(self, start: Line, index: Int) -> Int {
  next = start.chain.moves + 1
  if not (0 < index <= @hooks.size and index < @numbered.size) { return next }
  max(next, @hooks[index - 1] + cleaning_hooks(@numbered[index - 1], @numbered[index]) + 1)
}

// **Gaps.** Since `start`, each panel from LOAD has taken the first hook that it could, and none is
// still waiting after its hook has come.
spec fn Line.has_wasted_no_hook_since(self, start: Line) -> Bool {
  start.hooks.is_prefix_of(@hooks)
    and (@queue.is_empty() or @chain.moves < @first_usable_hook(start, @hooks.size))
    and every i in start.hooks.size..min(@hooks.size, start.numbered.size) {
      @hooks[i] == @first_usable_hook(start, i)
    }
}

// How many hooks have arrived since `start` while a panel from LOAD was waiting, and weren't given
// one.
spec fn Line.gaps_since(self, start: Line) -> Int {
  if start.queue.is_empty() { return 0 }
  last_wanted = if @queue.is_empty() {
    @hooks.get(start.numbered.size - 1) else 0
  } else {
    @chain.moves
  }

  last_wanted - start.chain.moves - (start.queue.size - @queue.size)
}

// Since `start`, LOAD's panels have been hung as fast as cleaning allows. Any other panel that has
// been given a number was hung after them, and any other gap has counted for an order.
spec fn Line.has_hung_in_turn_since(self, start: Line) -> Bool {
  start.numbered.is_prefix_of(@numbered)
    and @numbered.size == max(start.numbered.size, @hooks.size)
    and @has_wasted_no_hook_since(start)
    and @gap_hooks - start.gap_hooks
      == @gaps_since(start) + @book.gap_hooks() - start.book.gap_hooks()
}

// Every hook that has arrived since `start` has gone through `fill_hook`, once.
spec fn Line.has_offered_every_hook_since(self, start: Line) -> Bool {
  earlier = start.arrivals.size
  start.arrivals.is_prefix_of(@arrivals)
    and @arrivals.size - earlier == @chain.moves - start.chain.moves
    and every i in earlier..@arrivals.size {
      @arrivals[i].hook == start.chain.moves + 1 + i - earlier
    }
}

// The controls are as they were at `start`, and the oven and the chain have obeyed them, in every
// second that the panels were exposed to.
spec fn Line.has_obeyed_controls_since(self, start: Line) -> Bool {
  @is_stopped == start.is_stopped
    and @speed == start.speed
    and @oven.target == start.oven.target
    and @clock >= start.clock
    and @oven.temperature == start.temperature_at(@clock)
    and 60 * @chain.moves + @travel == start.distance_at(@clock)
    and start.chain.history.is_prefix_of(@chain.history)
    and every time in start.clock..@chain.history.size {
      @chain.history[time].temperature == start.temperature_at(time)
        and @chain.history[time].moves == start.distance_at(time) / 60
    }
}

// **Time.** Nothing has happened since `start` but time passing.
pub spec fn Line.has_only_run_since(self, start: Line) -> Bool {
  @has_obeyed_controls_since(start)
    and @has_offered_every_hook_since(start)
    and @has_hung_in_turn_since(start)
    and @book.has_only_counted_since(start.book)
}

// Two runs, one after the other, are a run.
proof fn runs_join(start: Line, middle: Line, end: Line) {
  require middle.has_only_run_since(start), end.has_only_run_since(middle)
  claim end.has_only_run_since(start)
}

// Lets time pass, and returns the panels that came off.
pub fn Line.run(edit self, seconds: RunSeconds) -> List<Report> {
  claim @clock == old @clock + seconds
  claim @has_only_run_since(old self)
  claim @reports_in_order(result, old @chain.finished)
  claim @reported == old @reported + result
  claim result.size <= @chain.moves - old @chain.moves <= max_run_moves
  claim every report in result { is_true_report(@chain, report) }

  // Only a panel that comes off can leave fewer to do.
  claim if result.is_empty() { @panels_left() == old @panels_left() }

  // **Stops.** A stopped chain moves nothing, and a running one keeps exactly to its speed.
  claim if old @is_stopped { result.is_empty() and @queue == old @queue }
  claim 60 * @chain.moves + @travel
    == old (60 * @chain.moves + @travel) + if old @is_stopped { 0 } else { seconds * old @speed }

  var finished = List<Report>()
  for second in 0..seconds {
    invariant @clock == old @clock + second
    invariant @has_only_run_since(old self)
    invariant @reported == old @reported + finished

    spec before = self
    if @tick() is some(report) { finished.push(report) }
    proof runs_join(old self, before, self)
  }

  finished
}

// How many panels wait to be hung, from LOAD and for orders.
pub fn Line.panels_waiting(self) -> Int { @queue.size + @book.waiting() }

// How many panels are waiting or hanging.
pub fn Line.panels_left(self) -> Int { @panels_waiting() + @chain.panels.size }

// Runs until the last panel has come off, or for as long as one run can last.
pub fn Line.finish(edit self) -> List<Report> fails Refusal {
  claim fails == old @is_stopped
  claim if fails { identical(self, old self) }
  claim if succeeds {
    @panels_left() == 0 or @clock == old @clock + max_run_seconds
  }

  // It doesn't run on after the last panel, so its time is the cost of the schedule.
  claim if succeeds and @panels_left() == 0 { @clock == (result.last()?.time else old @clock) }
  claim @clock <= old @clock + max_run_seconds

  claim @has_only_run_since(old self)
  claim if succeeds { @reports_in_order(result, old @chain.finished) }
  claim if succeeds { @reported == old @reported + result }
  claim if succeeds {
    result.size <= @chain.moves - old @chain.moves <= max_run_moves
  }

  claim if succeeds {
    every report in result { is_true_report(@chain, report) }
  }

  if @is_stopped { fail Refusal.chain_stopped }
  var finished = List<Report>()
  for second in 0..max_run_seconds {
    invariant @clock == old @clock + second
    invariant @has_only_run_since(old self)
    invariant @reported == old @reported + finished
    invariant finished.size <= @chain.moves - old @chain.moves
    invariant if @panels_left() == 0 { @clock == (finished.last()?.time else old @clock) }

    // The chain is looked at first, to save adding up the book every second.
    if @chain.panels.is_empty() and @panels_waiting() == 0 { break }
    spec before = self
    finished.append(@run(1))
    proof runs_join(old self, before, self)
  }

  finished
}

// Lets one second pass, and reports on the panel that came off, if there is one.
fn Line.tick(edit self) -> Report? {
  claim @clock == old @clock + 1
  claim @has_obeyed_controls_since(old self)
  claim @has_offered_every_hook_since(old self)
  claim @has_hung_in_turn_since(old self)
  claim @book.has_only_counted_since(old @book)
  claim if old @is_stopped { @queue == old @queue }
  claim if result is some(report) {
    @reported == old @reported + [report]
      and report.time == @clock
      and @chain.moves > old @chain.moves
  } else {
    @reported == old @reported and @panels_left() == old @panels_left()
  }

  // The panels get the heat that the oven really has, and one that comes off carries all of it.
  claim @chain.history
    == old @chain.history + [Second { moves: old @chain.moves, temperature: old @oven.temperature }]
  claim if result is some(report) { is_true_report(@chain, report) }

  // **Gaps.** The next panel takes the first hook that's far enough behind the one before it.
  claim if @chain.moves > old @chain.moves and next_panel(@queue, @book) is some(next) {
    not @chain.can_hang(next.color)
  }

  // A hook counts as a gap exactly when it arrives, a panel waits, and none is hung.
  claim @gap_hooks
    == old @gap_hooks
      + Int(@chain.moves > old @chain.moves and @panels_waiting() > 0 and @hooks == old @hooks)

  @chain.expose(@oven.temperature)
  @clock += 1
  if @clock % seconds_per_degree == 0 { @oven.step_toward_target() }
  if @is_stopped { return none }

  travel = @travel + @speed
  @travel = travel % 60
  if travel < 60 { return none }

  // A spoiled panel is counted first, so that its remake can take the hook that has just arrived.
  report = @move_chain()
  @fill_hook()
  report
}

// Moves the chain on by a hook, and accounts for the panel that comes off, if there is one.
fn Line.move_chain(edit self) -> Report? {
  claim identical(self, Line { ..old self, chain: @chain, book: @book, reported: @reported })
  claim @chain.moves == old @chain.moves + 1 and @chain.history == old @chain.history
  claim @book.has_only_counted_since(old @book) and @book.gap_hooks() == old @book.gap_hooks()
  claim if result is some(report) {
    @reported == old @reported + [report] and report.time == @clock
  } else {
    @reported == old @reported and @panels_left() == old @panels_left()
  }

  panel = try @chain.advance()
  @book.count_finished(panel, @clock)
  report = Report { panel, time: @clock }
  @reported = proof_only(@reported + [report])
  report
}

// Gives the hook that has just arrived to the next panel, unless it has to stay empty for that one.
fn Line.fill_hook(edit self) {
  proved require every order in @book.orders { order.taken_at < @chain.moves }

  spec next = next_panel(old @queue, old @book)
  spec is_taken = next is some(wanted) and (old @chain).can_hang(wanted.color)

  // **Hanging.** The hook takes the next panel if cleaning allows, and never any other.
  claim if is_taken and next is some(wanted) {
    @chain.panels
      == old @chain.panels + [
        Panel {
          number: old @hooks.size + 1,
          color: wanted.color,
          hook: @chain.moves,
          order: wanted.order,
        },
      ]
  } else {
    @chain.panels == old @chain.panels
  }

  claim @arrivals == old @arrivals + [Arrival { hook: @chain.moves, next, is_taken }]

  // The rest is what `tick` needs.
  claim if next_panel(@queue, @book) is some(wanted) { not @chain.can_hang(wanted.color) }
  claim @gap_hooks == old @gap_hooks + Int(@panels_waiting() > 0 and @hooks == old @hooks)
  claim @panels_left() == old @panels_left()
  claim @book.has_only_counted_since(old @book)
  claim @hooks == old @hooks or @hooks == old @hooks + [@chain.moves]
  claim if old @queue.first() is some(color) {
    @numbered == old @numbered
      and identical(@book, old @book)
      and (@hooks.size > old @hooks.size) == (old @chain).can_hang(color)
  } else {
    @queue.is_empty()
      and (old @numbered).is_prefix_of(@numbered)
      and @gap_hooks - old @gap_hooks == @book.gap_hooks() - old @book.gap_hooks()
  }

  @arrivals = proof_only(@arrivals + [Arrival { hook: @chain.moves, next, is_taken }])
  if @queue.first() is some(color) {
    if @chain.try_hang(color) {
      @queue.pop_front()
      @hooks = proof_only(@hooks + [@chain.moves])
    } else {
      @gap_hooks += 1
    }
  } else if @book.next() is some(index) {
    Terms { name, color, .. } = @book.orders[index].terms
    if @chain.try_hang(color, name) {
      @book.count_hung(index)
      @numbered = proof_only(@numbered + [color])
      @hooks = proof_only(@hooks + [@chain.moves])
    } else {
      @book.count_gap(index)
      @gap_hooks += 1
    }
  }
}
