// The whole line: its state, what always holds of that, its controls and LOAD. The rest is in
// line/. Nothing here reads a real clock, so the same commands always give the same results.
part line/orders, line/running, line/hanging, line/run_rules, line/gap_rules

import ./book { Book, Place }
import ./chain { Chain, Second, has_true_times, heat_received }
import ./colors { Color, cleaning_hooks }
import ./order { Order, OrderCount, OrderName, Terms }
import ./oven { Oven, Temperature, seconds_per_degree }
import ./panel { Panel }
import ./refusal { Refusal }

pub const max_queued = 20_000
pub const max_run_seconds = 24 * 60 * 60
const max_run_moves = 24 * 60 * 10  // a day at top speed

pub type Speed = Int where 1 <= it <= 10  // hooks a minute
pub type PanelCount = Int where 1 <= it <= max_queued
pub type RunSeconds = Int where 1 <= it <= max_run_seconds

// A panel that has come off the line, and the time when it did.
pub data Report { panel: Panel, time: Size }

// How far the chain has traveled since its last move, in sixtieths of a hook.
type Travel = Int where 0 <= it < 60

pub type Line {
  pub readonly clock: Size = 0,  // in seconds
  pub readonly is_stopped: Bool = false,
  pub readonly speed: Speed = 4,
  pub readonly travel: Travel = 0,
  pub readonly oven: Oven = Oven.new(),
  pub readonly chain: Chain = Chain.new(),
  pub readonly queue: Deque<Color> = Deque(),  // LOAD's panels, which go before any order's
  pub readonly book: Book = Book.new(),
  pub readonly gap_hooks: Size = 0,  // how many hooks a waiting panel has had to let pass
  // The color of every panel that has a number, in order. A panel from LOAD gets its number at
  // once, and an order's when it's hung.
  pub readonly numbered: ProofOnly<List<Color>> = proof_only([]),
  // The hook of every panel that was ever hung, in order.
  pub readonly hooks: ProofOnly<List<Int>> = proof_only([]),
  // The report on every panel that has ever come off, in order.
  pub readonly reported: ProofOnly<List<Report>> = proof_only([]),
  // What `fill_hook` did with every hook that has ever arrived, in order.
  pub readonly arrivals: ProofOnly<List<Arrival>> = proof_only([]),
}
  claim @queue.size <= max_queued
  // No second passes without acting on the panels.
  claim @chain.history.size == @clock
  // No panel is lost or made up, and each has the color that it was loaded or ordered in.
  claim @numbered.size == @chain.finished + @chain.panels.size + @queue.size
  claim every i, panel in @chain.panels { panel.color == @numbered[@chain.finished + i] }
  claim every i in 0..@queue.size {
    @queue[i] == @numbered[@chain.finished + @chain.panels.size + i]
  }
  // Each panel that has come off has one report, which stays true however long the line runs.
  claim @reported.size == @chain.finished
  claim every i, report in @reported {
    report.panel.number == i + 1 and report.panel.color == @numbered[i]
  }
  claim every report in @reported { is_true_report(@chain, report) }
  // A panel keeps the hook that it was hung on.
  claim @hooks.size == @chain.finished + @chain.panels.size
  claim every i, report in @reported { report.panel.hook == @hooks[i] }
  claim every i, panel in @chain.panels { panel.hook == @hooks[@chain.finished + i] }
  // **Orders.** Each panel counts once, for the order that it was hung for. That order has the
  // panel's color, and stays in the book while the panel hangs.
  claim every order in @book.orders { order.taken_at <= @chain.moves }
  claim every panel in @chain.panels {
    panel.order is none or any order in @book.orders {
      order.owns(panel.order, panel.hook) and order.terms.color == panel.color
    }
  }
  claim every order in @book.orders {
    order.hanging == @chain.panels.count(panel => order.owns(panel.order, panel.hook))
  }
  claim every order in @book.orders { has_true_totals(order, @reported) }
  // **Counts.** An order never gets more good panels than its count, or has more on their way.
  claim every order in @book.orders { least_count(@chain, order) <= order.terms.count }
  // Only `fill_hook` hangs a panel or counts a gap, and a gap counts for the order that was next.
  claim every arrival in @arrivals { arrival.hook <= @chain.moves }
  claim @hooks.size == @arrivals.count(arrival => arrival.is_taken)
  claim @gap_hooks == @arrivals.count(arrival => arrival.is_gap())
  claim every order in @book.orders {
    order.gap_hooks == @arrivals.count(arrival => arrival.is_gap_for(order))
  }

pub fn Line.new() -> Line { Line {} }

// How many panels wait to be hung, from LOAD and for orders.
pub fn Line.panels_waiting(self) -> Int { @queue.size + @book.waiting() }

// How many panels are waiting or hanging.
pub fn Line.panels_left(self) -> Int { @panels_waiting() + @chain.panels.size }

// The chain keeps its place between two hooks, and goes on from there when it's started.
pub fn Line.stop(edit self) { @is_stopped = true }

pub fn Line.start(edit self) { @is_stopped = false }

pub fn Line.set_speed(edit self, speed: Speed) { @speed = speed }

pub fn Line.set_heat(edit self, target: Temperature) { @oven.target = target }

// The same line with one control changed, for claims that a request changes nothing else.
pub spec fn Line.with_stopped(self, is_stopped: Bool) -> Line { Line { ..self, is_stopped } }

pub spec fn Line.with_speed(self, speed: Speed) -> Line { Line { ..self, speed } }

pub spec fn Line.with_heat(self, target: Temperature) -> Line {
  Line { ..self, oven: @oven.with_target(target) }
}

// Nothing has happened since `start`, but that panels of these colors have joined the queue.
pub spec fn Line.has_only_loaded_since(self, start: Line, colors: [Color]) -> Bool {
  @numbered == start.numbered + colors
    and identical(self, Line { ..start, queue: @queue, numbered: @numbered })
}

// Puts panels at the back of the queue, and returns the number that the first of them will have.
pub fn Line.load(edit self, count: PanelCount, color: Color) -> Int fails Refusal {
  claim succeeds == (old @queue.size + count <= max_queued)
  claim if fails { identical(self, old self) }
  claim if succeeds {
    result == old @numbered.size + 1 and @numbered == old @numbered + List.filled(count, color)
  }

  if @queue.size + count > max_queued { fail Refusal.queue_full }
  first = @chain.hung() + @queue.size + 1
  for _ in 0..count { @queue.push_back(color) }
  @numbered = proof_only(@numbered + List.filled(count, color))
  first
}
