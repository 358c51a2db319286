// A line, together with the reports on the panels that have come off it.
import shared_state { SharedState, Visitor }
import ./book { Place }
import ./colors { Color }
import ./line { Line, PanelCount, RunSeconds, Speed }
import ./order { OrderCount, Terms }
import ./oven { Temperature }
import ./refusal { Refusal }
import ./results { Results, Tally }

// The plant that callers share. A change runs on a draft, so if it fails or panics, the plant stays
// as it was and the other connections carry on.
pub shared port Shared = SharedState<Plant>

pub type Plant {
  pub readonly line: Line = Line.new(),
  pub readonly results: Results = Results.new(),
  pub readonly is_trial: Bool = false,
}
  // No report is lost or recorded twice. So the line can only be run through the methods below.
  claim @results.all == @line.reported

pub fn Plant.new() -> Plant { Plant {} }

fn Plant.visit_tables(edit self, edit visitor: Visitor) { @results.visit(edit visitor) }

pub fn new() -> SharedState<Plant> { shared_state.new(Plant.new(), Plant.visit_tables) }

// A copy for one caller to try things on. It has none of the reports so far, so it's cheap to make.
pub fn Plant.for_trial(self) -> Plant {
  claim identical(result.line, @line) and result.is_trial
  claim result.results.spoiled == @results.spoiled
  claim result.results.forgotten == @line.chain.finished

  Plant { line: @line, results: @results.without_reports(), is_trial: true }
}

pub fn Plant.load(edit self, count: PanelCount, color: Color) -> Int fails Refusal {
  @line.load(count, color)
}

pub fn Plant.add_order(edit self, terms: Terms) -> Int fails Refusal { @line.add_order(terms) }

pub fn Plant.move_order(edit self, name: Str, place: Place) -> Int fails Refusal {
  @line.move_order(name, place)
}

pub fn Plant.resize_order(edit self, name: Str, count: OrderCount) -> Int fails Refusal {
  @line.resize_order(name, count)
}

pub fn Plant.cancel_order(edit self, name: Str) -> Int fails Refusal { @line.cancel_order(name) }

pub fn Plant.purge_orders(edit self) -> Int { @line.purge_orders() }

pub fn Plant.set_speed(edit self, speed: Speed) { @line.set_speed(speed) }

pub fn Plant.set_heat(edit self, target: Temperature) { @line.set_heat(target) }

pub fn Plant.stop(edit self) { @line.stop() }

pub fn Plant.start(edit self) { @line.start() }

pub fn Plant.run(edit self, seconds: RunSeconds) -> Tally { @results.record(@line.run(seconds)) }

pub fn Plant.finish(edit self) -> Tally fails Refusal { @results.record(@line.finish()) }
