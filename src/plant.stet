// A line, together with the reports on the panels that have come off it.
import shared_state { Queue, SharedState, Visitor }
import ./line { Line, Report }
import ./refusal { Refusal }

// This is more than the longest run can finish, so a caller can always read that run's reports.
const max_reports = 20_000

// The plant that callers share. A change runs on a draft, so if it fails or panics, the plant stays
// as it was and the other connections carry on.
pub shared port Shared = SharedState<Plant>

pub type Plant {
  pub line: Line = Line.new(),
  pub readonly spoiled: Size = 0,
  pub readonly is_trial: Bool = false,
  reports: Queue<Report> = Queue(),  // the latest ones, oldest first
}

pub fn Plant.new() -> Plant { Plant {} }

fn Plant.visit_tables(edit self, edit visitor: Visitor) { @reports.visit(edit visitor) }

pub fn new() -> SharedState<Plant> { shared_state.new(Plant.new(), Plant.visit_tables) }

// A copy for one caller to try things on. It has none of the reports so far, so it's cheap to make.
pub fn Plant.for_trial(self) -> Plant { Plant { line: @line, spoiled: @spoiled, is_trial: true } }

// Keeps the reports from a run of the line, and returns how many of those panels were spoiled.
pub fn Plant.record(edit self, reports: [Report]) -> Size {
  for report in reports {
    if @reports.size() == max_reports { @reports.pop_front() }
    @reports.push_back(report)
  }

  spoiled = reports.count(report => not report.panel.defects().is_empty())
  @spoiled += spoiled
  spoiled
}

// Returns up to `limit` reports, starting with the one on panel number `first`.
pub fn Plant.reports_from(self, first: Int, limit: Size) -> List<Report> fails Refusal {
  oldest = @line.chain.finished - @reports.size() + 1
  if first < oldest { fail Refusal.forgotten(oldest) }

  var page = List<Report>()
  while page.size < limit and @reports.get(first - oldest + page.size) is some(report) {
    page.push(report)
  }

  page
}
