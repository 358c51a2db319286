// The reports on the panels that have come off a line, and how many of them were spoiled.
import shared_state { Table, Visitor }
import ./line { Report }
import ./refusal { Refusal }

// This is more than the longest run can finish, so a caller can always read that run's reports.
// The claims below write out README.md's 20,000 again, so that a slip in this number is caught.
const max_reports = 20_000

pub type Results {
  pub readonly count: Size = 0,
  pub readonly spoiled: Size = 0,
  pub readonly forgotten: Size = 0,    // how many of the earliest reports are no longer kept
  kept: Table<Int, Report> = Table(),  // by `slot`
  // Every report that was ever recorded, in order.
  pub readonly all: ProofOnly<List<Report>> = proof_only([]),
}
  claim @forgotten <= @count and @count == @all.size and @count - @forgotten <= max_reports
  claim @spoiled == count_spoiled(@all)
  claim every number in @forgotten + 1..=@count { @kept.get(slot(number)) == @all[number - 1] }
  // **Memory.** The table has a row for each of those reports and no other, so they can't pile up.
  claim @kept.size() == @count - @forgotten <= 20_000
  // The rows in use are in a ring, which starts at the oldest report's.
  claim every key: Int {
    @kept.has(key)
      == (0 <= key < 20_000 and (key - @forgotten - 1).floor_mod(20_000) < @count - @forgotten)
  }

// A report takes the place of the one that it pushes out. A change holds each row that it touches
// in memory, so this needs half as much as adding one row and removing another.
fn slot(number: Int) -> Int { number % max_reports }

pub spec fn count_spoiled(reports: [Report]) -> Int {
  reports.count(report => not report.panel.is_good())
}

pub fn Results.new() -> Results { Results {} }

pub fn Results.visit(edit self, edit visitor: Visitor) { @kept.visit(edit visitor) }

// The same totals, with none of the reports.
pub fn Results.without_reports(self) -> Results {
  Results { count: @count, spoiled: @spoiled, forgotten: @count, all: @all }
}

// How many panels came off in one run.
pub data Tally { good: Int, spoiled: Int }

// Keeps the reports from a run of the line.
pub fn Results.record(edit self, reports: [Report]) -> Tally {
  claim @all == old @all + reports
  claim result.spoiled == count_spoiled(reports) and result.good + result.spoiled == reports.size

  // A report is only forgotten once there are 20,000 later ones.
  claim @forgotten == max(old @forgotten, @count - 20_000)

  earlier = @spoiled
  for report in reports { @add(report) }
  spoiled = @spoiled - earlier
  Tally { good: reports.size - spoiled, spoiled }
}

fn Results.add(edit self, report: Report) {
  if @count - @forgotten == max_reports { @forgotten += 1 }
  @count += 1
  @kept.put(slot(@count), report)
  if not report.panel.defects().is_empty() { @spoiled += 1 }
  @all = proof_only(@all + [report])
}

// Returns up to `limit` reports, starting with the one on panel number `first`.
pub fn Results.reports_from(self, first: Int, limit: Size) -> List<Report> fails Refusal {
  claim if first <= @forgotten {
    fails Refusal.forgotten(oldest) and oldest == @forgotten + 1
  } else {
    succeeds and result == @all[min(first - 1, @count)..min(first - 1 + limit, @count)]
  }

  if first <= @forgotten { fail Refusal.forgotten(@forgotten + 1) }

  var page = List<Report>()
  while page.size < limit and first + page.size <= @count {
    page.push(@kept.at(slot(first + page.size)))
  }

  page
}
