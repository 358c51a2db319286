// The requests that only read a plant. Each returns its reply.
import ./colors { Color, cleaning_hooks }
import ./layout { zone_at }
import ./line { Line, Report }
import ./order { Order, Terms }
import ./panel { Exposure, Panel }
import ./plant { Plant }
import ./protocol { PanelNumber, Query }
import ./refusal { Refusal }
import ./replies

const results_per_page = 250

pub fn answer(plant: Plant, query: Query) -> Text fails Refusal {
  spec line = plant.line
  spec oldest = plant.results.forgotten + 1

  // Only a report that's no longer kept, or a number that no panel has, is refused.
  claim match query {
    :panel(number) | :results(number) if number < oldest =>
      fails Refusal.forgotten(named) and named == oldest
    :panel(number) if number > line.numbered.size => fails Refusal.no_such_panel
    else => succeeds
  }

  // Each reply is about the panels that were asked for, in order, and gives their true figures.
  claim if succeeds {
    match query {
      :colors => true  // This one never changes, and a test has all of it.
      :status => result == replies.status_reply(plant)
      :chain => result == replies.chain_reply(line)
      :orders => result == replies.orders_reply(line)
      :panel(number) => result == "OK " + replies.panel_row(line, number) + "\n"
      :results(first) => result == replies.results_reply(line, first)
    }
  }

  match query {
    :colors => palette()
    :status => status(plant)
    :chain => listing(plant.line.chain.panels.map(panel => describe_hanging(plant.line, panel)))
    :orders => listing(plant.line.book.orders.map(describe_order))
    :panel(number) => "OK {describe_panel(plant, number)}\n"
    :results(first) =>
      listing(plant.results.reports_from(first, results_per_page).map(describe_report))
  }
}

fn status(plant: Plant) -> Text {
  claim result == replies.status_reply(plant)

  line = plant.line
  fields = [
    "line={if plant.is_trial { "trial" } else { "live" }}",
    "time={line.clock} chain={if line.is_stopped { "stopped" } else { "running" }}",
    "speed={line.speed} heat={line.oven.target} temperature={line.oven.temperature}",
    "booth={line.chain.booth.color?.name else "clean"}",
    "waiting={line.panels_waiting()} hanging={line.chain.panels.size} gap_hooks={line.gap_hooks}",
    "good={line.chain.finished - plant.results.spoiled} spoiled={plant.results.spoiled}",
  ]
  "OK {fields.join(" ")}\n"
}

fn describe_panel(plant: Plant, number: PanelNumber) -> Text fails Refusal {
  claim succeeds == (plant.results.forgotten < number <= plant.line.numbered.size)
  claim if succeeds { result == replies.panel_row(plant.line, number) }

  if plant.results.reports_from(number, 1) is [report] { return describe_report(report) }

  line = plant.line
  if line.chain.panels.first_where(panel => panel.number == number) is some(panel) {
    return describe_hanging(line, panel)
  }

  // The hanging panels are numbered in a row, so the search can't have missed this one.
  spec index = number - line.chain.finished - 1
  prove if 0 <= index < line.chain.panels.size { line.chain.panels[index].number == number }

  ahead = number - line.chain.hung() - 1
  color = line.queue.get(ahead) else fail Refusal.no_such_panel
  "panel={number} color={color.name} state=waiting ahead={ahead}"
}

fn describe_hanging(line: Line, panel: Panel) -> Text {
  claim result == replies.hanging_row(line, panel)

  position = line.chain.position_of(panel)
  describe(panel, "state=hanging position={position} zone={zone_at(position).name}")
}

fn describe_report(report: Report) -> Text {
  claim result == replies.report_row(report)

  reasons = report.panel.defects().map(defect => defect.name).join(",")
  verdict = if reasons.is_empty() { "state=good" } else { "state=spoiled reasons={reasons}" }
  describe(report.panel, "{verdict} time={report.time}")
}

fn describe(panel: Panel, state: Str) -> Text {
  claim result == replies.row(panel, state)

  Exposure { wash, dryer, booth, flash_off, oven, .. } = panel.exposure
  seconds = "wash={wash} dryer={dryer} booth={booth} flash_off={flash_off} oven={oven}"
  bake = panel.exposure.bake_percent()
  order = if panel.order is some(name) { " order={name}" } else { "" }
  "panel={panel.number} color={panel.color.name} {state} {seconds} bake={bake}{order}"
}

fn describe_order(order: Order) -> Text {
  claim result == replies.order_row(order)

  Terms { name, count, color, due } = order.terms
  terms = "order={name} color={color.name} count={count} due={due}"
  left = "waiting={order.waiting()} hanging={order.hanging}"
  totals = "good={order.good} spoiled={order.spoiled} gap_hooks={order.gap_hooks}"
  match order.state {
    :open => "{terms} state=open {left} {totals}"
    :canceled => "{terms} state=canceled {left} {totals}"
    :done => {
      finished = order.last_good_at
      "{terms} state=done {left} {totals} finished={finished} late={max(finished - due, 0)}"
    }
  }
}

fn palette() -> Text {
  listing(Color.all.map(from => {
    gaps = Color.all.map(to => "to_{to.name}={cleaning_hooks(from, to)}").join(" ")
    "color={from.name} overbaked_at={from.overbaked_at} {gaps}"
  }))
}

fn listing(rows: [Text]) -> Text {
  claim result == replies.listing_reply(rows)

  var text = "OK lines={rows.size}\n"
  for row in rows { text.add("{row}\n") }
  text
}
