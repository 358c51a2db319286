// What the replies to queries have to say, for the claims in queries.stet. None of this runs, and
// it shares no wording with the code, so that a slip there is caught.
import ./layout { zone_at }
import ./line { Line, Report }
import ./order { Order }
import ./panel { Panel }
import ./plant { Plant }
import ./results { count_spoiled }

pub spec fn status_reply(plant: Plant) -> [u8] {
  line = plant.line
  spoiled = count_spoiled(line.reported)
  waiting = line.queue.size + line.book.orders.sum(order => order.waiting())
  "OK line={if plant.is_trial { "trial" } else { "live" }}"
    + " time={line.clock} chain={if line.is_stopped { "stopped" } else { "running" }}"
    + " speed={line.speed} heat={line.oven.target} temperature={line.oven.temperature}"
    + " booth={line.chain.booth.color?.name else "clean"}"
    + " waiting={waiting} hanging={line.chain.panels.size} gap_hooks={line.gap_hooks}"
    + " good={line.reported.size - spoiled} spoiled={spoiled}\n"
}

pub spec fn chain_reply(line: Line) -> [u8] {
  listing_reply(line.chain.panels.map(panel => hanging_row(line, panel)))
}

pub spec fn orders_reply(line: Line) -> [u8] {
  listing_reply(line.book.orders.map(order => order_row(order)))
}

pub spec fn order_row(order: Order) -> [u8] {
  terms = order.terms
  start = "order={terms.name} color={terms.color.name} count={terms.count} due={terms.due}"
  totals = " hanging={order.hanging} good={order.good} spoiled={order.spoiled}"
    + " gap_hooks={order.gap_hooks}"
  match order.state {
    :open =>
      start + " state=open waiting={max(terms.count - order.good - order.hanging, 0)}" + totals
    :canceled => start + " state=canceled waiting=0" + totals
    :done => {
      time = order.last_good_at
      late = if time > terms.due { time - terms.due } else { 0 }
      start + " state=done waiting=0" + totals + " finished={time} late={late}"
    }
  }
}

pub spec fn results_reply(line: Line, first: Int) -> [u8] {
  start = min(max(first - 1, 0), line.reported.size)
  end = min(start + 250, line.reported.size)
  listing_reply(line.reported[start..end].map(report => report_row(report)))
}

// Describes a panel that has a number. It finds the panel by counting, and not by searching.
pub spec fn panel_row(line: Line, number: Int) -> [u8] {
  if line.reported.get(number - 1) is some(report) { return report_row(report) }
  if line.chain.panels.get(number - 1 - line.reported.size) is some(panel) {
    return hanging_row(line, panel)
  }

  color = line.numbered.get(number - 1) else return []
  ahead = number - 1 - line.reported.size - line.chain.panels.size
  "panel={number} color={color.name} state=waiting ahead={ahead}"
}

pub spec fn hanging_row(line: Line, panel: Panel) -> [u8] {
  position = line.chain.moves - panel.hook
  row(panel, "state=hanging position={position} zone={zone_at(position).name}")
}

pub spec fn report_row(report: Report) -> [u8] {
  if report.panel.is_good() { return row(report.panel, "state=good time={report.time}") }
  row(report.panel, "state=spoiled reasons=" + reasons(report.panel) + " time={report.time}")
}

spec fn reasons(panel: Panel) -> [u8] { panel.defects().map(defect => defect.name).join(",") }

pub spec fn row(panel: Panel, state: [u8]) -> [u8] {
  exposure = panel.exposure
  "panel={panel.number} color={panel.color.name} "
    + state
    + " wash={exposure.wash} dryer={exposure.dryer} booth={exposure.booth}"
    + " flash_off={exposure.flash_off} oven={exposure.oven} bake={exposure.heat / 480}"
    + if panel.order is some(name) { " order={name}" } else { "" }
}

pub spec fn listing_reply(rows: [[u8]]) -> [u8] {
  "OK lines={rows.size}\n" + rows.flat_map(each => each + "\n")
}
