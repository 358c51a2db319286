// The requests that only read a plant. Each returns its reply.
import ./colors { Color, cleaning_hooks }
import ./layout { zone_at }
import ./line { Line, Report }
import ./panel { Exposure, Panel }
import ./plant { Plant }
import ./protocol { PanelNumber, Query }
import ./refusal { Refusal }

const results_per_page = 250

pub fn answer(plant: Plant, query: Query) -> Text fails Refusal {
  match query {
    :colors => palette()
    :status => status(plant)
    :chain => listing(plant.line.chain.panels.map(panel => describe_hanging(plant.line, panel)))
    :panel(number) => "OK {describe_panel(plant, number)}\n"
    :results(first) =>
      listing(plant.results.reports_from(first, results_per_page).map(describe_report))
  }
}

fn status(plant: Plant) -> Text {
  line = plant.line
  fields = [
    "line={if plant.is_trial { "trial" } else { "live" }}",
    "time={line.clock} chain={if line.is_stopped { "stopped" } else { "running" }}",
    "speed={line.speed} heat={line.oven.target} temperature={line.oven.temperature}",
    "booth={line.chain.booth.color?.name else "clean"}",
    "waiting={line.waiting.size} hanging={line.chain.panels.size} gap_hooks={line.gap_hooks}",
    "good={line.chain.finished - plant.results.spoiled} spoiled={plant.results.spoiled}",
  ]
  "OK {fields.join(" ")}\n"
}

fn describe_panel(plant: Plant, number: PanelNumber) -> Text fails Refusal {
  if plant.results.reports_from(number, 1) is [report] { return describe_report(report) }

  line = plant.line
  if line.chain.panels.first_where(panel => panel.number == number) is some(panel) {
    return describe_hanging(line, panel)
  }

  ahead = number - line.chain.hung() - 1
  color = line.waiting.get(ahead) else fail Refusal.no_such_panel
  "panel={number} color={color.name} state=waiting ahead={ahead}"
}

fn describe_hanging(line: Line, panel: Panel) -> Text {
  position = line.chain.position_of(panel)
  describe(panel, "state=hanging position={position} zone={zone_at(position).name}")
}

fn describe_report(report: Report) -> Text {
  reasons = report.panel.defects().map(defect => defect.name).join(",")
  verdict = if reasons.is_empty() { "state=good" } else { "state=spoiled reasons={reasons}" }
  describe(report.panel, "{verdict} time={report.time}")
}

fn describe(panel: Panel, state: Str) -> Text {
  Exposure { wash, dryer, booth, flash_off, oven, .. } = panel.exposure
  seconds = "wash={wash} dryer={dryer} booth={booth} flash_off={flash_off} oven={oven}"
  bake = panel.exposure.bake_percent()
  "panel={panel.number} color={panel.color.name} {state} {seconds} bake={bake}"
}

fn palette() -> Text {
  listing(Color.all.map(from => {
    gaps = Color.all.map(to => "to_{to.name}={cleaning_hooks(from, to)}").join(" ")
    "color={from.name} overbaked_at={from.overbaked_at} {gaps}"
  }))
}

fn listing(rows: [Text]) -> Text {
  var text = "OK lines={rows.size}\n"
  for row in rows { text.add("{row}\n") }
  text
}
