// What it means for time to pass, for the claims in running.stet. None of this runs.
part of line

// **Time.** Nothing has happened since `start` but time passing.
pub spec fn Line.has_only_run_since(self, start: Line) -> Bool {
  @has_obeyed_controls_since(start)
    and @has_offered_every_hook_since(start)
    and @has_served_queue_first_since(start)
    and @book.has_only_counted_since(start.book)
}

// Two runs, one after the other, are a run.
proof fn runs_join(start: Line, middle: Line, end: Line) {
  require middle.has_only_run_since(start), end.has_only_run_since(middle)
  claim end.has_only_run_since(start)
}

// The controls are as they were at `start`, and the oven and the chain have obeyed them, in every
// second that the panels were exposed to. So a running chain keeps exactly to its speed.
spec fn Line.has_obeyed_controls_since(self, start: Line) -> Bool {
  @is_stopped == start.is_stopped
    and @speed == start.speed
    and @oven.target == start.oven.target
    and @clock >= start.clock
    and @oven.temperature == start.temperature_at(@clock)
    and 60 * @chain.moves + @travel == start.distance_at(@clock)
    and start.chain.history.is_prefix_of(@chain.history)
    and every time in start.clock..@chain.history.size {
      @chain.history[time].temperature == start.temperature_at(time)
        and @chain.history[time].moves == start.distance_at(time) / 60
    }
}

// The oven's temperature at a later time, if the controls are left alone. It moves a degree toward
// its target at each multiple of six seconds.
spec fn Line.temperature_at(self, time: Int) -> Int {
  steps = time / 6 - @clock / 6
  min(max(@oven.target, @oven.temperature - steps), @oven.temperature + steps)
}

// How far the chain will have traveled by then, in sixtieths of a hook.
spec fn Line.distance_at(self, time: Int) -> Int {
  60 * @chain.moves + @travel + if @is_stopped { 0 } else { (time - @clock) * @speed }
}

// **Order.** Each panel that came off after the first `earlier` ones is reported once, in its turn
// and in the color that it was loaded or ordered in.
spec fn Line.reports_in_order(self, reports: [Report], earlier: Size) -> Bool {
  reports.size == @chain.finished - earlier and every i, report in reports {
    report.panel.number == earlier + i + 1 and @numbered.get(earlier + i) == report.panel.color
  }
}

// **Heat.** The panel has gone all the way, and has all the heat that its hook received, and all
// its time in each zone. The report's time is the second when that hook got to position 80.
// That's README.md's number, written out again so that a slip in `unloading_position` is caught.
spec fn is_true_report(chain: Chain, report: Report) -> Bool {
  hook = report.panel.hook
  chain.moves - hook >= 80
    and report.panel.exposure.heat == heat_received(chain.history, hook)
    and has_true_times(chain.history, report.panel)
    and report.time == chain.history.count(second => second.moves - hook < 80)
}
