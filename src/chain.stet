// The chain, and the panels that hang from it. A panel stays on its hook, so one count of the
// chain's moves says where they all are.
import ./booth { Booth }
import ./colors { Color, cleaning_hooks }
import ./layout { booth_position, unloading_position, zone_at }
import ./order { OrderName }
import ./oven { Temperature, heat_per_second }
import ./panel { Panel }

// How things stood for one second of the line's life.
pub data Second { moves: Size, temperature: Temperature }

// The heat that the oven has given to a hook, worked out from the history alone.
pub spec fn heat_received(history: [Second], hook: Int) -> Int {
  // Nothing heats a hook that hasn't left the loading station.
  claim if history.all(second => second.moves <= hook) { result == 0 }

  last = history.last() else return 0
  earlier = heat_received(history[..history.size - 1], hook)
  if 32 <= last.moves - hook <= 71 { earlier + heat_per_second(last.temperature) } else { earlier }
}

// How long a hook has spent between two positions, counting both.
spec fn seconds_between(history: [Second], hook: Int, first: Int, last: Int) -> Int {
  history.count(second => first <= second.moves - hook <= last)
}

// Whether a panel's time in each zone is the time that its hook has spent there. The positions are
// README.md's, and are written out again here so that a slip in `zone_at` is caught.
pub spec fn has_true_times(history: [Second], panel: Panel) -> Bool {
  panel.exposure.wash == seconds_between(history, panel.hook, 1, 8)
    and panel.exposure.dryer == seconds_between(history, panel.hook, 9, 18)
    and panel.exposure.booth == seconds_between(history, panel.hook, 19, 19)
    and panel.exposure.flash_off == seconds_between(history, panel.hook, 20, 31)
    and panel.exposure.oven == seconds_between(history, panel.hook, 32, 71)
}

pub type Chain {
  pub readonly moves: Size = 0,
  pub readonly panels: List<Panel> = [],  // The first is the next to come off.
  pub readonly finished: Size = 0,        // how many panels have come off
  pub readonly booth: Booth = Booth.new(),
  pub readonly history: ProofOnly<List<Second>> = proof_only([]),
}
  // **Heat.** A panel's heat is all that it has received, whether the chain moved or not.
  claim every panel in @panels { panel.exposure.heat == heat_received(@history, panel.hook) }
  claim every panel in @panels { has_true_times(@history, panel) }
  claim every second in @history { second.moves <= @moves }
  claim every panel in @panels { 0 <= @moves - panel.hook < unloading_position }
  claim every i, panel in @panels { panel.number == @finished + i + 1 }
  // Any two panels are far enough apart to clean the booth between them.
  claim every j, later in @panels {
    every i in 0..j {
      later.hook - @panels[i].hook > cleaning_hooks(@panels[i].color, later.color)
    }
  }
  // The booth will be clean for each panel that's on its way there.
  claim if @booth.color is some(last) {
    every panel in @panels {
      spec hooks_to_go = booth_position - (@moves - panel.hook)
      if hooks_to_go > 0 {
        @booth.empty_hooks + hooks_to_go > cleaning_hooks(last, panel.color)
      }
    }
  }
  // Only a move can clean the booth, and `advance` says what a move does.
  claim every method except [advance] { @moves == old @moves and identical(@booth, old @booth) }

pub fn Chain.new() -> Chain { Chain {} }

pub fn Chain.position_of(self, panel: Panel) -> Int { @moves - panel.hook }

// How many panels have ever been hung.
pub fn Chain.hung(self) -> Int { @finished + @panels.size }

// How many ruined panels hang for the order of that name.
pub fn Chain.ruined_for(self, name: Str) -> Size {
  @panels.count(panel => {
    panel.order is some(own) and own.value == name and panel.is_ruined_at(@position_of(panel))
  })
}

// Whether the hook at the loading station is free, and far enough behind the last panel.
pub fn Chain.can_hang(self, color: Color) -> Bool {
  // It only says no if some panel really is too close.
  claim result
    == every panel in @panels { @moves - panel.hook > cleaning_hooks(panel.color, color) }

  last = @panels.last() else return true
  @position_of(last) > cleaning_hooks(last.color, color)
}

// Hangs a panel at the loading station, unless that hook has to stay as it is.
pub fn Chain.try_hang(edit self, color: Color, order: Frozen<OrderName>? = none) -> Bool {
  claim result == (old self).can_hang(color)

  if not @can_hang(color) { return false }
  @panels.push(Panel { number: @hung() + 1, color, hook: @moves, order })
  true
}

// Lets one second act on every panel, where it hangs.
pub fn Chain.expose(edit self, temperature: Temperature) {
  claim @history == old @history + [Second { moves: @moves, temperature }]

  // Nothing but their exposure changes.
  claim @moves == old @moves and @finished == old @finished and @panels.size == old @panels.size
  claim every i, panel in @panels {
    panel == Panel { ..old @panels[i], exposure: panel.exposure }
  }

  // `position_of` reads the whole chain, so it can't be called while a panel is being edited.
  for edit panel in @panels {
    panel.exposure.add_second(zone_at(@moves - panel.hook), temperature)
  }

  @history = proof_only(@history + [Second { moves: @moves, temperature }])
}

// Moves every hook one position on, and returns the panel that comes off, if there is one.
pub fn Chain.advance(edit self) -> Panel? {
  claim @moves == old @moves + 1

  // **Order.** Only the panel that has hung the longest can come off, and the others all stay.
  claim if result is some(panel) {
    old @panels == [panel] + @panels and @position_of(panel) == unloading_position
  } else {
    @panels == old @panels
  }

  // The booth is clean for the panel that enters it, and only counts hooks that are really empty.
  claim every panel in @panels {
    if @position_of(panel) == booth_position {
      (old @booth).is_clean_for(panel.color)
        and @booth.color == panel.color
        and @booth.empty_hooks == 0
    }
  }

  claim if not @panels.any(panel => @position_of(panel) == booth_position) {
    @booth.color == old @booth.color and @booth.empty_hooks == old @booth.empty_hooks + 1
  }

  // The chain breaks its claims from here until the move is over, so `position_of` can't be called.
  @moves += 1
  if @panels.first_where(panel => @moves - panel.hook == booth_position) is some(entering) {
    @booth.spray(entering.color)
  } else {
    @booth.pass_empty_hook()
  }

  first = @panels.first() else return none
  if @moves - first.hook < unloading_position { return none }
  @finished += 1
  @panels.remove(0)
}
