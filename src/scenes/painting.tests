// Panels from LOAD on their way round the line, and the controls that act on them.
import server/scenarios
import /src/main { ask, with_server }

test "COLORS lists what each change of color costs" with scenarios {
  with_server(() => {
    expect ask("COLORS") == """
      OK lines=5
      color=white overbaked_at=130 to_white=0 to_silver=3 to_red=3 to_blue=3 to_black=3
      color=silver overbaked_at=150 to_white=5 to_silver=0 to_red=3 to_blue=3 to_black=3
      color=red overbaked_at=140 to_white=7 to_silver=5 to_red=0 to_blue=3 to_black=3
      color=blue overbaked_at=160 to_white=9 to_silver=7 to_red=5 to_blue=0 to_black=3
      color=black overbaked_at=200 to_white=11 to_silver=9 to_red=7 to_blue=5 to_black=0
      """
  })
}

test "a panel can be followed from the queue to its report" with scenarios {
  with_server(() => {
    expect ask("PANEL 1") == "ERR no_such_panel"
    _ = ask("LOAD 2 red")
    expect ask("PANEL 2") == "OK panel=2 color=red state=waiting ahead=1"

    _ = ask("RUN 555")
    first = "panel=1 color=red state=hanging position=36 zone=oven wash=120 dryer=150 booth=15 flash_off=180 oven=60 bake=10"
    second = "panel=2 color=red state=hanging position=35 zone=oven wash=120 dryer=150 booth=15 flash_off=180 oven=45 bake=7"
    expect ask("PANEL 2") == "OK {second}"
    expect ask("CHAIN") == "OK lines=2\n{first}\n{second}"
    expect ask("RESULTS 1") == "OK lines=0"

    _ = ask("RUN 660")
    report = "panel=1 color=red state=good time=1215 wash=120 dryer=150 booth=15 flash_off=180 oven=600 bake=100"
    expect ask("PANEL 1") == "OK {report}"
    expect ask("RESULTS 1") == "OK lines=1\n{report}"
    expect ask("PANEL 3") == "ERR no_such_panel"
    expect ask("PANEL {Int.max_value()}") == "ERR no_such_panel"
    expect ask("PANEL 0") == "ERR usage PANEL <number>"
  })
}

test "a hanging panel shows the heat that it has really had" with scenarios {
  with_server(() => {
    _ = ask("HEAT 200\nLOAD 1 white\nRUN 795")
    expect ask("PANEL 1")
      == "OK panel=1 color=white state=hanging position=52 zone=oven wash=120 dryer=150 booth=15 flash_off=180 oven=300 bake=100"
  })
}

test "a spoiled panel is reported with every reason" with scenarios {
  with_server(() => {
    expect ask("SPEED 10\nLOAD 1 red\nRUN 486").ends_with("OK time=486 good=0 spoiled=1 left=0")
    expect ask("PANEL 1")
      == "OK panel=1 color=red state=spoiled reasons=dirty,wet,blistered,underbaked time=486 wash=48 dryer=60 booth=6 flash_off=72 oven=240 bake=40"
  })
}

test "RESULTS comes a page at a time" with scenarios {
  with_server(() => {
    _ = ask("LOAD 252 blue\nRUN 5000")
    expect ask("RESULTS 1").starts_with("OK lines=250\npanel=1 ")
    expect ask("RESULTS 251").starts_with("OK lines=2\npanel=251 ")
  })
}

test "a change of speed between two hooks keeps the distance that's been covered" with scenarios {
  with_server(() => {
    _ = ask("LOAD 1 red\nRUN 10\nSPEED 1\nRUN 19")
    expect ask("PANEL 1") == "OK panel=1 color=red state=waiting ahead=0"
    _ = ask("RUN 1")
    expect ask("PANEL 1").contains(" state=hanging position=0 zone=loading ")
  })
}

test "a stop doesn't clean the booth" with scenarios {
  with_server(() => {
    _ = ask("LOAD 1 black\nLOAD 1 white\nRUN 15\nSTOP\nRUN 86400\nSTART")
    expect ask("FINISH") == "OK time=87795 good=2 spoiled=0 left=0"
    expect ask("STATUS").contains(" gap_hooks=11 ")
  })
}

test "the oven follows its target slowly, even while the chain is stopped" with scenarios {
  with_server(() => {
    expect ask("SPEED 6\nHEAT 150\nSTOP") == "OK\nOK\nOK"
    _ = ask("LOAD 1 red\nRUN 60")
    expect ask("STATUS")
      == "OK line=live time=60 chain=stopped speed=6 heat=150 temperature=170 booth=clean waiting=1 hanging=0 gap_hooks=0 good=0 spoiled=0"
  })
}

test "the oven steps by the line's clock, whenever its target was set" with scenarios {
  with_server(() => {
    _ = ask("RUN 5\nHEAT 200")
    for (seconds, temperature) in [(1, 181), (5, 181), (1, 182)] {
      _ = ask("RUN {seconds}")
      expect ask("STATUS").contains(" temperature={temperature} ")
    }
  })
}

test "FINISH runs until the last panel is off, unless the chain is stopped" with scenarios {
  with_server(() => {
    expect ask("FINISH") == "OK time=0 good=0 spoiled=0 left=0"
    _ = ask("LOAD 2 red\nSTOP")
    expect ask("FINISH") == "ERR chain_stopped"
    expect ask("START\nFINISH") == "OK\nOK time=1230 good=2 spoiled=0 left=0"
  })
}

test "FINISH bakes at the heat that was set" with scenarios {
  with_server(() => {
    _ = ask("HEAT 140\nRUN 300\nLOAD 1 white")
    expect ask("FINISH") == "OK time=1515 good=0 spoiled=1 left=0"
    expect ask("PANEL 1")
      == "OK panel=1 color=white state=spoiled reasons=underbaked time=1515 wash=120 dryer=150 booth=15 flash_off=180 oven=600 bake=25"
  })
}
